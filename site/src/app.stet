import ./views/prop_box { PropBox }

view Page() {
  <main>
    <h1>"Saved by the Background"</h1>
    <PropBox/>
  </main>
}
