import ./art/shots { earlier_shot }
import ./rules/comic { Comic }
import ./views/panels { EarlierPanel }
import ./views/prop_box { PropBox }
import ./words { ring_description }

view Page() {
  <div class="app light">
    <header class="masthead"><h1>"Saved by the " <em>"Background"</em></h1></header>
    <main class="desk">
      if Comic(:monday).setup() is some(setup) {
        <article class="sheet">
          <EarlierPanel
            scene={setup.scene}
            shot={earlier_shot(setup, setup.ring, 0)}
            label={ring_description(setup.ring)}
          ></EarlierPanel>
        </article>
      }
      <PropBox/>
    </main>
  </div>
}
