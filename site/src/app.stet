import widgets/tooltips
import ./studio
import ./views/planning { Planning }
import ./views/program { Program }
import ./views/reading { Reading }

view Page() {
  <div id="top" class="app light">
    <header class="masthead"><h1>"Saved by the " <em>"Background"</em></h1><Program/></header>
    <main class="desk">
      if studio.open_page is some(page) and studio.reading is some(index) {
        <Reading key={index} page={page} index={index}/>
      } else if studio.setup is some(setup) {
        <Planning setup={setup}/>
      }
    </main>
    <tooltips.Tooltips/>
  </div>
}
