import widgets/tooltips
import ./studio
import ./views/planning { Planning }
import ./views/program { Program }
import ./views/reading { Reading }
import ./views/the_end { Book, TheEnd }
import ./views/toolbar { Toolbar }

view Page() {
  <div id="top" class="app light">
    <header class="masthead">
      <h1>"Saved by the " <em>"Background"</em></h1><Program/><Toolbar/>
    </header>
    <main class="desk">
      if studio.is_book_open {
        <Book comic={studio.comic}>
          <button autofocus on.click={studio.turn_to(studio.comic.pages.size)}>"Back"</button>
        </Book>
      } else if studio.open_page is some(page) and studio.reading is some(index) {
        <Reading key={index} page={page} index={index}/>
      } else if studio.setup is some(setup) {
        <Planning setup={setup}/>
      } else if studio.comic.ending() is some(ending) {
        <TheEnd comic={studio.comic} ending={ending}/>
      }
    </main>
    <tooltips.Tooltips/>
  </div>
}
