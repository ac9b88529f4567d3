// Saved by the Background. This file chooses which screen to show.
import router
import site
import widgets/dialog
import widgets/tooltips
import ./projector
import ./rules/codes { to_code }
import ./studio
import ./views/book { Book }
import ./views/planning { Planning }
import ./views/program { Program }
import ./views/reading { Reading }
import ./views/sharing { ShareButton, SharedComic }
import ./views/the_end { TheEnd }
import ./views/toolbar { Toolbar }

const config = site.Config { base: "./" }

view Page() {
  live shared_code = router.query("comic")

  <div id="top" class="app light">
    <header class="masthead">
      <h1>"Saved by the " <em>"Background"</em></h1>
      if @shared_code is none { <Program/><Toolbar/> }
    </header>
    <main class="desk" tabindex="-1">
      if @shared_code is some(code) { <SharedComic code={code}/> } else { <OwnComic/> }
    </main>
    <dialog.ConfirmDialog/>
    // A tooltip keeps the words that it opened with, and the end of a film can change a ticket's.
    <tooltips.Tooltips key={projector.time is none}/>
  </div>
}

view OwnComic() {
  if studio.is_save_unreadable {
    <p class="box warning" role="alert">
      "The latest comic that was saved here can’t be read. You can go on with this one."
    </p>
  }

  match studio.screen {
    :next_page | :changing(_, _) => if studio.setup is some(setup) {
      <Planning setup={setup}/>
    } else if studio.comic.ending() is some(ending) {
      <TheEnd key={to_code(studio.comic)} comic={studio.comic} ending={ending}/>
    }
    :reading(index) => if studio.comic.pages.get(index) is some(page) {
      <Reading key={(index, page.detail)} page={page} index={index}/>
    }
    :book => <Book comic={studio.comic} is_own={true}>
      <ShareButton comic={studio.comic}/>
      <button autofocus on.click={studio.turn_to(studio.comic.pages.size)}>"Back"</button>
    </Book>
  }
}
