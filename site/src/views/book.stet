// The whole comic from cover to cover, whether it's the reader's own or a friend's.
import icons { Icon }
import ../film/timing { last_moment }
import ../rules/comic { Comic }
import ../script { lines }
import ../studio
import ../words { closing_line, score }
import ./drawn_panels { DrawnPanels }
import ./final_panel { FinalPanel }

// The children are buttons, which go beside Print.
pub view Book(comic: Comic, children: view(), is_own: Bool = false) {
  <div class="book">
    <header class="box">
      <hgroup><h2 class="big-title">"{comic.show.title}’s show"</h2><p>{score(comic)}</p></hgroup>
      <button on.click={Window.print()}><Icon name={icons.printer}/>"Print"</button>
      children()
    </header>
    for index, page in comic.pages key page.setup.scene {
      <article class="sheet">
        <h3>"{page.setup.scene.page}. {lines(page.setup.scene).title}"</h3>
        <DrawnPanels page={page} time={last_moment(page)}/>
        <p class="panel caption">{closing_line(page)}</p>
        if is_own {
          <button on.click={studio.change_page(index)}>"Try another detail"</button>
        }
      </article>
    }
    if comic.ending() is some(ending) { <FinalPanel comic={comic} ending={ending}/> }
  </div>
}
