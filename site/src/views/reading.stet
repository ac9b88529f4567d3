// A page that has been drawn.
import ../art/shots { earlier_shot }
import ../rules/comic { Page }
import ../script { lines }
import ../studio
import ../words { link_captions, outcome, ring_description }
import ./panels { EarlierPanel }

pub view Reading(page: Page, index: Int) {
  (setup, earlier) = (page.setup, page.accident.earlier)
  script = lines(setup.scene)

  <article class="sheet">
    <EarlierPanel
      scene={setup.scene}
      shot={earlier_shot(setup, earlier, 0)}
      label={ring_description(earlier)}
    ></EarlierPanel>
    <ol class="strip">
      for i, caption in link_captions(page) key i { <li class="panel link"><p>{caption}</p></li> }
      <li class="panel outcome"><p>{outcome(page)}</p></li>
    </ol>
    <footer class="panel closing">
      <p>
        if page.is_saved() { {script.if_saved} } else { {script.if_netted} }
      </p>
      if index == studio.comic.pages.size - 1 {
        <button on.click={studio.redo_page()}>"Try another detail"</button>
      }
      <button class="primary" on.click={studio.turn_to(index + 1)}>"Turn the page"</button>
    </footer>
  </article>
}
