// Fits a page's film into the window, so that its caption, its whole picture and Skip are all in
// view. This file measures the box that has Skip in it, and film_fit.css does the rest.
import browser
import ../film/timing { last_moment }
import ../projector
import ../rules/comic { Page }
import ./drawn_panels { DrawnPanels }

// The studio scrolls to "film" as one begins.
pub view FittedPage(page: Page) {
  // This is none until a film plays. It's kept afterward, so that the page doesn't jump.
  var skip_box_height: F64? = none

  // The box's height depends on the reader's fonts, and on whether they have a touch screen.
  task measure_skip_box {
    run while projector.time is not none

    await next_draw()
    box = document.element("section.closing")
    ResizeObserver(_ => @skip_box_height = box.get_bounding_client_rect().height).observe(box)
  }

  <article
    class="sheet"
    class.fitted={@skip_box_height is not none}
    style.--skip-box-height="{@skip_box_height else 0.0}px"
  >
    <DrawnPanels page={page} time={projector.time else last_moment(page)} film_id="film"/>
  </article>
}
