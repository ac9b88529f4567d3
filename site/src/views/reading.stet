// A page that has been drawn, with the boxes that go beside it.
import ../rules/comic { Page }
import ./film_fit { FittedPage }
import ./prop_box { PropBox }
import ./what_next { WhatNext }

pub view Reading(page: Page, index: Int) {
  <FittedPage page={page}/>
  <div class="side">
    <WhatNext page={page} index={index}/>
    <PropBox
      title="In the ring"
      props={page.accident.earlier.details().map(detail => detail.prop)}
    />
  </div>
}
