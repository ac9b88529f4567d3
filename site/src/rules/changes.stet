// Changes one page of a comic, and works out the later ones afresh.
import ./comic { Comic }
import ./props { Prop }
import ./ring { Detail }

// Returns none if there's no such page, or no room for the detail on it.
pub fn changed(comic: Comic, index: Int, detail: Detail) -> Comic? {
  given_up = try comic.pages.get(index)?.detail.prop
  var redrawn = comic.up_to(index)
  if not redrawn.add(detail) { return none }
  for page in comic.pages[index + 1..] {
    ring = redrawn.setup()?.ring else panic("the story ends no sooner than it did")
    prop = if page.detail.prop == detail.prop { given_up } else { page.detail.prop }
    spot = ring.free_spot_near(page.detail.spot) else panic("the ring is no fuller than it was")
    if not redrawn.add(Detail { prop, spot }) { panic("no prop is added twice") }
  }

  redrawn
}
