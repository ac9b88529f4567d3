// A comic is the pages that have been drawn so far. The brief's rules are claims on its type, so
// they hold whatever a handler does, and whatever was in a link or in storage.
import ./accident { Accident, is_left_over }
import ./props { Edition, Prop, newest_edition }
import ./rescue {
  Stumble, Verdict, beats, best_accident, is_rescue, is_verdict_on, judge, leftovers,
}
import ./ring { Detail, Ring }
import ./story { Ending, Scene, Show, ending, is_stumble_of, page_count }

// What the reader has in front of them before they add a detail.
pub type Setup {
  pub readonly edition: Edition,
  pub readonly scene: Scene,
  pub readonly stumble: Stumble,
  pub readonly ring: Ring,
  pub readonly spent: List<List<Prop>>,
}
  // The stumble is the scene's own, and each chain that's spent has made it one prop grander.
  claim is_stumble_of(@stumble, @scene, @spent.size)

pub type Page {
  pub readonly setup: Setup,
  pub readonly detail: Detail,
  pub readonly accident: Accident,
  pub readonly verdict: Verdict,
  pub readonly leftovers: Ring,
}
  // The earlier panel is the ring as it was, with exactly one detail added.
  claim @setup.ring.has_room_for(@detail)
  claim every prop: Prop {
    @accident.earlier.spots.get(prop)
      == if prop == @detail.prop { some(@detail.spot) } else { @setup.ring.spots.get(prop) }
  }
  // He's saved by a rescue, and lands in the net only if there's no rescue to be found.
  claim @accident.start == @setup.stumble.start and @accident.edition == @setup.edition
  claim (@verdict == :saved) == is_rescue(@accident, @setup.stumble, @setup.spent)
  claim every other: Accident {
    if other.begins_like(@accident) and is_rescue(other, @setup.stumble, @setup.spent) {
      @verdict == :saved
    }
  }
  // A miss is given its true reason, and no other accident had a better right to be drawn.
  claim is_verdict_on(@verdict, @accident, @setup.stumble, @setup.spent)
  claim every other: Accident {
    if other.begins_like(@accident) { not beats(other, @accident, @setup.stumble, @setup.spent) }
  }
  // An accident never peters out while its last force could still set something off.
  claim if @verdict == :fizzled {
    every other: Accident { not other.is_sequel_of(@accident) }
  }
  // What's left over is where the accident left it.
  claim is_left_over(@leftovers, @accident.earlier, @accident.links)
  claim identical(@leftovers, leftovers(@accident, @setup.stumble))

pub type Comic {
  pub readonly edition: Edition,
  pub readonly show: Show,
  pub readonly pages: List<Page>,
}
  // The rules never change partway through.
  claim every page in @pages { page.setup.edition == @edition }
  // The same chain never saves him twice, since the last page remembers all that have.
  claim every later in 0..@pages.size {
    every sooner in 0..later { not is_same_rescue(@pages[sooner], @pages[later]) }
  }
  claim every page in @pages {
    page.verdict != :saved or @pages[@pages.size - 1].spent_after().has(page.accident.chain())
  }
  // A chain is spent by saving him, and in no other way.
  claim if @pages.last() is some(last) { last.spent_after() == saving_chains(@pages) }
  // The story opens at the bulb, with the night's clutter and no chain spent.
  claim if @pages.first() is some(first) { is_opening(first.setup, @show) }
  // Each page begins with the last one's leftovers, on the branch that the last one took.
  claim every i in 1..@pages.size { is_next(@pages[i - 1], @pages[i].setup) }
  claim every i, page in @pages { page.setup.scene.page == i + 1 }
  // Each page is the very one that its detail leads to, which is the one that Peek shows.
  claim every page in @pages { identical(some(page), page.setup.page_with(page.detail)) }

spec fn is_same_rescue(a: Page, b: Page) -> Bool {
  a.verdict == :saved and b.verdict == :saved and a.accident.chain() == b.accident.chain()
}

spec fn saving_chains(pages: [Page]) -> [List<Prop>] {
  pages.filter(page => page.verdict == :saved).map(page => page.accident.chain())
}

spec fn is_opening(setup: Setup, show: Show) -> Bool {
  setup.scene == :bulb and identical(setup.ring, show.ring()) and setup.spent.is_empty()
}

spec fn is_next(page: Page, next: Setup) -> Bool {
  identical(next.ring, page.leftovers)
    and next.scene.page == page.setup.scene.page + 1
    and next.scene.is_after_net == (page.verdict != :saved)
    and next.spent
      == page.setup.spent + if page.verdict == :saved { [page.accident.chain()] } else { [] }
}

// Works out the page that a detail leads to. Returns none if there's no room for it.
pub fn Setup.page_with(self, detail: Detail) -> Page? {
  claim match result {
    some(page) => identical(page.setup, self) and page.detail == detail
    none => not @ring.has_room_for(detail)
  }

  if not @ring.has_room_for(detail) { return none }
  var earlier = @ring
  earlier.add(detail)
  accident = best_accident(earlier, @stumble, @spent, @edition)
  verdict = judge(accident, @stumble, @spent)
  Page { setup: self, detail, accident, verdict, leftovers: leftovers(accident, @stumble) }
}

pub fn Page.is_saved(self) -> Bool { @verdict == :saved }

fn Page.spent_after(self) -> List<List<Prop>> {
  if @is_saved() { @setup.spent + [@accident.chain()] } else { @setup.spent }
}

// Returns none after the last page.
pub fn Page.next_setup(self) -> Setup? {
  scene = try @setup.scene.next(@is_saved())
  spent = @spent_after()
  Setup {
    edition: @setup.edition,
    scene,
    stumble: scene.stumble(spent.size),
    ring: @leftovers,
    spent,
  }
}

pub fn Comic.new(show: Show, edition: Edition = newest_edition) -> Comic {
  Comic { edition, show, pages: [] }
}

// Draws a comic again from its details, as far as the first that doesn't fit.
pub fn Comic.of(show: Show, details: [Detail], edition: Edition) -> Comic {
  claim result.edition == edition and result.show == show and result.details().is_prefix_of(details)
  claim if details.get(result.pages.size) is some(next) and result.setup() is some(setup) {
    not setup.ring.has_room_for(next)
  }

  var comic = Comic(show, edition: edition)
  for i, detail in details {
    invariant comic.edition == edition and comic.show == show and comic.details() == details[..i]

    if not comic.add(detail) { break }
  }

  comic
}

// However a comic was made or changed, it's exactly what its details give when played from page 1.
pub proof fn is_its_own_replay(comic: Comic) {
  claim identical(Comic.of(comic.show, comic.details(), comic.edition), comic)

  replay = Comic.of(comic.show, comic.details(), comic.edition)
  pages_agree(replay, comic, replay.pages.size)
}

proof fn pages_agree(a: Comic, b: Comic, count: Int) {
  require a.edition == b.edition and a.show == b.show
  require 0 <= count <= min(a.pages.size, b.pages.size)
  require every i in 0..count { a.pages[i].detail == b.pages[i].detail }
  claim every i in 0..count { identical(a.pages[i], b.pages[i]) }
  decreases count

  proof maps_go_by_entries()

  if count > 0 {
    pages_agree(a, b, count - 1)
    (own, other) = (a.pages[count - 1].setup, b.pages[count - 1].setup)
    prove own.scene == other.scene
    prove own.spent == other.spent
    prove own.stumble == other.stumble
    prove identical(own.ring, other.ring)
    prove identical(own, other)
  }
}

// Returns the comic as it was before the page with this index was drawn.
pub fn Comic.up_to(self, index: Int) -> Comic {
  require 0 <= index <= @pages.size
  claim result.edition == @edition and result.show == @show
  claim identical(result.pages[..], @pages[..index])

  Comic { edition: @edition, show: @show, pages: @pages[..index] }
}

pub fn Comic.details(self) -> List<Detail> { @pages.map(page => page.detail) }

// Lists the chains that have saved him.
pub fn Comic.rescues(self) -> List<List<Prop>> {
  claim result == saving_chains(@pages)

  @pages.last()?.spent_after() else []
}

// Returns what the next page starts from, or none if the story is over.
pub fn Comic.setup(self) -> Setup? {
  claim (result is none) == (@pages.size == page_count)
  claim if result is some(setup) { setup.edition == @edition }
  claim if result is some(setup) and @pages.last() is some(last) { is_next(last, setup) }
  claim if result is some(setup) and @pages.is_empty() { is_opening(setup, @show) }

  if @pages.last() is some(last) { return last.next_setup() }
  Setup {
    edition: @edition,
    scene: :bulb,
    stumble: Scene.bulb.stumble(0),
    ring: @show.ring(),
    spent: [],
  }
}

// Returns what the page with this index starts from. It's a drawn page, or the first undrawn one.
pub fn Comic.setup_at(self, index: Int) -> Setup {
  require 0 <= index <= @pages.size and index < page_count

  if index < @pages.size { return @pages[index].setup }
  @setup() else panic("the story has a page to come")
}

// Draws the next page. Returns false if the story is over, or there's no room for the detail.
pub fn Comic.add(edit self, detail: Detail) -> Bool {
  claim result == ((old self).setup() is some(setup) and setup.ring.has_room_for(detail))
  claim @pages.size == old @pages.size + (if result { 1 } else { 0 })
  claim every i in 0..old @pages.size { identical(@pages[i], (old @pages)[i]) }
  claim @edition == old @edition and @show == old @show
  claim if result { @pages[old @pages.size].detail == detail }

  page = @setup()?.page_with(detail) else return false
  @pages.push(page)
  true
}

// Returns none until the last page has been drawn.
pub fn Comic.ending(self) -> Ending? {
  spec is_over = @pages.size == page_count
  claim (result is not none) == is_over
  claim (result == :star) == (is_over and @pages.all(page => page.verdict == :saved))
  claim (result == :net_tester) == (is_over and @pages.all(page => page.verdict != :saved))
  claim if result == :job_done { @pages[page_count - 1].verdict == :saved }
  claim if result == :lucky_drop { @pages[page_count - 1].verdict != :saved }

  last = try @pages.last()
  if @setup() is none { ending(@rescues().size, last.is_saved()) } else { none }
}
