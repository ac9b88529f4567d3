// These test the save: across a reload, between tabs, and when it's damaged.
import test_tabs { open_tab, role }
import ./helpers {
  headline, open_comic, play, ring_shown, save_of, star_code, start_film, start_night, store_comic,
}

with test_tabs

test "a reload in the middle of a film keeps the page, and goes on from its leftovers" {
  tab = open_tab("/")
  start_film(tab, "Mouse", 2)
  tab.reload()
  expect ring_shown(tab) == "In the ring: mouse on spot 3, cat on spot 5, drum on spot 6."
}

test "a second tab drops its draft when the first draws a page, and they share one comic" {
  (first, second) = (open_tab("/"), open_tab("/"))
  second.click("Mouse")
  second.click("Spot 3")
  play(first, "Mouse", 2)
  expect ring_shown(second) == "In the ring: mouse on spot 3, cat on spot 5, drum on spot 6."
  expect second.is_disabled("Let him stumble!")
  play(second, "Mop", 1)
  expect save_of(first) == "v2.monday.mouse2.mop1"
  expect first.is_visible("The goldfish is called Gerald. Gerald does not like heights.")
}

test "a yes to rubbing out a finished comic doesn't rub out one begun since in another tab" {
  (first, second) = (open_tab("/"), open_tab("/"))
  store_comic(first, star_code)
  first.click("Play Tuesday’s show")
  start_night(second, "Friday")
  play(second, "Parrot", 5)
  if first.is_visible("Start") { first.click("Start") }
  expect save_of(second) == "v2.friday.parrot5"
}

test "whatever another tab does, an open dialog goes or warns of the comic as it is now" {
  set_time_limit(120s)
  lost = "friday.parrot5.unicycle4.jack7.elephant2.cat10.mouse6"
  tab = open_tab("/")
  for newer in ["friday", "friday.parrot5", "monday.goat1.ball7.elephant3.balloon1.mouse5", lost] {
    store_comic(tab, star_code)
    tab.click("Play Tuesday’s show")
    expect tab.is_visible(role(:dialog))
    store_comic(tab, newer)
    expect not tab.is_visible(role(:dialog))
    expect save_of(tab) == newer

    store_comic(tab, "monday")
    tab.click("New comic")
    store_comic(tab, newer)
    expect tab.has_text(role(:dialog), "This rubs out the comic that you have now.")
      == newer.has('.')
    tab.click("Keep this comic")
  }
}

test "the story goes on when nothing can be saved" {
  tab = open_tab("/")
  tab.set_storage_full(true)
  play(tab, "Mouse", 2)
  expect headline(tab) == ["Saved by the background!"]
}

test "a damaged save starts a new comic" {
  tab = open_comic("friday.goat3")
  tab.reload()
  expect ring_shown(tab) == "In the ring: cat on spot 4, drum on spot 6."
}

test "a save that can't be read is owned up to, and outlasts the next page" {
  tab = open_comic("friday.parrot5.yak4")
  tab.reload()
  warnings = tab.texts(role(:alert))
  play(tab, "Mouse", 2)
  expect tab.stored(:local, "comic.unread") == `"friday.parrot5.yak4"`
  expect warnings
    == ["The latest comic that was saved here can’t be read. You can go on with this one."]
}

test "whatever was saved, it's either opened, or owned up to and kept through any save" {
  set_time_limit(120s)
  (is_reloaded, saves_by) = (each(false, true), each("drawing", "starting afresh"))
  tab = open_tab("/")
  for (text, is_readable) in [
    (`"monday"`, true),
    (`"monday.goat1"`, true),
    (`""`, false),
    (`"sunday.goat1"`, false),
    (`"2.monday.goat1"`, false),
    (`"monday.goat1.yak2"`, false),
    (`"monday.goat1.ball11"`, false),
    (`"monday.goat1.ball6"`, false),
    ("\"{star_code}.jack10\"", false),
    (`"monday.goa`, false),
    (`{"night":"monday"}`, false),
  ] {
    tab.store(:local, "comic.unread", none)
    store_comic(tab, "monday")
    tab.store(:local, "comic", text)
    if is_reloaded { tab.reload() }
    expect (text, tab.is_visible(role(:alert))) == (text, not is_readable)
    if saves_by == "drawing" { start_film(tab, "Mop", 10) } else { start_night(tab, "Friday") }

    expect tab.stored(:local, "comic.unread") == if is_readable { none } else { some(text) }
    expect not tab.is_visible(role(:alert))
  }
}
