// These read back what a reader is told about each prop. The answers are written out by hand, so
// that they don't come from the table that the cards are made from.
import test_tabs { css, open_tab }
import ../helpers { open_comic, open_page, recipe }

with test_tabs

test "a card states its prop's properties" {
  tab = open_tab("/")
  tab.click("Mop")
  expect tab.texts(css(".prop-card[aria-pressed=true] small")) == ["Reach 2 · stays"]
  expect tab.has_text(css(".properties"), "If the mop is pushed or bounced on, it topples")
}

test "the signs on a card and on a ticket match what they stand for" {
  tab = open_tab("/")
  card = "[aria-label^=Cat]"
  expect ["push", "fright", "bounce"].map(it => tab.count(css("{card} .causes .{it}"))) == [1, 1, 0]
  expect tab.count(css("{card} .recipe > .bounce")) == 1
  expect tab.texts(css("nav li:nth-child(3) :is(strong, small)")) == ["4 props", "8 → 3"]
  expect tab.count(css("nav li:nth-child(3) .push")) == 1
}

test "every card states its prop's properties, and so does its tag in the ring" {
  set_time_limit(120s)
  tab = open_tab("/")
  var cards = List<Text>()
  for i, name in tab.texts(css(".prop-card strong")) {
    card = ".prop-card:nth-child({i + 1})"
    cards.push("{name}: {recipe(tab, card)}. {tab.texts(css("{card} small"))[0]}")

    tab.click(css(card))
    tab.click(css(".spot:nth-child(9)"))
    expect recipe(tab, ".spot[aria-label$=', {name.lower_ascii()}']") == recipe(tab, card)
  }

  expect cards == [
    "Goat: push or fright ▸ push. Reach 3 · moves",
    "Mop: push or bounce ▸ push. Reach 2 · stays",
    "Unicycle: push or bounce ▸ push. Reach 5 · moves",
    "Barrel: bounce ▸ push. Reach 4 · moves",
    "Balloon: push or bounce ▸ fright. Reach 2 · moves",
    "Mouse: push or fright ▸ fright. Reach 2 · moves",
    "Parrot: fright ▸ fright. Reach 4 · stays",
    "Drum: bounce ▸ fright. Reach 4 · stays",
    "Cat: push or fright ▸ bounce. Reach 2 · moves",
    "Beach ball: push or bounce ▸ bounce. Reach 3 · moves",
    "Elephant: fright ▸ bounce. Reach 3 · stays",
    "Jack-in-the-box: push ▸ bounce. Reach 4 · stays",
  ]
}

test "pressing any card spells out that prop's properties" {
  set_time_limit(120s)
  tab = open_tab("/")
  for i, prop in Prop.all {
    tab.click(css(".prop-card:nth-child({i + 1})"))
    expect tab.texts(css(".properties")) == [properties(prop, :second)]
  }
}

test "a drawn page has the cards of just the props in its earlier panel" {
  tab = open_comic("monday.mouse2.goat1")
  open_page(tab, 1)
  expect tab.texts(css(".prop-card strong")) == ["Mouse", "Cat", "Drum"]
}

test "no two cards have the same picture, and no two forces the same sign" {
  set_time_limit(120s)
  tab = open_tab("/")
  pictures = List.filled_by(12, i => {
    canvas = css(".prop-card:nth-child({i + 1}) canvas")
    size = tab.bounding_box(canvas).width
    [0.3, 0.5, 0.7, 0.85].map(down => "{tab.color_at(canvas, size / 2.0, size * down)}")
  })

  expect Set.of(pictures).size == 12
  outlines =
    Force.all.map(it => tab.attribute(css(".prop-box header .{it.name} path:first-of-type"), "d"))
  expect Set.of(outlines).size == 3
}
