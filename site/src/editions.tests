// A bounce sets off the unicycle in a new comic, and doesn't in one from the first edition.
import test_tabs { BrowserTab, css, open_tab }
import ./helpers {
  change_page, headline, new_comic, news, open_comic, open_page, play, recipe, results, ring_shown,
  save_of, start_night, status, store_comic,
}

with test_tabs

const new_sentence = "If the unicycle is pushed or bounced on, it freewheels, and gives a push up to 5 spots away. It stays wherever it ends up."
const old_sentence = "If the unicycle is pushed, it freewheels, and gives a push up to 5 spots away. It stays wherever it ends up."

fn card_signs(tab: BrowserTab) -> Text { recipe(tab, "[aria-label^=Unicycle]") }

fn ring_signs(tab: BrowserTab) -> Text { recipe(tab, ".spot[aria-label$=unicycle]") }

// Lists the captions of the links, and then the outcome's.
fn told(tab: BrowserTab) -> List<Text> { tab.texts(css(".strip li:not(:first-child) p")) }

test "the unicycle's card has a push and a bounce, and a fright still doesn't set it off" {
  set_time_limit(120s)
  tab = new_comic("Monday", [])
  expect card_signs(tab) == "push or bounce ▸ push"
  expect tab.texts(css("[aria-label^=Unicycle] small")) == ["Reach 5 · moves"]
  tab.click("Unicycle")
  expect tab.texts(css(".properties")) == [new_sentence]
  play(tab, "Unicycle", 2)
  expect told(tab) == [
    "The noise frightens the cat, which leaps.",
    "That’s only 1 prop, and this stumble takes 2.",
  ]
}

test "the elephant's spout sets off the unicycle, just as Peek showed" {
  set_time_limit(120s)
  tab = new_comic("Thursday", [])
  tab.click("Unicycle")
  tab.click("Spot 5")
  tab.click("Peek")
  ring = "In the ring: elephant on spot 3, unicycle on spot 6, jack-in-the-box on spot 7."
  expect ring_signs(tab) == "push or bounce ▸ push"
  expect status(tab) == ["The jack-in-the-box bounces him back onto the wire!"]
  expect tab.name_of(css(".leftovers canvas")) == "Afterward. {ring}"
  tab.click("Let him stumble!")
  tab.click("Skip to the end")
  expect told(tab) == [
    "The noise frightens the elephant, which spouts.",
    "The elephant’s spout bounces on the unicycle, which freewheels.",
    "The unicycle pushes the jack-in-the-box, which springs out.",
    "The jack-in-the-box bounces him back onto the wire!",
  ]

  tab.reload()
  expect ring_shown(tab) == ring and save_of(tab) == "v2.thursday.unicycle5"
}

test "his shoe sets off the unicycle" {
  set_time_limit(120s)
  tab = new_comic("Wednesday", [("Jack-in-the-box", 5), ("Goat", 2), ("Unicycle", 9)])
  expect told(tab) == [
    "His shoe bounces on the unicycle, which freewheels.",
    "The unicycle pushes the mop, which topples.",
    "The mop pushes the jack-in-the-box, which springs out.",
    "The jack-in-the-box bounces him back onto the wire!",
  ]

  expect tab.name_of(css(".film canvas")).ends_with("mop on spot 6, unicycle on spot 7.")
}

test "a push still sets off the unicycle" {
  expect told(new_comic("Friday", [("Unicycle", 6)])) == [
    "The noise frightens the goat, which charges.",
    "The goat pushes the unicycle, which freewheels.",
    "The unicycle pushes the beach ball, which boings.",
    "The beach ball bounces him back onto the wire!",
  ]
}

test "a change to the unicycle spends the chain that page 2 would use, and can be undone" {
  set_time_limit(120s)
  tab = new_comic("Thursday", [("Goat", 4), ("Balloon", 5)])
  before = results(tab)
  expect before.size == 2 and before.all(it => it.starts_with("Saved by"))
  change_page(tab, 1)
  play(tab, "Unicycle", 5)
  expect news(tab) == ["Page 2 now lands him in the net."]
  tab.click("Turn the page")
  expect told(tab)[1..] == [
    "The elephant’s spout bounces on the unicycle, which freewheels.",
    "The unicycle pushes the jack-in-the-box, which springs out.",
    "This very chain has saved him before, and no accident works twice.",
  ]

  open_page(tab, 1)
  tab.click("Undo this change")
  expect results(tab) == before and save_of(tab) == "v2.thursday.goat4.balloon5"
}

test "a save with no page drawn keeps its night, and gets the new unicycle" {
  tab = open_comic("thursday")
  expect card_signs(tab) == "push or bounce ▸ push"
  play(tab, "Unicycle", 5)
  expect headline(tab) == ["Saved by the background!"] and save_of(tab) == "v2.thursday.unicycle5"
}

test "an old save's pages are as they were, and its card says what its unicycle does" {
  set_time_limit(120s)
  tab = open_comic("wednesday.jack5.goat2.unicycle9")
  expect results(tab) == ["Saved by 3", "In the net", "In the net"]
  expect ring_shown(tab).ends_with("mop on spot 6, unicycle on spot 9.")
  expect card_signs(tab) == "push ▸ push" and ring_signs(tab) == "push ▸ push"
  open_page(tab, 3)
  tab.click("Unicycle")
  expect card_signs(tab) == "push ▸ push" and tab.texts(css(".properties")) == [old_sentence]
  expect told(tab)[0] == "His shoe bounces on the mop, which topples."
  expect save_of(tab) == "wednesday.jack5.goat2.unicycle9"
}

test "an old comic goes on by its own rules, as Peek foretells, and the next one has the new" {
  set_time_limit(120s)
  miss = "That’s only 2 props, and this stumble takes 3."
  tab = open_comic("wednesday.jack5.goat2")
  tab.click("Peek")
  tab.click("Unicycle")
  tab.click("Spot 9")
  expect status(tab) == [miss]
  tab.click("Let him stumble!")
  tab.click("Skip to the end")
  expect told(tab)[2] == miss and save_of(tab) == "wednesday.jack5.goat2.unicycle9"
  start_night(tab, "Wednesday")
  expect card_signs(tab) == "push or bounce ▸ push" and save_of(tab) == "v2.wednesday"
}

test "an old comic's first page is hinted at, changed and brought back by its own rules" {
  set_time_limit(120s)
  tab = open_comic("thursday.goat4.balloon5")
  change_page(tab, 1)
  tab.click("Unicycle")
  tab.click("Hint")
  expect card_signs(tab) == "push ▸ push" and status(tab) == ["Psst… try the goat. But where?"]
  play(tab, "Unicycle", 5)
  expect headline(tab) == ["Into the net!"] and save_of(tab) == "thursday.unicycle5.balloon4"
  tab.click("Undo this change")
  expect save_of(tab) == "thursday.goat4.balloon5"
}

test "the cards follow when another tab swaps an old comic for a new one" {
  (first, second) = (open_comic("thursday.goat4"), open_tab("/"))
  first.click("Unicycle")
  expect card_signs(first) == "push ▸ push"
  start_night(second, "Thursday")
  first.click("Unicycle")
  expect card_signs(first) == "push or bounce ▸ push"
  expect first.texts(css(".properties")) == [new_sentence]
}

test "a link is sent and read in its own edition, whichever the friend's own comic is in" {
  set_time_limit(120s)
  (mark, friends_code, first_link) = each(
    ("", "v2.monday.goat1", "His shoe bounces on the beach ball, which boings."),
    ("v2.", "monday.goat1", "His shoe bounces on the unicycle, which freewheels."),
  )

  code = "{mark}friday.parrot5.unicycle4.jack7.elephant2.cat10.mouse6"
  tab = open_comic(code)
  tab.click("Copy a link for a friend")
  expect tab.copied()?.ends_with("/?comic={code}") == true

  friend = open_tab("/", browser: "friend")
  store_comic(friend, friends_code)
  friend.visit("/?comic={code}")
  expect friend.texts(css(".book article:nth-of-type(3) [data-link='1']")) == [first_link]
  expect save_of(friend) == friends_code
}
