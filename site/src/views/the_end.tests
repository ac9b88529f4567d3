import test_tabs { css }
import ../helpers { open_comic, ring_shown, save_of, star_code }

with test_tabs

test "each of the four endings can be reached, and the bulb is dark in just one" {
  (code, title, picture, tally) = each(
    (star_code, "A Star Is Born", "The new bulb shines.", "6 rescues and 0 falls into the net."),
    (
      "monday.mop10.jack1.unicycle2.barrel8.goat9.elephant5",
      "A Job Well Done",
      "The new bulb shines.",
      "2 rescues and 4 falls into the net.",
    ),
    (
      "monday.mop10.jack1.unicycle2.barrel8.goat9.mouse3",
      "A Lucky Drop",
      "The new bulb shines.",
      "1 rescue and 5 falls into the net.",
    ),
    (
      "friday.parrot5.unicycle4.jack7.elephant2.cat10.mouse6",
      "Nothing but Net",
      "The bulb is still dark.",
      "0 rescues and 6 falls into the net.",
    ),
  )

  tab = open_comic(code)
  expect tab.texts(css(".finale h2")) == [title] and tab.name_of(css(".finale canvas")) == picture
  expect tab.texts(css(".score"))[0] == tally
}

test "an old Friday comic's ending leads on to Monday's show, in the newest edition" {
  tab = open_comic("friday.parrot5.unicycle4.jack7.elephant2.cat10.mouse6")
  expect tab.texts(css(".finale h2")) == ["Nothing but Net"]
  tab.click("Play Monday’s show")
  tab.click("Start")
  expect ring_shown(tab) == "In the ring: cat on spot 4, drum on spot 6."
  expect save_of(tab) == "v2.monday"
}
