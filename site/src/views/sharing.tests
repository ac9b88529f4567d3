// These send a comic as a link, and open one.
import test_tabs { css, open_blank_tab, open_tab, role }
import ../helpers { open_comic, play, ring_shown, star_code }

with test_tabs

test "a link shows a friend the whole comic, and leaves their own alone" {
  set_time_limit(120s)
  author = open_comic(star_code)
  author.click("Copy a link for a friend")
  expect author.copied()?.ends_with("/?comic={star_code}") == true
    and author.is_visible("Link copied!")

  friend = open_tab("/", browser: "friend")
  play(friend, "Mouse", 2)
  friend.visit("/?comic={star_code}")
  expect friend.count(css(".book h3")) == 6 and friend.is_visible("A Star Is Born")
  friend.click("Make your own")
  expect ring_shown(friend) == "In the ring: mouse on spot 3, cat on spot 5, drum on spot 6."
}

test "a broken link says so" {
  tab = open_tab("/?comic=monday.goa")
  expect tab.has_text(role(:alert), "This link doesn’t lead to a comic.")
}

test "a link that's cut off between two pages shows those that came, and says so" {
  tab = open_tab("/?comic=monday.goat1.ball7")
  expect tab.count(css(".book h3")) == 2
  expect tab.texts(role(:alert))
    == ["This comic stops before its end. Part of the link may have been lost on the way."]
}

// A last spot of 10 that loses its 0 is another finished comic, so this one doesn't end that way.
test "wherever a link is cut, the page says so, and it says nothing of a whole one" {
  set_time_limit(120s)
  code = "{each("", "v2.")}monday.mop10.jack1.unicycle2.barrel8.goat9.mouse3"
  tab = open_blank_tab()
  for size in 0..=code.size {
    tab.visit("/?comic={code[..size]}")
    expect (code[..size], tab.is_visible(role(:alert))) == (code[..size], size < code.size)
  }
}
