// These play a page's film.
import test_tabs { css, open_blank_tab, open_tab, wait }
import ./helpers { headline, open_page, play, start_film }

with test_tabs

test "the film draws a panel for each link as it happens, and keeps the ending for last" {
  tab = open_tab("/")
  tab.set_frame_rate(5)
  start_film(tab, "Mouse", 2)
  expect headline(tab) == ["The dust up here tickles his nose."]
  wait(3s)
  expect headline(tab) == ["The mouse frightens the cat, which leaps."]
  expect tab.count(css(".strip li:not(.waiting)")) == 3 and not tab.is_visible("Turn the page")
  wait(3s)
  expect headline(tab) == ["Saved by the background!"]
  expect tab.count(css(".strip li:not(.waiting)")) == 4 and tab.is_focused("Turn the page")
  tab.click("Watch again")
  expect headline(tab) == ["The dust up here tickles his nose."]
}

test "someone who asks for less motion gets the finished page at once" {
  tab = open_blank_tab()
  tab.set_reduced_motion(true)
  tab.visit("/")
  start_film(tab, "Mop", 10)
  expect headline(tab) == ["Into the net!"]
}

test "turning to another page stops the film" {
  tab = open_tab("/")
  play(tab, "Mouse", 2)
  tab.click("Turn the page")
  start_film(tab, "Mop", 1)
  open_page(tab, 1)
  expect headline(tab) == ["Saved by the background!"] and tab.is_visible("Turn the page")
}
