import test_tabs { css, open_tab }

with test_tabs

test "How to play says that she can go back, and a phone shows all of it at once" {
  tab = open_tab("/")
  tab.resize(each(320, 360), 640)
  tab.click("How to play")
  expect tab.is_visible("Stuck? Ask for a Hint, or open an earlier page and try another detail.")
  (sheet, title) = (tab.bounding_box(css("dialog[open]")), tab.bounding_box(css("dialog[open] h2")))
  button = tab.bounding_box("Got it")
  expect sheet.y < title.y and button.y + button.height < sheet.y + sheet.height
}
