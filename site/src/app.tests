import test_tabs { css, open_tab }

test "a card states its prop's properties" with test_tabs {
  tab = open_tab("/")
  tab.click("Mop")
  expect tab.texts(css(".prop-card[aria-pressed=true] small")) == ["Reach 2 · stays"]
  expect tab.has_text(css(".properties"), "If the mop is pushed or bounced on, it topples")
}

test "the first panel shows the night's clutter" with test_tabs {
  tab = open_tab("/")
  expect tab.name_of(css(".earlier canvas")) == "In the ring: cat on spot 4, drum on spot 6."
}
