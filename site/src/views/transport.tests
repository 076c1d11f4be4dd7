import test_tabs { css, open_tab, wait }

with test_tabs

test "the buttons step from layout to layout, and the stage follows" {
  tab = open_tab("/")
  expect tab.texts(css(".tile")) == ["Ana", "Ben", "Chloe"]
  expect tab.texts(css(".tile.speaking")) == ["Ana"]
  tab.click("Next layout")
  tab.click("Next layout")
  expect tab.texts(css(".clock")) == ["0:37.8 / 3:00.0"]
  tab.click("Previous layout")
  expect tab.texts(css(".clock")) == ["0:12.8 / 3:00.0"]
  expect tab.texts(css(".tile")) == ["Chloe"]
}

test "playing stops at the end, and starts again from the top" {
  tab = open_tab("/")
  tab.set_frame_rate(5)
  tab.type("Speed", "8×")
  tab.click("Play")
  wait(21s)
  expect tab.is_visible("Pause")
  wait(3s)
  expect tab.texts(css(".clock")) == ["3:00.0 / 3:00.0"]
  expect tab.count(css(".tile")) == 3
  tab.click("Play")
  expect tab.texts(css(".clock")) == ["0:00.0 / 3:00.0"]
}
