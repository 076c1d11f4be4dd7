import test_tabs { css, open_tab, wait }
import ./pages { current, paste_log, scrub_to }

with test_tabs

test "the buttons step from layout to layout, and the stage follows" {
  tab = open_tab("/")
  expect tab.texts(css(".tile")) == ["Ana", "Ben", "Chloe"]
  expect tab.texts(css(".tile.speaking")) == ["Ana"]
  tab.click("Next layout")
  tab.click("Next layout")
  expect tab.texts(css(".clock")) == ["0:37.8 / 3:00.0"]
  tab.click("Previous layout")
  expect tab.texts(css(".clock")) == ["0:12.8 / 3:00.0"]
  expect tab.texts(css(".tile")) == ["Chloe"]
}

test "playing stops at the end, and starts again from the top" {
  tab = open_tab("/")
  tab.set_frame_rate(5)
  tab.type("Speed", "8×")
  tab.click("Play")
  wait(21s)
  expect tab.is_visible("Pause")
  wait(3s)
  expect tab.texts(css(".clock")) == ["3:00.0 / 3:00.0"]
  expect tab.count(css(".tile")) == 3
  tab.click("Play")
  expect tab.texts(css(".clock")) == ["0:00.0 / 3:00.0"]
}

test "splitting twice at one place splits once, and Join takes it back" {
  tab = open_tab("/")
  scrub_to(tab, 20.5)
  expect tab.is_disabled("Join")
  tab.click("Split")
  expect current(tab) == "0:20.5–0:37 Single face: Chloe" and tab.is_disabled("Split")
  tab.click("Join")
  expect current(tab) == "0:12–0:37 Single face: Chloe"
}

test "a pin survives a new pace, a new log and a reload, until it's unpinned" {
  tab = open_tab("/")
  scrub_to(tab, 75.0)
  tab.click("Pin")
  tab.type("Minimum time", "30000")
  paste_log(tab, tab.value("Log") + "1:05-1:25 Ana speaks")
  tab.reload()
  scrub_to(tab, 75.0)
  expect current(tab) == "1:08–1:22 Slides only: Ben’s screen"
  expect tab.texts(css(".clip.pinned")) == ["Slides only"]
  tab.click("Unpin")
  expect tab.texts(css(".clip[aria-current=true]")) == ["Slides + grid"]
}
