import test_tabs { css, open_tab }
import ./pages { clock, point_at_second, seconds_of }

with test_tabs

test "the example's layouts are listed in order" {
  tab = open_tab("/")
  expect tab.texts(css(".clip")) == [
    "Spotlight", "Single face", "Slides + face", "Slides only", "Slides + face", "Slides + grid",
    "Side by side", "Spotlight", "Spotlight", "Grid",
  ]

  expect tab.is_visible("6 interjections ignored")
  expect tab.texts(css(".ruler span"))[..3] == ["0:00", "0:15", "0:30"]
}

test "each bar is drawn where its times are" {
  tab = open_tab("/")
  expect seconds_of(tab, ".clip:nth-child(2)") == (12, 37)
  expect seconds_of(tab, "[aria-label=Dev] .stay") == (30, 157)
  expect seconds_of(tab, "[aria-label=Ben] .share") == (37, 124)
  expect seconds_of(tab, "[aria-label=Dev] .ignored") == (148, 149)
  expect seconds_of(tab, "[aria-label=Dev] .turn:nth-child(2)") == (99, 104)
  expect seconds_of(tab, ".ruler span:nth-child(3)").0 == 30
}

test "scrubbing follows the pointer past the end, and stops when it's let go or interrupted" {
  tab = open_tab("/")
  point_at_second(tab, 20.0)
  tab.pointer_down()
  expect clock(tab) == "0:20.0" and tab.texts(css(".tile")) == ["Chloe"]
  point_at_second(tab, 181.0)
  expect clock(tab) == "3:00.0"
  point_at_second(tab, 75.0)
  if each(true, false) { tab.pointer_up() } else { tab.fire_event(css("#tracks"), "pointercancel") }
  point_at_second(tab, 100.0)
  expect clock(tab) == "1:15.0"
  expect tab.texts(css(".clip[aria-current=true]")) == ["Slides only"]
}

test "a timeline that's zoomed in keeps the playhead in view" {
  tab = open_tab("/")
  for _ in 0..3 { tab.click("Zoom in") }
  for _ in 0..4 { tab.click("Next layout") }

  width = tab.bounding_box(css("#scroller")).width
  expect tab.bounding_box(css("#tracks")).width > 7.0 * width
  expect 100.0 < tab.bounding_box(css("#playhead")).x < width
}
