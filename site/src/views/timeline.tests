import test_tabs { css, open_tab }
import ./pages { clock, current, point_at_second, seconds_of }

with test_tabs

test "the example's layouts are listed in order" {
  tab = open_tab("/")
  expect tab.texts(css(".clip")) == [
    "Spotlight", "Single face", "Slides + face", "Slides only", "Slides + face", "Slides + grid",
    "Side by side", "Spotlight", "Spotlight", "Grid",
  ]

  expect tab.is_visible("6 interjections ignored")
  expect tab.texts(css(".ruler span"))[..3] == ["0:00", "0:15", "0:30"]
}

test "each bar is drawn where its times are" {
  tab = open_tab("/")
  expect seconds_of(tab, ".clip:nth-child(2)") == (12, 37)
  expect seconds_of(tab, "[aria-label=Dev] .stay") == (30, 157)
  expect seconds_of(tab, "[aria-label=Ben] .share") == (37, 124)
  expect seconds_of(tab, "[aria-label=Dev] .ignored") == (148, 149)
  expect seconds_of(tab, "[aria-label=Dev] .turn:nth-child(2)") == (99, 104)
  expect seconds_of(tab, ".ruler span:nth-child(3)").0 == 30
}

test "scrubbing follows the pointer past the end, and stops when it's let go or interrupted" {
  tab = open_tab("/")
  point_at_second(tab, 20.0)
  tab.pointer_down()
  expect clock(tab) == "0:20.0" and tab.texts(css(".tile")) == ["Chloe"]
  point_at_second(tab, 181.0)
  expect clock(tab) == "3:00.0"
  point_at_second(tab, 75.0)
  if each(true, false) { tab.pointer_up() } else { tab.fire_event(css("#tracks"), "pointercancel") }
  point_at_second(tab, 100.0)
  expect clock(tab) == "1:15.0"
  expect tab.texts(css(".clip[aria-current=true]")) == ["Slides only"]
}

test "a timeline that's zoomed in keeps the playhead in view" {
  tab = open_tab("/")
  for _ in 0..3 { tab.click("Zoom in") }
  for _ in 0..4 { tab.click("Next layout") }

  width = tab.bounding_box(css("#scroller")).width
  expect tab.bounding_box(css("#tracks")).width > 7.0 * width
  expect 100.0 < tab.bounding_box(css("#playhead")).x < width
}

test "a dragged cut snaps to the log, and is one step to undo" {
  tab = open_tab("/")
  point_at_second(tab, 12.0)
  tab.pointer_down()
  for at in [5.0, 170.0, 29.6] { point_at_second(tab, at) }

  tab.pointer_up()
  expect tab.texts(css(".clip.pinned")) == ["Spotlight"]
  expect current(tab) == "0:30–0:37 Single face: Chloe"
  tab.click("Undo")
  expect seconds_of(tab, ".clip:nth-child(2)") == (12, 37) and tab.is_disabled("Undo")
}

test "a drag that's interrupted, or a mere click on a cut, changes nothing" {
  tab = open_tab("/")
  point_at_second(tab, 12.4)
  tab.pointer_down()
  tab.pointer_up()
  tab.pointer_down()
  point_at_second(tab, 26.0)
  expect seconds_of(tab, ".clip.pinned") == (0, 26)
  tab.fire_event(css("#tracks"), "pointercancel")
  tab.pointer_up()
  expect tab.count(css(".clip.pinned")) == 0 and tab.is_disabled("Undo")
}

test "a drag is dropped if another tab changes the demo meanwhile" {
  (other, tab) = (open_tab("/"), open_tab("/"))
  point_at_second(tab, 12.0)
  tab.pointer_down()
  point_at_second(tab, 26.0)
  other.click("Pin")
  tab.pointer_up()
  expect seconds_of(tab, ".clip.pinned") == (0, 12)
}
