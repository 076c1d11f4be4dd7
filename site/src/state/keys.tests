import test_tabs { css, open_tab }
import ../views/pages { clock, current, point_at_second }

with test_tabs

test "a range can be cut out and pinned with the keys alone" {
  tab = open_tab("/")
  for key in [".", "right", "s", "right", "right", "shift+left", "s", "left", "p"] {
    tab.press(key)
  }

  expect current(tab) == "0:13.8–0:15.7 Single face: Chloe" and tab.is_visible("Unpin")
  tab.press("ctrl+z")
  expect tab.is_visible("Pin")
  tab.press("ctrl+shift+z")
  expect tab.is_visible("Unpin")
}

test "fields and sliders keep their own keys" {
  tab = open_tab("/")
  tab.press_in("Log", "p")
  tab.press_in("Glide", "right")
  expect tab.is_visible("Pin") and clock(tab) == "0:00.0" and tab.is_visible("0.9 s")
}

test "Space plays after a click, but presses a button that was tabbed to" {
  tab = open_tab("/")
  tab.press_in("Pin", "space")
  expect tab.is_visible("Play")
  tab.click("Unpin")
  tab.press("space")
  expect tab.is_visible("Pause") and tab.is_visible("Pin")
}

test "while a cut is dragged, Escape puts it back and other keys do nothing" {
  tab = open_tab("/")
  point_at_second(tab, 12.0)
  tab.pointer_down()
  point_at_second(tab, 26.0)
  tab.press("p")
  tab.press("escape")
  point_at_second(tab, 28.0)
  tab.pointer_up()
  expect tab.count(css(".clip.pinned")) == 0 and tab.is_disabled("Undo")
}
