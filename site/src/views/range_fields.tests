import test_tabs { css, open_tab }
import ./pages { current, paste_log, scrub_to }

with test_tabs

test "typing a time moves the cut, and the same layout stays selected" {
  tab = open_tab("/")
  expect tab.is_disabled("From")
  scrub_to(tab, 14.0)
  tab.type("From", "0:16.25")
  tab.press("enter")
  expect current(tab) == "0:16.25–0:37 Single face: Chloe"
  expect tab.texts(css(".clip.pinned")) == ["Spotlight"]
}

test "a time that won't do is refused, and isn't carried to the next layout" {
  tab = open_tab("/")
  for typed in ["soon", "0:37", "0:00"] {
    tab.type("To", typed)
    tab.press("enter")
    expect tab.is_visible("Give a time between 0:00 and 0:37.") and tab.is_disabled("Undo")
  }

  tab.click("Next layout")
  expect tab.value("To") == "0:37" and tab.count(css(".range p")) == 0
}

test "a time that's left by a click on the timeline goes to the layout that it was typed for" {
  tab = open_tab("/")
  tab.type("To", "0:20")
  scrub_to(tab, 25.0)
  expect tab.texts(css(".clip.pinned")) == ["Spotlight"]
  expect current(tab) == "0:20–0:37 Single face: Chloe"
}

test "a time that was typed for a demo that has gone pins nothing in the next one" {
  (tab, other) = (open_tab("/"), open_tab("/"))
  tab.type("To", "0:20")
  other.click("Demos")
  other.click("Delete Tidewatch (example)")
  tab.press("enter")
  expect tab.value("Title") == "Pantry Pal (example)" and tab.count(css(".clip.pinned")) == 0
}

test "a typed time is dropped once the demo has changed, so it can't undo that change" {
  set_time_limit(120s)
  (tab, other) = (open_tab("/"), open_tab("/"))
  tab.type("To", "0:20")
  match each("shape", "log", "pace") {
    "shape" => other.click(css(".shapes button", text: "Grid"))
    "log" => paste_log(other, "0:00 Ida joins\n0:30-1:00 Jo joins")
    else => other.type("Minimum time", "30000")
  }

  saved = tab.stored(:unsent, "demos")
  tab.press("enter")
  expect tab.stored(:unsent, "demos") == saved and tab.value("To") == other.value("To")
}
