import test_tabs { css, open_tab }
import ./pages { clock, paste_log }

with test_tabs

test "the list has each demo's figures, and each demo keeps its own work" {
  tab = open_tab("/")
  tab.click("Next layout")
  tab.click("Add Dev")
  paste_log(tab, tab.value("Log") + "oops")
  tab.type("Title", "Tides")
  tab.click("Done")
  expect tab.is_visible("1 of 2 done")
  tab.click("Demos")
  expect tab.texts(css("tbody td")).join("|")
    == "Tides|Done|3:00|4|10|1|2||Pantry Pal (example)|To do|2:40|5|9|0|0|"

  expect tab.bounding_box(css("dialog table")).width < tab.bounding_box(css("dialog")).width
  tab.click("Pantry Pal (example)")
  expect clock(tab) == "0:00.0" and tab.texts(css(".tile")) == ["Imani"]
  expect tab.count(css(".clip.pinned")) == 0 and not tab.is_checked("Done")
}

test "Undo opens the demo that it changes" {
  tab = open_tab("/")
  tab.click("Pin")
  tab.click("Next demo")
  expect tab.is_disabled("Next demo")
  tab.click("Undo")
  expect tab.value("Title") == "Tidewatch (example)" and tab.is_visible("Pin")
}

test "a new demo is ready for its log" {
  tab = open_tab("/")
  tab.click("Demos")
  tab.click("New demo")
  expect tab.is_focused("Log") and tab.value("Log") == "" and tab.is_visible("0 of 3 done")
}

test "twenty dropped logs become twenty demos, and a video is turned away" {
  tab = open_tab("/")
  names = List.filled_by(20, number => "team {number}.v2.txt")
  for name in names {
    tab.add_file(name, "text/plain", "0:00-1:00 Ida joins\r\n".bytes)
  }

  tab.add_file("demo.mp4", "video/mp4", [0, 255, 254])
  tab.click("Demos")
  tab.drop_files(css(".drop-zone"), names + ["demo.mp4"])
  expect tab.has_text(css(".toast"), "demo.mp4 wasn’t added.")
  tab.click("team 1.v2")
  expect tab.is_visible("0 of 22 done") and tab.texts(css(".tile")) == ["Ida"]
}

test "a deleted demo comes back in its place with its pins, and the last can't be deleted" {
  tab = open_tab("/")
  tab.click("Pin")
  tab.click("Demos")
  tab.click("Delete Tidewatch (example)")
  expect tab.is_disabled("Delete Pantry Pal (example)")
  tab.click("Bring it back")
  expect tab.texts(css("tbody .link")) == ["Tidewatch (example)", "Pantry Pal (example)"]
  tab.click("Tidewatch (example)")
  expect tab.is_visible("Unpin")
}

test "a file whose lines end in a carriage return alone is read to its end" {
  tab = open_tab("/")
  tab.add_file("mac.csv", "text/csv", "0:00,Ida,joins\r0:00,Jo,joins\r".bytes)
  tab.click("Demos")
  tab.drop_files(css(".drop-zone"), ["mac.csv"])
  tab.click("mac")
  expect tab.texts(css(".tile")) == ["Ida", "Jo"]
}

test "whatever mix of line endings a file has, each line that its field shows is read" {
  (tab, endings) = (open_tab("/"), ["\n", "\r\n", "\r"])
  var text = "", count = 0
  for first in endings {
    for second in endings {
      count += 1
      text.add("0:00 Guest{count} joins{first}{second}oops{second}")
    }
  }

  tab.add_file("mixed.txt", "text/plain", text.bytes)
  tab.click("Demos")
  tab.drop_files(css(".drop-zone"), ["mixed.txt"])
  tab.click("mixed")
  shown = tab.value("Log").lines()
  bad = List.filled_by(shown.size, index => index).filter(index => shown[index] == "oops")
  expect tab.texts(css(".summary")) == ["9 people · 9 problems"]
  expect tab.texts(css(".problems button")) == bad.map(index => "Line {index + 1}")
}
