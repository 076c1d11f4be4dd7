import test_tabs { css, open_tab, wait }
import ./pages { clock, paste_log }

with test_tabs

const duet = "0:00 Ida joins\n0:00 Jo joins\n0:00-0:20 Ida speaks\n0:20-0:30 Jo speaks"

test "a pasted log gets a track, which is still there after a reload" {
  tab = open_tab("/")
  for _ in 0..3 { tab.click("Next layout") }

  tab.type("Log", duet)
  expect clock(tab) == "0:30.0"
  tab.reload()
  expect tab.value("Log") == duet
  expect tab.texts(css(".clip")) == ["Single face", "Spotlight"]
  expect tab.is_visible("2 people · no problems")
}

test "bad lines are listed, and the rest still count" {
  tab = open_tab("/")
  tab.type("Log", "{duet}\n\n0:25 Joe leaves\nlunch")
  expect tab.texts(css(".problems li")) == [
    "Line 6 Joe isn’t in the call at this time. Is a “joins” line missing?",
    "Line 7 Begin with a time such as 1:05, or a range such as 1:05-1:30.",
  ]

  expect tab.is_visible("2 people · 2 problems") and tab.count(css(".clip")) == 2
  tab.click("Line 6")
  expect tab.is_focused("Log")
}

test "the help's example of AM and PM reads, and an hour past 12 is marked" {
  tab = open_tab("/")
  tab.click("How to write it")
  example = ["2:03 PM Ben joins", "2:03:10-2:03:40 PM Ben speaks"]
  for line in example { expect tab.has_text(css(".log-help"), line) }

  tab.press("escape")
  paste_log(tab, "{example.join("\n")}\n13:00 PM Ana joins")
  expect tab.texts(css(".tile")) == ["Ben"] and tab.value("To") == "0:40"
  expect tab.texts(css(".problems li"))
    == ["Line 3 With AM or PM, write an hour from 1 to 12 and its minutes, as in 2:05 PM."]
}

test "an empty log says what to do" {
  tab = open_tab("/")
  tab.click("Play")
  tab.type("Log", "")
  wait(1s)
  expect tab.has_text(css(".stage"), "Paste a log") and tab.is_disabled("Play")
}

test "a burst of typing is one step to undo" {
  tab = open_tab("/")
  tab.type("Log", duet)
  wait(2s)
  tab.type("Log", "0")
  tab.type("Log", "0:")
  tab.click("Undo")
  expect tab.value("Log") == duet
  tab.click("Redo")
  expect tab.value("Log") == "0:" and tab.is_disabled("Redo")
}

test "two tabs see each other's changes, and can't undo them" {
  (first, second) = (open_tab("/"), open_tab("/"))
  first.type("Log", "0:00 Ida joins")
  second.type("Log", duet)
  expect first.value("Log") == duet
  expect first.is_disabled("Undo") and not second.is_disabled("Undo")
}

test "work goes on when the browser has no room to save it" {
  tab = open_tab("/")
  tab.set_storage_full(true)
  tab.type("Log", duet)
  expect tab.count(css(".clip")) == 2
  expect tab.has_text(css("body"), "saved")
}

test "a pin follows a change of capitals in the preview and the list, and can still be edited" {
  tab = open_tab("/")
  tab.click("Next layout")
  tab.click("Pin")
  paste_log(tab, tab.value("Log").replace("Chloe joins", "CHLOE joins"))
  expect tab.texts(css(".tile")) == ["CHLOE"]
  tab.click("Demos")
  expect tab.texts(css("tbody td"))[5..7] == ["1", "0"]
  tab.click("Close")
  for button in ["Split", "Join", "Unpin"] { tab.click(button) }

  expect tab.count(css(".clip.pinned")) == 0
}

test "the help says how lines with the same time count" {
  tab = open_tab("/")
  tab.click("How to write it")
  expect tab.has_text(
    css(".log-help"),
    "same time, including all speech, count in the order in which",
  )
}
