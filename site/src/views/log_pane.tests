import test_tabs { BrowserTab, css, open_tab, wait }
import ./pages { clock, paste_log }

with test_tabs

const duet = "0:00 Ida joins\n0:00 Jo joins\n0:00-0:20 Ida speaks\n0:20-0:30 Jo speaks"

test "a pasted log gets a track, which is still there after a reload" {
  tab = open_tab("/")
  for _ in 0..3 { tab.click("Next layout") }

  tab.type("Log", duet)
  expect clock(tab) == "0:30.0"
  tab.reload()
  expect tab.value("Log") == duet
  expect tab.texts(css(".clip")) == ["Single face", "Spotlight"]
  expect tab.is_visible("2 people · no problems")
}

test "bad lines are listed, and the rest still count" {
  tab = open_tab("/")
  tab.type("Log", "{duet}\n\n0:25 Joe leaves\nlunch")
  expect tab.texts(css(".problems li")) == [
    "Line 6 Joe isn’t in the call at this time. Is a “joins” line missing?",
    "Line 7 Begin with a time such as 1:05, or a range such as 1:05-1:30.",
  ]

  expect tab.is_visible("2 people · 2 problems") and tab.count(css(".clip")) == 2
  tab.click("Line 6")
  expect tab.is_focused("Log")
}

test "the help's example of AM and PM reads, and an hour past 12 is marked" {
  tab = open_tab("/")
  tab.click("How to write it")
  example = ["2:03 PM Ben joins", "2:03:10-2:03:40 PM Ben speaks"]
  for line in example { expect tab.has_text(css(".log-help"), line) }

  tab.press("escape")
  paste_log(tab, "{example.join("\n")}\n13:00 PM Ana joins")
  expect tab.texts(css(".tile")) == ["Ben"] and tab.value("To") == "0:40"
  expect tab.texts(css(".problems li"))
    == ["Line 3 With AM or PM, write an hour from 1 to 12 and its minutes, as in 2:05 PM."]
}

test "an empty log says what to do" {
  tab = open_tab("/")
  tab.click("Play")
  tab.type("Log", "")
  wait(1s)
  expect tab.has_text(css(".stage"), "Paste a log") and tab.is_disabled("Play")
}

test "a burst of typing is one step to undo" {
  tab = open_tab("/")
  tab.type("Log", duet)
  wait(2s)
  tab.type("Log", "0")
  tab.type("Log", "0:")
  tab.click("Undo")
  expect tab.value("Log") == duet
  tab.click("Redo")
  expect tab.value("Log") == "0:" and tab.is_disabled("Redo")
}

test "two tabs see each other's changes, and can't undo them" {
  (first, second) = (open_tab("/"), open_tab("/"))
  first.type("Log", "0:00 Ida joins")
  second.type("Log", duet)
  expect first.value("Log") == duet
  expect first.is_disabled("Undo") and not second.is_disabled("Undo")
}

test "work goes on when the browser has no room to save it" {
  tab = open_tab("/")
  tab.set_storage_full(true)
  tab.type("Log", duet)
  expect tab.count(css(".clip")) == 2
  expect tab.has_text(css("body"), "saved")
}

test "a pin follows a change of capitals in the preview and the list, and can still be edited" {
  tab = open_tab("/")
  tab.click("Next layout")
  tab.click("Pin")
  paste_log(tab, tab.value("Log").replace("Chloe joins", "CHLOE joins"))
  expect tab.texts(css(".tile")) == ["CHLOE"]
  tab.click("Demos")
  expect tab.texts(css("tbody td"))[5..7] == ["1", "0"]
  tab.click("Close")
  for button in ["Split", "Join", "Unpin"] { tab.click(button) }

  expect tab.count(css(".clip.pinned")) == 0
}

test "the help says how lines with the same time count, and what 14:02 means" {
  tab = open_tab("/")
  tab.click("How to write it")
  expect tab.has_text(
    css(".log-help"),
    "same time, including all speech, count in the order in which",
  )

  expect tab.has_text(css(".log-help"), "14:02 is always minutes and seconds")
}

fn note_on(clock_time: Str) -> List<Text> {
  [
    "0:00 is {clock_time}, the time of the earliest line. An earlier line would move everything but the pins and trims. A “recording starts” line prevents that.",
  ]
}

fn labels(tab: BrowserTab) -> List<Text?> {
  [".clip.pinned", ".lane .share"].map(part => tab.attribute(css(part), "aria-label"))
}

test "a note says which clock time 0:00 is, until the log says when the recording starts" {
  tab = open_tab("/")
  text = "14:00:30 Ana joins\n14:00:40-14:01:30 Ana shares\n14:02:00 recording ends"
  paste_log(tab, text)
  expect tab.texts(css(".zero-note")) == note_on("14:00:30")
  expect tab.is_visible("1 person · no problems")
  tab.click("Next layout")
  tab.click("Pin")
  lined_up = labels(tab)
  expect lined_up[0]?.starts_with("0:10–1:00") == true and lined_up[1] == "Sharing 0:10–1:00"

  paste_log(tab, "{text}\n14:00:00 Ben joins")
  expect tab.texts(css(".zero-note")) == note_on("14:00:00")
  expect labels(tab)[0]?.starts_with("0:10–1:00") == true and labels(tab)[1] == "Sharing 0:40–1:30"

  paste_log(tab, "{text}\n14:00:00 Ben joins\n14:00:30 recording starts")
  expect tab.count(css(".zero-note")) == 0 and labels(tab) == lined_up
}

test "the note has the log's PM and isn't a problem, and a log that counts from 0:00 has none" {
  tab = open_tab("/")
  paste_log(tab, "2:05 PM Ana joins")
  expect tab.texts(css(".zero-note")) == note_on("2:05:00 PM")
  tab.click("Demos")
  expect tab.texts(css("tbody td"))[6] == "0"
  tab.click("Close")
  paste_log(tab, "0:00 Ana joins\n0:04-0:31 Ana speaks\n0:40-2:10 Ana shares\n3:00 Ana leaves")
  expect tab.count(css(".zero-note")) == 0
}
