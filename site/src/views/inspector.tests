import test_tabs { BrowserTab, css, open_tab, wait }
import ../rules/logs { talk_over_slides, with_line_breaks }
import ./pages { clock, current, layouts, open_saved, paste_log, scrub_to }

with test_tabs

test "choosing a shape pins just the piece at the playhead, and shows it at once" {
  tab = open_tab("/")
  scrub_to(tab, 30.0)
  expect tab.texts(css(".inspector header > *")) == ["Single face", "Automatic", "25 s"]
  expect tab.is_visible("One person has the floor for a good while.")
  tab.click("Pin")
  tab.click("Split")
  expect tab.is_disabled(css(".shapes button", text: "Slides only"))
  tab.click(css(".shapes button", text: "Grid"))
  expect tab.texts(css(".inspector header > *")) == ["Grid", "Pinned", "7 s"]
  expect tab.texts(css(".clip.pinned")) == ["Single face", "Grid"]

  // The last seat of four is at 969, 549 in a frame that's 1920 wide.
  (stage, tile) = (tab.bounding_box(css(".stage")), tab.bounding_box(css(".tile:last-child")))
  measured = [tile.x - stage.x, tile.y - stage.y, tile.width, tile.height]
  expect measured.map(it => (it * 1920.0 / stage.width).round()) == [969.0, 549.0, 896.0, 504.0]
}

test "tiles can be added, reordered and removed, and each is a step to undo" {
  tab = open_tab("/")
  scrub_to(tab, 75.0)
  expect tab.is_disabled("Remove Ben’s screen")
  tab.click("Add Dev")
  expect current(tab) == "1:08–1:22 Slides + face: Ben’s screen, Dev"
  tab.press_in(css(".shown li:last-child button:not(.ghost)"), "space")
  tab.press("left")
  tab.press("space")
  expect current(tab) == "1:08–1:22 Spotlight: Dev, Ben’s screen" and clock(tab) == "1:15.0"
  tab.click("Remove Ben’s screen")
  expect tab.texts(css(".tile")) == ["Dev"]
  for _ in 0..3 { tab.click("Undo") }

  expect tab.count(css(".clip.pinned")) == 0 and tab.is_disabled("Undo")
}

test "someone who's pinned before they join is flagged, and appears only once they have" {
  tab = open_tab("/")
  scrub_to(tab, 29.9)
  expect tab.count(css(".inspector .alert")) == 0
  tab.click("Add Dev")
  expect tab.has_text(css(".inspector .alert"), "Dev isn’t in the call")
  expect tab.count(css(".clip .has-gap")) == 1
  expect tab.texts(css(".tile")) == ["Chloe"]
  scrub_to(tab, 30.0)
  expect tab.texts(css(".tile")) == ["Chloe", "Dev"]
}

test "an edit stops the track from playing on" {
  tab = open_tab("/")
  tab.click("Play")
  tab.click("Remove Ben")
  wait(20s)
  expect current(tab) == "0:00–0:12 Spotlight: Ana, Chloe"
}

test "pins from a log that was pasted over stay until they're cleared" {
  tab = open_tab("/")
  tab.click("Pin")
  paste_log(tab, "0:00-0:30 Ida joins")
  expect current(tab) == "0:00–0:12 Spotlight: Ana, Ben, Chloe"
  expect tab.is_visible("Nobody is on screen.")
  tab.click("Clear all of this demo’s pins and splits")
  expect current(tab) == "0:00–0:30 Single face: Ida"
}

// Moves the second layout to begin at `from`, and goes to the gap that's left before it.
fn open_gap(lines: Str, from: Str) -> BrowserTab {
  tab = open_tab("/")
  paste_log(tab, with_line_breaks(lines))
  tab.click("Next layout")
  tab.type("From", from)
  tab.press("enter")
  tab.click("Previous layout")
  tab
}

test "a gap says that it has stand-ins, and has no warning if they fill its seats" {
  tab = open_gap("{talk_over_slides} / 0:00 Ben joins", "0:04")
  expect current(tab) == "0:00–0:04 Spotlight: Ana, Ben"
  expect tab.texts(css(".tile")) == ["Ana", "Ben"]
  expect tab.has_text(css(".why"), "stand-ins")
  expect tab.count(css(".inspector .alert")) == 0 and tab.count(css(".clip .has-gap")) == 0

  paste_log(tab, with_line_breaks(talk_over_slides).replace("0:04", "0:00"))
  expect tab.texts(css(".tile > span")) == ["Ana’s screen", "Ana"]
  expect tab.is_visible("Beside a pin") and not tab.has_text(css(".why"), "stand-ins")
}

test "a seat that someone moved up from is flagged, and stays empty if the gap is pinned" {
  tab = open_gap(talk_over_slides, "0:04")
  warning = "A small seat is left empty, because its person moved up to the large one."
  expect tab.has_text(css(".why"), "stand-ins")
  expect tab.texts(css(".inspector .alert")) == [warning] and tab.count(css(".clip .has-gap")) == 1

  tab.click("Pin")
  tab.reload()
  expect tab.texts(css(".inspector header > *")) == ["Spotlight", "Pinned", "4 s"]
  expect tab.texts(css(".inspector .alert")) == [warning] and tab.texts(css(".tile")) == ["Ana"]
  (stage, tile) = (tab.bounding_box(css(".stage")), tab.bounding_box(css(".tile")))
  expect (tile.width * 1920.0 / stage.width).round() == 1408.0

  tab.click("Demos")
  expect tab.texts(css("tbody .warning")) == ["1"]
}

fn why(tab: BrowserTab) -> Text { tab.texts(css(".why")).join("") }

test "a layout says that everyone is shown only if no guest is left out of any of it" {
  tab = open_saved(
    "0:00 Ana joins / 0:00 Ben joins / 0:08-0:30 Jo joins / 0:20-0:30 Ana speaks / 1:00 recording ends"
  )

  tab.click("Jo is a guest")
  expect why(tab) == "Nobody has the floor, so only the team is shown."
  tab.click("Next layout")
  expect why(tab) == "One person speaks briefly, so the team stays in view."
  tab.click("Next layout")
  expect why(tab) == "Nobody has the floor, so everyone is shown."
}

test "a layout of guests doesn't say that it shows the team, or a guest whom it misses" {
  tab = open_saved("0:00 Judy joins / 0:18 Jo joins / 0:20 Ana joins / 0:50 recording ends")
  for name in ["Judy", "Jo"] { tab.click("{name} is a guest") }

  expect why(tab) == "Nobody has the floor, and guests are shown while the team is away."
}

test "a long list of tiles doesn't cover the button that adds a guest" {
  crowd = List.filled_by(14, number => "0:00 Participant {number} joins")
  tab = open_saved("0:00 Judy joins / {crowd.join(" / ")}")
  tab.click("Judy is a guest")
  last = tab.bounding_box(css(".shown li:last-child"))
  expect tab.bounding_box("Add Judy").y >= last.y + last.height
}

const late_second = "0:00 Ana joins / 0:02 Ben joins / 0:04-0:31 Ana speaks / 3:20 recording ends"

test "a long talk by someone who's alone on screen isn't explained as brief, with others in view" {
  tab = open_saved(late_second)
  expect layouts(tab) == ["0:00–0:31 Single face: Ana", "0:31–3:20 Side by side: Ana, Ben"]
  scrub_to(tab, 10.0)
  expect why(tab) == "One person has the floor for a good while."
  scrub_to(tab, 60.0)
  expect why(tab) == "Nobody has the floor, so everyone is shown."
}

test "a piece of a layout is explained as all of it is, in the finished video" {
  tab = open_saved(late_second, [(10, 15)])
  scrub_to(tab, 25.0)
  tab.click("Split")
  expect why(tab) == "One person has the floor for a good while."
  expect why(open_saved(late_second, [(10, 20)])) == "One person speaks briefly."
}
