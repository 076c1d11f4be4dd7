import test_tabs { BrowserTab, css, open_tab, wait }
import ../rules/logs { ana_then_ben, talk_with_dropout }
import ./pages {
  clock, current, labels_in, layouts, open_saved, paste_log, point_at_second, scrub_to, seconds_of,
  trims,
}

with test_tabs

test "a trim is shaded across every lane, and divides its layout into pieces" {
  tab = open_saved(talk_with_dropout, [(28, 42), (85, 200), (300, 310)])
  expect trims(tab) == ["0:28–0:42", "1:25–3:20"]
  expect seconds_of(tab, ".trim:first-child") == (28, 42)
  expect seconds_of(tab, ".trim:last-child") == (85, 90)
  (shade, tracks) = (tab.bounding_box(css(".trim:first-child")), tab.bounding_box(css("#tracks")))
  expect shade.y == tracks.y and shade.height == tracks.height
  expect layouts(tab)[1..3]
    == ["0:10–0:28 Slides + face: Ana’s screen, Ana", "0:42–1:20 Slides + face: Ana’s screen, Ana"]

  expect tab.count(css(".cut")) == 2
}

test "the finished length is beside the clock and in the list, and an older demo has no trims" {
  trimmed = each(false, true)
  tab = open_saved(ana_then_ben, if trimmed { [(0, 20), (80, 90)] } else { [] })
  length = if trimmed { "1:00" } else { "1:30" }
  expect tab.texts(css(".clock, .finished")) == ["0:00.0 / 1:30.0", "Finished length {length}"]
  tab.click("Demos")
  expect tab.texts(css("tbody td"))[2] == length
}

test "the preview has no tiles in a trim, and shows the finished video outside one" {
  tab = open_saved(ana_then_ben, [(0, 20), (80, 90)])
  scrub_to(tab, 5.0)
  expect tab.texts(css(".stage")) == ["Trimmed"] and tab.count(css(".tile")) == 0
  for (second, tiles) in [(20.0, "Ana"), (49.0, "Ana"), (50.4, "Ana, Ben"), (51.0, "Ben")] {
    scrub_to(tab, second)
    expect tab.texts(css(".tile")).join(", ") == tiles
  }
}

test "playing skips the trims, stops where the video ends, and starts again where it begins" {
  tab = open_saved(ana_then_ben, [(0, 20), (24, 76), (80, 90)])
  tab.set_frame_rate(5)
  tab.click("Play")
  expect clock(tab) == "0:20.0"
  wait(5500ms)
  expect clock(tab).starts_with("1:17")
  wait(4s)
  expect clock(tab) == "1:20.0"
  tab.click("Play")
  expect clock(tab) == "0:20.0"
}

test "the buttons step over a trim, and Join and the fields don't cross one" {
  tab = open_saved(talk_with_dropout, [(28, 42)])
  scrub_to(tab, 20.0)
  tab.click("Pin")
  expect tab.is_disabled("To")
  tab.click("Next layout")
  tab.click("Pin")
  expect clock(tab) == "0:42.0" and tab.is_disabled("Join") and tab.is_disabled("From")
  tab.type("To", "0:35")
  tab.press("enter")
  expect tab.is_visible("Give a time between 0:42 and 1:30.")
  tab.click("Previous layout")
  expect current(tab) == "0:10–0:28 Slides + face: Ana’s screen, Ana"
}

test "the page says when nothing is left, and the trim keeps its times" {
  tab = open_saved(ana_then_ben, [(0, 20)])
  (text, warning) =
    (tab.value("Log"), "Nothing is left of this demo, because all of it is trimmed.")
  paste_log(tab, text.replace("1:30", "0:15"))
  expect tab.is_visible(warning) and tab.is_disabled("Play")
  expect tab.texts(css(".finished")) == ["Finished length 0:00"]
  paste_log(tab, text)
  expect not tab.is_visible(warning) and trims(tab) == ["0:00–0:20"]
}

test "a lane shows the kept part of a turn as ignored if it's an interjection" {
  tab = open_saved("{ana_then_ben} / 0:10-0:11 Ben speaks", [(0, 49), (60, 70)])
  expect labels_in(tab, ".lane[aria-label=Ana]")
    == ["In the call 0:00–1:30", "Speaking 0:20–0:49", "Ignored 0:49–0:50"]
  expect labels_in(tab, ".lane[aria-label=Ben]")
    == ["In the call 0:00–1:30", "Ignored 0:10–0:11", "Speaking 0:50–1:20"]
  expect tab.is_visible("1 interjection ignored")
}

fn drag(tab: BrowserTab, from: F64, to: F64) {
  point_at_second(tab, from)
  tab.pointer_down()
  point_at_second(tab, to)
}

test "a dragged end snaps to the log, pins nothing, and is one step to undo" {
  tab = open_saved(ana_then_ben, [(10, 15), (30, 40)])
  drag(tab, 40.0, 49.8)
  expect trims(tab)[1] == "0:30–0:50" and tab.is_visible("Finished length 1:05")
  tab.pointer_up()
  drag(tab, 30.0, 12.0)
  tab.pointer_up()
  expect trims(tab) == ["0:10–0:50"] and tab.count(css(".clip.pinned")) == 0
  tab.click("Undo")
  expect trims(tab) == ["0:10–0:15", "0:30–0:50"]
}

test "a drag that would empty a trim or the video is refused with a reason" {
  tab = open_saved(ana_then_ben, [(0, 10), (60, 70)])
  (from, to, reason) =
    each((70.0, 55.0, "That trim would be empty."), (10.0, 90.0, "That trim would leave no video."))
  drag(tab, from, to)
  tab.pointer_up()
  expect tab.is_visible(reason) and trims(tab) == ["0:00–0:10", "1:00–1:10"]
}

test "a click on an end, even one that's beyond the demo's, changes nothing, and nor does Escape" {
  tab = open_saved(ana_then_ben, [(70, 200)])
  drag(tab, 90.0, 90.0)
  tab.pointer_up()
  drag(tab, 70.0, 60.0)
  tab.press("escape")
  tab.pointer_up()
  expect trims(tab) == ["1:10–3:20"] and tab.is_disabled("Undo")
}

test "a cut can't be dragged into a trim" {
  tab = open_saved(ana_then_ben, [(60, 70)])
  drag(tab, 50.0, 65.0)
  tab.pointer_up()
  expect tab.attribute(css(".clip.pinned"), "aria-label") == "0:20–0:59.5 Single face: Ana"
}

test "a drag is dropped if another tab restores its trim meanwhile" {
  tab = open_saved(ana_then_ben, [(0, 10)])
  other = open_tab("/")
  drag(tab, 10.0, 30.0)
  other.click("Restore")
  tab.pointer_up()
  expect trims(tab) == [] and trims(other) == []
}
