import ./calls { trio }
import ./demos { clips_of }
import ./library { Demo }
import ./output
import ./timecode
import ./trims { seconds, trims_of }

pub fn guests_of(names: [Text]) -> Guests {
  var all = Guests()
  for name in names { all.set(name, true) }

  all
}

test "a mark goes by the name, whatever its capitals, and does nothing for one that's missing" {
  expect guests_of(["CY", "Di", "ana"]).mark(trio([])).guests == ["Ana", "Cy"]
  expect guests_of(["ÉLISE"]).mark(trio(["0:10 élise joins"])).guests == ["élise"]
}

test "unmarking someone takes their mark under any spelling, and leaves the others" {
  var all = guests_of(["Judy", "Di", "JUDY"])
  all.set("judy", false)
  expect all == guests_of(["Di"])
}

// A slash separates the lines of a log.
pub const log_b = "0:00 Judy joins / 0:00 Ana joins / 0:00 Ben joins / 0:20-0:50 Ana speaks / 0:50-1:00 Judy speaks / 1:00-1:10 Ben speaks / 1:30 recording ends"

fn demo_of(lines: Str, guests: [Text] = []) -> Demo {
  Demo { id: 1, title: "", log: lines.replace(" / ", "\n"), guests: guests_of(guests) }
}

fn outline(demo: Demo) -> List<Text> {
  clips_of(demo).map(it => "{timecode.show_span(it.span)} {it.layout.name()}: {it.layout.cast()}")
}

fn exported(demo: Demo) -> Text { output.write([demo], :json) }

test "a guest is shown only while she has the floor" {
  expect outline(demo_of(log_b)) == [
    "0:00–0:20 Grid: Judy, Ana, Ben",
    "0:20–0:50 Single face: Ana",
    "0:50–1:00 Spotlight: Judy, Ana, Ben",
    "1:00–1:10 Spotlight: Ben, Ana, Judy",
    "1:10–1:30 Grid: Judy, Ana, Ben",
  ]

  expect outline(demo_of(log_b, ["Judy"])) == [
    "0:00–0:20 Side by side: Ana, Ben",
    "0:20–0:50 Single face: Ana",
    "0:50–1:00 Spotlight: Judy, Ana, Ben",
    "1:00–1:10 Spotlight: Ben, Ana",
    "1:10–1:30 Side by side: Ana, Ben",
  ]
}

test "a guest who comes, interjects and goes makes no difference" {
  team = "0:00 Ana joins / 0:00 Ben joins / 0:20-0:50 Ana speaks / 0:50-1:20 Ben speaks / 1:30 recording ends"
  all = team.replace("0:20-", "0:08-1:25 Jo joins / 0:12-0:13 Jo speaks / 0:20-")
  expect outline(demo_of(all))[1] == "0:08–0:20 Grid: Ana, Ben, Jo"
  expect exported(demo_of(all, ["Jo"])) == exported(demo_of(team))
  expect outline(demo_of(all, ["Jo"])) == [
    "0:00–0:20 Side by side: Ana, Ben",
    "0:20–0:50 Single face: Ana",
    "0:50–1:20 Single face: Ben",
    "1:20–1:30 Side by side: Ana, Ben",
  ]
}

test "a guest's screen is shown, but doesn't bring her face on" {
  lines = "0:00 Judy joins / 0:00 Ana joins / 0:00 Ben joins / 0:00-0:20 Judy shares / 0:10-0:20 Ben speaks / 0:20-0:50 Judy speaks / 1:00 recording ends"
  expect outline(demo_of(lines, ["Judy"])) == [
    "0:00–0:10 Slides only: Judy’s screen",
    "0:10–0:20 Slides + grid: Judy’s screen, Ben, Ana",
    "0:20–0:50 Single face: Judy",
    "0:50–1:00 Side by side: Ana, Ben",
  ]
}

test "a guest whose speech is trimmed to an interjection isn't exported" {
  written = exported(Demo { ..demo_of(log_b, ["Judy"]), trims: trims_of([seconds(51, 60)]) })
  expect not written.contains("Judy") and written.contains(`"length_ms": 81000`)
  expect exported(demo_of(log_b, ["Judy"])).contains("Judy")
}

test "a guest doesn't get a seat because all of the team are about to leave" {
  lines = "0:00 Judy joins / 0:00-0:03 Ana joins / 0:00-0:04 Ben joins / 0:10 Ana joins / 0:30 recording ends"
  expect outline(demo_of(lines, ["Judy"]))[0] == "0:00–0:03 Side by side: Ana, Ben"
}

test "guests are shown while none of the team is there, and for the minimum time" {
  lines = "0:00 Judy joins / 0:00 Bot joins / 0:02-0:30 Ana joins / 1:00 recording ends"
  expect outline(demo_of(lines, ["Judy", "Bot"])) == [
    "0:00–0:06 Side by side: Judy, Bot",
    "0:06–0:30 Single face: Ana",
    "0:30–1:00 Side by side: Judy, Bot",
  ]
}
