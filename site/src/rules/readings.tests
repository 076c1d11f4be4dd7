// What the lines of a log mean for the layouts, from its text to the finished track.
import ./call { screen }
import ./calls { read_by_default }
import ./demos { ben_stops_at, clips_of, demo_of, duo, outline }
import ./library { Demo }
import ./logs { dropout }
import ./timecode

test "a talk over slides carries on after a dropout" {
  expect outline(duo("0:10-1:20 Ana speaks / 0:10-1:20 Ana shares / {dropout}")) == [
    "0:00–0:10 Side by side: Ana, Ben",
    "0:10–0:30 Slides + face: Ana’s screen, Ana",
    "0:30–0:40 Single face: Ben",
    "0:40–1:20 Slides + face: Ana’s screen, Ana",
    "1:20–1:30 Side by side: Ana, Ben",
  ]
}

fn slides(demo: Demo) -> List<Text> { outline(demo).filter(it => it.contains("screen")) }

test "a share with a range resumes until it's stopped, and one with none doesn't resume" {
  rest = "{dropout} / 1:00 Ana stops sharing"
  expect slides(duo("0:10-1:20 Ana shares / {rest}"))
    == ["0:10–0:30 Slides only: Ana’s screen", "0:40–1:00 Slides only: Ana’s screen"]
  expect slides(duo("0:10 Ana shares / {rest}")) == ["0:10–0:30 Slides only: Ana’s screen"]
}

test "a share that resumes doesn't take the frame from a newer one" {
  expect slides(duo("0:10-1:20 Ana shares / 0:20-1:00 Ben shares / {dropout}")) == [
    "0:10–0:20 Slides only: Ana’s screen",
    "0:20–1:00 Slides only: Ben’s screen",
    "1:00–1:20 Slides only: Ana’s screen",
  ]
}

const uninterrupted: List<Text> = ["0:00–1:00 Single face: Ana", "1:00–1:30 Single face: Ben"]

test "a yeah with a stop of its own doesn't take the speaker off" {
  expect outline(ben_stops_at(each("0:20", "0:21", "0:21.999"))) == uninterrupted
}

test "speech that reaches the limit ends the speaker's, until the limit is raised" {
  var demo = ben_stops_at("0:22")
  expect outline(demo) == [
    "0:00–0:20 Single face: Ana",
    "0:20–0:26 Spotlight: Ben, Ana",
    "0:26–1:00 Side by side: Ben, Ana",
    "1:00–1:30 Single face: Ben",
  ]

  demo.pace.interjection = 3000
  expect outline(demo) == uninterrupted
}

test "someone who reconnects stays in the call, whichever of the two lines is first" {
  lines = each("0:30 Ana joins / 0:30 Ana leaves", "0:30 Ana leaves / 0:30 Ana joins")
  expect outline(duo(lines)) == ["0:00–1:30 Side by side: Ana, Ben"]
}

test "slides carry on when their share is started again just before it's stopped" {
  again = "0:20 Ana starts sharing / 0:20 Ana stops sharing"
  expect slides(duo("0:00 Ana starts sharing / {again} / 0:50 Ana stops sharing"))
    == ["0:00–0:50 Slides only: Ana’s screen"]
}

test "slides carry on when a new connection joins and shares before the old one stops and leaves" {
  old_one =
    each("0:20 Ana stops sharing / 0:20 Ana leaves", "0:20 Ana leaves / 0:20 Ana stops sharing")
  expect slides(duo("0:00 Ana shares / 0:20 Ana joins / 0:20 Ana shares / {old_one}"))
    == ["0:00–1:30 Slides only: Ana’s screen"]
}

test "a share that starts and stops after the old connection has left is over" {
  reconnection = each("0:20 Ana joins / 0:20 Ana leaves", "0:20 Ana leaves / 0:20 Ana joins")
  expect slides(duo("0:00 Ana shares / {reconnection} / 0:20 Ana shares / 0:20 Ana stops sharing"))
    == ["0:00–0:20 Slides only: Ana’s screen"]
}

// The problems in a log of Ana's share, and the times at which her screen is shown.
fn share_between(start: Str, stop: Str) -> (List<Text>, List<Text>) {
  demo = demo_of("0:00 Ana joins / 0:10 {start} / 0:40 {stop} / 2:00 recording ends")
  shown = clips_of(demo).filter(it => it.layout.shows(screen("Ana")))
  (
    read_by_default(demo.log).problems.map(it => "{it.line}: {it.message}"),
    shown.map(it => timecode.show_span(it.span)),
  )
}

test "a line that stops a share takes the screen off, whatever remark it has" {
  stop = each(
    "Ana sharing stops (wifi died)",
    "Ana sharing ends for questions",
    "Ana sharing stopped!",
    "Ana share stop",
    "Ana finished sharing",
    "Ana stopped her screen share",
  )

  (problems, shown) = share_between(each("Ana shares", "Ana started her screen share"), stop)
  expect problems == [] and shown == ["0:10–0:40"]
}

test "a line that may or may not stop a share is marked, and doesn't count" {
  (problems, shown) = share_between("Ana shares", "Ana share stop - thanks")
  expect shown == ["0:10–2:00"]
  expect problems == [
    "3: With more words after it, “stop” or “end” is unclear. Write “Ana sharing stops” to end something, or use a colon for a remark, as in “Ana speaking: Stop me”.",
  ]
}

test "someone who has finished speaking gives up the frame" {
  demo = demo_of(
    "0:00 Ana joins / 0:00 Ben joins / 0:00 Ana speaks / 0:30 Ana finished speaking / 1:00 recording ends"
  )

  expect outline(demo) == ["0:00–0:30 Single face: Ana", "0:30–1:00 Side by side: Ana, Ben"]
  expect read_by_default(demo.log).problems == []
}

test "a share that began before the recording is shown until it's finished, by the clock" {
  demo = demo_of(
    "2:00 PM recording starts / 1:59 PM Ana joins / 1:59:30 PM Ana shares / 2:00:30 PM Ana finished sharing / 2:01 PM recording ends"
  )

  expect outline(demo) == ["0:00–0:30 Slides only: Ana’s screen", "0:30–1:00 Single face: Ana"]
  expect read_by_default(demo.log).problems == []
}
