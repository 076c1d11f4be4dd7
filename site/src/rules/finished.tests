import ./calls { Event, generated, read_by_default, seconds }
import ./demos { demo_of, described, pin, pins_of, trims_of }
import ./logs { ana_then_ben, talk_with_dropout, three_join }
import ./pins { Pin }
import ./timecode

fn video(lines: Str, trimmed: [Span], pinned: [Pin] = []) -> Video {
  var demo = demo_of(lines)
  demo.trims = trims_of(trimmed)
  for one in pinned { demo.overrides.pin(one) }

  demos.video_of(demo)
}

test "the minimum time counts only kept time, so nobody is flashed up after a trim" {
  made = video(ana_then_ben, [seconds(0, 47)])
  expect described(made.clips) == [
    "0:00–0:06 Side by side: Ana, Ben",
    "0:06–0:33 Single face: Ben",
    "0:33–0:43 Side by side: Ana, Ben",
  ]

  expect made.recorded_clips().map(it => it.span.from) == [47_000, 53_000, 80_000]
}

test "the kept part of some speech may be an interjection" {
  expect described(video(ana_then_ben, [seconds(0, 49)]).clips) == [
    "0:00–0:06 Spotlight: Ben, Ana",
    "0:06–0:31 Single face: Ben",
    "0:31–0:41 Side by side: Ben, Ana",
  ]
}

test "a trim that puts a guest's words just before the slides makes them last words" {
  lines = "{three_join} / 0:00-1:00 Ana speaks / 1:00-1:03 Judy speaks / 1:03-1:30 Ana speaks / 1:30-2:00 Ana shares / 1:30-2:00 Ana speaks / 2:00 recording ends"
  var demo = demo_of(lines, ["Judy"])
  expect described(demos.video_of(demo).clips)[1] == "1:00–1:06 Side by side: Judy, Ana"
  demo.trims = trims_of([seconds(63, 90)])
  expect described(demos.video_of(demo).clips) == [
    "0:00–0:57 Single face: Ana",
    "0:57–1:03 Side by side: Judy, Ana",
    "1:03–1:33 Slides + face: Ana’s screen, Ana",
  ]
}

test "a layout runs across a seam, and is two pieces in the recording's time" {
  made = video(talk_with_dropout, [seconds(28, 42)])
  expect described(made.clips)[1] == "0:10–1:06 Slides + face: Ana’s screen, Ana"
  expect made.recorded_clips()[1..3].map(it => it.span) == [seconds(10, 28), seconds(42, 80)]
}

test "a dropout that's trimmed changes nothing, even just before a listener leaves" {
  steady = "0:00 Ana joins / 0:00 Ben joins / 0:00 Cy joins / 0:10-1:20 Ana shares / 0:10-1:20 Ben speaks / 0:45 Cy leaves / 1:30 recording ends"
  trimmed = [seconds(each(0, 28), 42)]
  expect video("{steady} / 0:30 Ana leaves / 0:40 Ana joins", trimmed) == video(steady, trimmed)
}

test "a reconnection in a trim still ends a share that has no range" {
  lines = "0:00 Ana joins / 0:00 Ana shares / 0:30 Ana joins / 0:30 Ana leaves / 1:00 Ana leaves"
  expect described(video(lines, [seconds(28, 42)]).clips)
    == ["0:00–0:28 Slides only: Ana’s screen", "0:28–0:46 Single face: Ana"]
}

test "a pin keeps its kept parts, and only they can have an empty seat" {
  lines = "{ana_then_ben} / 0:40 Ben leaves / 0:50 Ben joins"
  until = each(49, 50)
  made = video(lines, [seconds(40, until)], [pin(30, 60, ["Ben", "Ana"])])
  [pinned] = made.clips.filter(it => it.origin is :pinned) else panic("there's one pin")
  expect pinned.span == seconds(30, 100 - until) and pinned.layout.cast() == "Ben, Ana"
  expect pinned.has_empty_seat(made.call) == (until == 49)
}

test "a pin past the end of the log still sets the demo's length while it's trimmed" {
  expect described(video("0:00-0:15 Ana joins", [seconds(25, 45)], [pin(30, 40, ["Ana"])]).clips)
    == ["0:00–0:15 Single face: Ana", "0:15–0:25 Empty frame: "]
}

test "with no trims, the call and the track are as they were recorded" (
  events: List<Event>,
  pace: Pace,
  from: u8,
) {
  call = generated(events)
  pins = pins_of([pin(from / 2, from / 2 + 9, ["cy", "ana"])])
  made = video_of(call, pace, pins, Trims())
  expect made.call == call and made.clips == track.build(call, pace, pins)
  expect made.recorded_clips() == made.clips
}

// A line of a log, with its times in half seconds.
data Line { who: calls.Who, is_share: Bool, at: u8, length: u8 }

// Writes the log that the call would have had if the half seconds in `gone` had never happened.
// Each person joins once, and the recording is 150 seconds long.
fn rewritten(lines: [Line], gone: [Int]) -> Text {
  stays: List<(Int, Int, Text)> = [
    (0, 300, "ana joins"), (0, 200, "ben joins"), (40, 300, "cy joins"), (90, 120, "di joins"),
  ]
  doings: List<(Int, Int, Text)> = lines.map(it => {
    verb = if it.is_share { "shares" } else { "speaks" }
    (Int(it.at), Int(it.at) + it.length % 40 + 1, "{it.who.name} {verb}")
  })

  var text = ""
  for (from, to, what) in (stays + doings).sorted_by(it => it.0) {
    (start, end) = (from - gone.count(it => it < from), to - gone.count(it => it < to))
    if start < end {
      text.add("{timecode.show(start * 500)}-{timecode.show(end * 500)} {what}\n")
    }
  }

  text
}

test "a trimmed track is that of a log in which the trimmed time never happened" (
  lines: List<Line>,
  cuts: List<(u8, u8)>,
  pace: Pace,
) {
  spans =
    cuts.map(((at, length)) => Span { from: Int(at) * 500, to: (Int(at) + length % 40 + 1) * 500 })
  gone = List.filled_by(300, it => it).filter(at => spans.any(it => it.has(at * 500)))
  made = video_of(read_by_default(rewritten(lines, [])).call, pace, Pins(), trims_of(spans))
  expect made.clips == track.build(read_by_default(rewritten(lines, gone)).call, pace, Pins())
}
