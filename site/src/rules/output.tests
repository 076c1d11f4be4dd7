import ./calls { Event, seconds }
import ./demos { Edit, apply, clips_of, demo_of, duo, trims_of }
import ./logs { ana_then_ben, dropout, talk_over_slides, talk_with_dropout }
import ./overrides { Overrides }
import ./pace
import ./pins { Pin }
import ./span { Span }

// Ida has the frame, makes room for Jo at 0:10, and leaves along with Jo at 0:20.
const duet = "0:00-0:20 Ida joins\n0:10-0:20 Jo joins"

test "the CSV has each tile's spans, in order" {
  expect write([Demo { id: 7, title: "", log: duet }], :csv).replace("\"", "").lines()[1..] == [
    "Demo 7,Ida,face,0,10000,hold,0,0,0,1920,1080,100,0,0,1920,1080,100",
    "Demo 7,Ida,face,10000,10800,smoothstep,1,0,0,1920,1080,100,23,279,928,522,100",
    "Demo 7,Ida,face,10800,20000,hold,0,23,279,928,522,100,23,279,928,522,100",
    "Demo 7,Jo,face,10000,10800,smoothstep,0,969,279,928,522,0,969,279,928,522,100",
    "Demo 7,Jo,face,10800,20000,hold,1,969,279,928,522,100,969,279,928,522,100",
  ]
}

test "the JSON names each of its figures" {
  written = write(
    [Demo { id: 1, title: "Solo", log: "0:01-0:09 Ida joins", pace: pace.Pace { glide: 0 } }],
    :json,
  )
  whole = `{"x":0,"y":0,"width":1920,"height":1080,"opacity":100}`
  expect written.words().list().join("")
    == `{"frame_width":1920,"frame_height":1080,"demos":[{"title":"Solo","length_ms":9000,`
      + `"kept":[{"from_ms":0,"to_ms":9000,"source_ms":0}],`
      + `"tiles":[{"person":"Ida","kind":"face","spans":[{"from_ms":1000,"to_ms":9000,`
      + `"easing":"hold","layer":0,"start":`
      + whole
      + `,"end":`
      + whole
      + `}]}]}]}`
}

test "the export glides for as long as the demo's own setting" {
  demo = Demo { id: 1, title: "", log: duet, pace: Pace { glide: 300 } }
  expect tracks_of(demo).tiles[1].spans.map(it => it.to_ms) == [10_300, 20_000]
}

test "a title can't run as a formula in a spreadsheet" {
  expect write([Demo { id: 1, title: "=1+1", log: duet }], :csv).contains("'=1+1")
}

expect file_name(" Café / Team 7! ", :csv) == "café-team-7-layouts.csv"
expect file_name("../..", :json) == "layouts.json"

test "no exported tile is shown while absent, or is held over another" (
  events: List<Event>,
  chosen: pace.Pace,
) {
  var overrides = Overrides()
  overrides.pin(demos.pin(2, 30, ["di", "ben", "cy"]))
  tiles =
    tracks_of(Demo { id: 1, title: "", log: calls.log_of(events), pace: chosen, overrides }).tiles
  call = calls.generated(events)
  for at in tiles.flat_map(tile => tile.spans.flat_map(it => [it.from_ms, it.to_ms - 1])) {
    var held = List<seats.Rect>()
    for tile in tiles {
      span = tile.spans.first_where(it => it.from_ms <= at < it.to_ms) else continue
      expect call.feeds_at(at)
        .any(it => it.source.person == tile.person and it.source.kind == tile.kind)
      if span.easing is not :hold { continue }
      Placement { x, y, width, height, .. } = span.start
      rect = seats.Rect { x, y, width, height }
      expect held.all(other => seats.are_apart(rect, other))
      held.push(rect)
    }
  }
}

test "the last millisecond of a glide isn't called a hold, though nothing moves in it" {
  text = "0:00-0:50 Ida joins\n0:00-0:30 Jo joins\n0:30.799-0:50 Jo joins"
  spans = tracks_of(Demo { id: 1, title: "", log: text }).tiles.flat_map(tile => tile.spans)
  expect spans.filter(it => it.from_ms == 30_799).map(it => it.easing) == [:smoothstep, :smoothstep]
}

fn with_first_cut_at(take demo: Demo, at: Time) -> Demo {
  clips = clips_of(demo)
  demo.overrides.move_cut(clips[0], clips[1], at)
  demo
}

fn with_slides_pinned(take demo: Demo) -> Demo {
  for clip in clips_of(demo).filter(it => it.layout.shape() == :slides) {
    demo.overrides.pin(Pin { span: clip.span, layout: clip.layout })
  }

  demo
}

// Each exported span that begins before `until`, in order of time.
fn exported(demo: Demo, until: Int = Int.max_value()) -> List<Text> {
  rows = tracks_of(demo).tiles.flat_map(tile => {
    name = Source { person: tile.person, kind: tile.kind }.label()
    tile.spans.filter(it => it.from_ms < until).map(it => {
      way = if it.easing is :hold { it.start.show() } else { "{it.start.show()} → {it.end.show()}" }
      (it.from_ms, it.layer, "{it.from_ms}-{it.to_ms} {name}: {way}")
    })
  })

  rows.sorted().map(row => row.2)
}

fn Placement.show(self) -> Text { "{@width}x{@height} at {@x},{@y} {@opacity}%" }

test "a face stands in for slides that haven't started" {
  var demo = demo_of(
    "0:00 Ana joins / 0:00 Ben joins / 0:00-0:04 Ana speaks / 0:04-1:00 Ana shares / 0:30-1:00 Ana speaks / 1:20 recording ends"
  )

  demo.pace.glide = each(0, 800)
  expect exported(with_first_cut_at(demo, 4000), until: 30_000)
    == ["0-4000 Ana: 1920x1080 at 0,0 100%", "4000-30000 Ana’s screen: 1920x1080 at 0,0 100%"]
}

test "the speaker moves up to a large seat with no picture, and a listener takes hers" {
  demo = with_first_cut_at(demo_of("{talk_over_slides} / 0:00 Ben joins"), 4000)
  expect exported(demo, until: 60_000) == [
    "0-3200 Ana: 1408x792 at 23,144 100%",
    "0-3200 Ben: 448x252 at 1449,414 100%",
    "3200-4000 Ben: 448x252 at 1449,414 100% → 448x252 at 1449,414 0%",
    "3200-4000 Ana: 1408x792 at 23,144 100% → 448x252 at 1449,414 100%",
    "4000-60000 Ana’s screen: 1408x792 at 23,144 100%",
    "4000-60000 Ana: 448x252 at 1449,414 100%",
  ]
}

test "with nobody to take it, the seat of someone who moves up is empty" {
  expect exported(with_first_cut_at(demo_of(talk_over_slides), 4000), until: 3200)
    == ["0-3200 Ana: 1408x792 at 23,144 100%"]
}

test "raising the minimum time doesn't black out what's between two pins" {
  var demo = with_slides_pinned(
    demo_of(
      "0:00 Ana joins / 0:00 Ben joins / 0:00-0:30 Ana shares / 0:30-0:38 Ben speaks / 0:38-1:10 Ben shares"
    )
  )

  demo.pace = pace.Pace { minimum: 10_000, glide: each(0, 800) }
  expect exported(demo) == [
    "0-30000 Ana’s screen: 1920x1080 at 0,0 100%",
    "30000-38000 Ben: 1920x1080 at 0,0 100%",
    "38000-70000 Ben’s screen: 1920x1080 at 0,0 100%",
  ]
}

const solo = "0:00 Ana joins / 0:04-0:31 Ana speaks / 0:40-2:10 Ana shares / 3:00 Ana leaves"

test "slides fade in over a face, but give way by a plain cut when their share ends" {
  expect exported(demo_of(solo)) == [
    "0-40000 Ana: 1920x1080 at 0,0 100%",
    "40000-40800 Ana: 1920x1080 at 0,0 100% → 1920x1080 at 0,0 0%",
    "40000-40800 Ana’s screen: 1920x1080 at 0,0 0% → 1920x1080 at 0,0 100%",
    "40800-130000 Ana’s screen: 1920x1080 at 0,0 100%",
    "130000-180000 Ana: 1920x1080 at 0,0 100%",
  ]
}

test "a face doesn't fade out before pinned slides that haven't started" {
  expect exported(with_slides_pinned(demo_of(solo))) == [
    "0-40000 Ana: 1920x1080 at 0,0 100%",
    "40000-130000 Ana’s screen: 1920x1080 at 0,0 100%",
    "130000-180000 Ana: 1920x1080 at 0,0 100%",
  ]
}

// The opacity of the clearest tile, worked out from the export as README.md says to.
fn brightness(spans: [TileSpan], at: Int) -> F64 {
  var brightest = 0.0
  for span in spans.filter(it => it.from_ms <= at < it.to_ms) {
    t = F64(at - span.from_ms) / F64(span.to_ms - span.from_ms)
    change = F64(span.end.opacity - span.start.opacity) * (3.0 * t * t - 2.0 * t * t * t)
    brightest = max(brightest, F64(span.start.opacity) + change)
  }

  brightest
}

test "while anyone is there, a tile is at least half opaque, outside the pins and in any glide" (
  events: List<Event>,
  changes: List<Edit>,
  chosen: pace.Pace,
) {
  set_time_limit(120s)
  var demo = Demo { id: 1, title: "", log: calls.log_of(events) }
  for change in changes { apply(edit demo, change) }

  demo.pace = chosen
  (call, pinned) = (calls.generated(events), demo.overrides.pins.list.map(pin => pin.span))
  spans = tracks_of(demo).tiles.flat_map(tile => tile.spans)
  within: List<Time> =
    spans.flat_map(it => [it.from_ms, (it.from_ms + it.to_ms) / 2, it.to_ms - 1, it.to_ms])
  for at in Set.of(within + call.comings_and_goings() + pinned.map(span => span.to)) {
    is_free = not call.feeds_at(at).is_empty() and not pinned.any(span => span.has(at))
    is_gliding = spans.any(it => it.easing is :smoothstep and it.from_ms <= at < it.to_ms)
    if is_free or is_gliding { expect brightness(spans, at) >= 50.0 }
  }
}

// Replays the log's lines up to that moment, without the reader. The first two are in any such log.
fn is_logged_as_there(events: List<Event>, person: Str, kind: Str, at: Int) -> Bool {
  opening: List<(Int, Int, Text, calls.Doing)> = [
    (1000, span.max_time, "ana", :joins),
    (3000, span.max_time, "ben", :joins),
  ]
  lines = opening + events.map(
    it => (Int(it.at) * 500, (Int(it.at) + it.length + 1) * 500, Text(it.who.name), it.doing)
  )
  var to_come = lines.filter(line => line.0 <= at and line.2 == person).sorted_by(line => line.0)
  var stays_until = 0, shares_until = 0
  while not to_come.is_empty() {
    (from, to, _, doing) = to_come.remove(0)

    // In a reconnection, the leave comes first.
    leave = to_come.find_where(line => line.0 == from and line.3 is :leaves)
    if doing is :joins and from < stays_until and leave is some(index) {
      _ = to_come.remove(index)
      stays_until = 0
    }

    if doing is :joins { stays_until = max(stays_until, to) }
    if doing is :shares { shares_until = max(shares_until, to) }
    if doing is :leaves { stays_until = 0 }
  }

  at < stays_until and (kind == "face" or at < shares_until)
}

fn edited(events: [Event], changes: [Edit], chosen: Pace) -> Demo {
  var demo = Demo { id: 1, title: "", log: calls.log_of(events), pace: chosen }
  for change in changes { apply(edit demo, change) }

  demo
}

test "the written CSV shows nobody whom a replay of the log has away" (
  events: List<Event>,
  changes: List<Edit>,
  chosen: Pace,
) {
  for row in csv.rows(write([edited(events, changes, chosen)], :csv), ',')[1..] {
    [from, to] = row[3..5].filter_map(cell => cell.to_int()) else panic("both are numbers")
    for at in from..to by 500 { expect is_logged_as_there(events, row[1], row[2], at) }

    expect is_logged_as_there(events, row[1], row[2], to - 1)
  }
}

test "the written CSV and JSON say the same of several demos, column by column" (
  events: List<Event>,
  changes: List<Edit>,
  chosen: Pace,
) {
  both = [edited(events, changes, chosen), Demo { id: 2, title: "Two, \"too\"", log: solo }]
  var reader = csv.named_reader(write(both, :csv), ',')
  for demo in json.decode<Document>(write(both, :json)).demos {
    for tile in demo.tiles {
      for it in tile.spans {
        expect reader.next()
        expect cells(reader, "demo person kind from_ms to_ms easing layer")
          == "{demo.title} {tile.person} {tile.kind.name} {it.from_ms} {it.to_ms} {it.easing.name} {it.layer}"
        expect cells(reader, "x y width height opacity") == it.start.figures()
        expect cells(reader, "end_x end_y end_width end_height end_opacity") == it.end.figures()
      }
    }
  }

  expect not reader.next()
}

fn cells(reader: csv.Reader, columns: Str) -> Text {
  columns.words().list().map(name => Text(reader.get(name) else "missing")).join(" ")
}

fn Placement.figures(self) -> Text { "{@x} {@y} {@width} {@height} {@opacity}" }

test "a pin still shows someone whose name has been given its capital letter" {
  var demo = demo_of("0:00 ana joins / 0:00-1:00 ana speaks")
  apply(edit demo, :pin_as_it_is(0))
  demo.log = demo.log.replace("ana joins", "Ana joins")
  expect exported(demo) == ["0-60000 Ana: 1920x1080 at 0,0 100%"]
}

test "the export is the same however each line of an edited demo comes to be capitalized" (
  events: List<Event>,
  changes: List<Edit>,
  chosen: Pace,
  in_capitals: List<Bool>,
) {
  demo = edited(events, changes, chosen)
  var lines = List<Text>()
  for index, line in demo.log.lines() {
    lines.push(if in_capitals.get(index) == true { line.upper_ascii() } else { line })
  }

  expect write([Demo { ..demo, log: lines.join("\n") }], :csv).lower_ascii()
    == write([demo], :csv).lower_ascii()
}

test "two demos with one title can be told apart in the CSV" {
  both = [
    Demo { id: 1, title: "log", log: "0:00-0:10 Ida joins" },
    Demo { id: 2, title: "log", log: "0:00-0:10 Jo joins" },
  ]

  expect csv.rows(write(both, :csv), ',')[1..].map(row => row[..2].join(": "))
    == ["log: Ida", "log (2): Jo"]
}

expect told_apart(["a", "a", "a (2)", "b", "a"]) == ["a", "a (3)", "a (2)", "b", "a (4)"]

test "the export has someone's face and slides on both sides of a dropout, and neither during it" {
  tiles = tracks_of(duo("0:10-1:20 Ana speaks / 0:10-1:20 Ana shares / {dropout}")).tiles
  for at in 10_000..80_000 by 500 {
    shown = tiles.count(tile => {
      tile.person == "Ana" and tile.spans.any(it => it.from_ms < at + 500 and at < it.to_ms)
    })

    expect shown == if 30_000 <= at < 40_000 { 0 } else { 2 }
  }
}

fn trimmed(lines: Str, spans: [Span]) -> Demo { Demo { ..demo_of(lines), trims: trims_of(spans) } }

fn kept_of(demo: Demo) -> List<Text> {
  tracks_of(demo).kept.map(it => "{it.from_ms},{it.to_ms},{it.source_ms}")
}

fn spans_of(demo: Demo, label: Str) -> List<Text> {
  tracks_of(demo).tiles
    .filter(tile => Source { person: tile.person, kind: tile.kind }.label() == label)
    .flat_map(tile => tile.spans.map(it => "{it.from_ms}-{it.to_ms} {it.easing.name}"))
}

test "the export is in the finished video's time" {
  expect kept_of(demo_of(ana_then_ben)) == ["0,90000,0"]
  demo = trimmed(ana_then_ben, [seconds(0, 20), seconds(80, 90)])
  expect tracks_of(demo).length_ms == 60_000 and kept_of(demo) == ["0,60000,20000"]
  expect spans_of(demo, "Ana") == ["0-30000 hold", "30000-30800 smoothstep"]
  expect spans_of(demo, "Ben") == ["30000-30800 smoothstep", "30800-60000 hold"]
}

test "a glide runs across a seam" {
  demo = trimmed(ana_then_ben, [Span { from: 50_300, to: 55_000 }])
  expect spans_of(demo, "Ben")[2] == "50000-50800 smoothstep"
}

test "slides hold across a dropout that's trimmed" {
  expect spans_of(trimmed(talk_with_dropout, [seconds(28, 42)]), "Ana’s screen")
    == ["10000-10800 smoothstep", "10800-66000 hold"]
}

test "someone who's still away after a trim has left at its seam" {
  demo = trimmed(talk_with_dropout, [seconds(28, 37)])
  expect exported(demo).has("28000-34000 Ben: 1920x1080 at 0,0 100%")
  for tile in tracks_of(demo).tiles.filter(it => it.person == "Ana") {
    expect not tile.spans.any(it => it.from_ms < 34_000 and 28_000 < it.to_ms)
  }
}

test "a leave in a trim happens at its seam, and a visit in one never happens" {
  demo = trimmed("{ana_then_ben} / 1:00 Ben leaves / 0:57-1:05 Cy joins", [seconds(55, 70)])
  rows = exported(demo)
  expect rows[rows.size - 4..] == [
    "50800-55000 Ben: 1408x792 at 23,144 100%",
    "50800-55000 Ana: 448x252 at 1449,414 100%",
    "55000-55800 Ana: 448x252 at 1449,414 100% → 1920x1080 at 0,0 100%",
    "55800-75000 Ana: 1920x1080 at 0,0 100%",
  ]

  expect spans_of(demo, "Ben").has("50000-50800 smoothstep")
  expect tracks_of(demo).tiles.map(it => it.person) == ["Ana", "Ben"]
}

test "a pin holds its seats across a seam" {
  var demo = trimmed(ana_then_ben, [seconds(40, 50)])
  demo.overrides.pin(demos.pin(30, 60, ["Ben", "Ana"]))
  expect exported(demo).filter(row => row.starts_with("30000-"))
    == ["30000-50000 Ben: 928x522 at 23,279 100%", "30000-50000 Ana: 928x522 at 969,279 100%"]
}

test "a pin that's under a trim makes no difference" {
  var demo = trimmed(ana_then_ben, [seconds(30, 45)])
  unpinned = write([demo], :json)
  demo.overrides.pin(demos.pin(35, 40, ["Ben"]))
  expect write([demo], :json) == unpinned
  expect exported(demo).has("20800-35000 Ana: 1408x792 at 23,144 100%")
}

test "a demo of which nothing is left has no tiles" {
  tracks = tracks_of(trimmed(ana_then_ben.replace("1:30", "0:15"), [seconds(0, 20)]))
  expect tracks.length_ms == 0 and tracks.tiles == [] and tracks.kept == []
}

test "a video can end while nobody is in the call" {
  demo = trimmed("0:00-0:20 Ana joins / 0:40-1:00 Ana joins", [seconds(30, 60)])
  expect tracks_of(demo).length_ms == 30_000 and kept_of(demo) == ["0,30000,0"]
  expect exported(demo) == ["0-20000 Ana: 1920x1080 at 0,0 100%"]
}

test "a trimmed export has each untrimmed moment in turn, and nobody whom a replay has away" (
  events: List<Event>,
  changes: List<Edit>,
  chosen: Pace,
  cuts: List<(u8, u8)>,
) {
  set_time_limit(120s)
  spans =
    cuts.map(((at, length)) => Span { from: Int(at) * 500, to: (Int(at) + length % 32 + 1) * 500 })
  whole = edited(events, changes, chosen)
  (length, tracks) =
    (tracks_of(whole).length_ms, tracks_of(Demo { ..whole, trims: trims_of(spans) }))

  // The log and the trims keep to tenths of a second, but a pin may end the demo partway through
  // one.
  tenths = List
    .filled_by(length.ceil_div(100), it => it * 100)
    .filter(at => not spans.any(it => it.has(at)))
  expect tracks.length_ms == tenths.sum(at => min(100, length - at))
  for index, recorded in tenths {
    at = index * 100
    [range] = tracks.kept.filter(it => it.from_ms <= at < it.to_ms) else panic("one range has it")
    expect range.source_ms + at - range.from_ms == recorded
  }

  for tile in tracks.tiles {
    for span in tile.spans {
      for at in span.from_ms..span.to_ms by 500 {
        expect is_logged_as_there(events, tile.person, tile.kind.name, tenths[at / 100])
      }

      expect is_logged_as_there(events, tile.person, tile.kind.name, tenths[(span.to_ms - 1) / 100])
    }
  }
}

test "the edit list has each demo's kept ranges, under the titles of the tiles' CSV" {
  all = [
    Demo { ..trimmed(talk_with_dropout, [seconds(28, 42)]), title: "Tide" },
    Demo { ..trimmed(ana_then_ben, [seconds(0, 90)]), title: "Tide" },
    Demo { ..demo_of(ana_then_ben), title: "Tide" },
    Demo { ..demo_of(ana_then_ben), title: "=1,2" },
  ]

  rows = csv.rows(write(all, :edit_list), ',')
  expect rows.map(row => row.join(",")) == [
    "demo,from_ms,to_ms,source_ms",
    "Tide,0,28000,0",
    "Tide,28000,76000,42000",
    "Tide (3),0,90000,0",
    "'=1,2,0,90000,0",
  ]

  expect Set.of(rows.map(row => row[0]))
    == Set.of(csv.rows(write(all, :csv), ',').map(row => row[0]))
}
