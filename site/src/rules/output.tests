import ./calls { Event }
import ./overrides { Overrides }
import ./pace

// Ida has the frame, makes room for Jo at 0:10, and leaves along with Jo at 0:20.
const duet = "0:00-0:20 Ida joins\n0:10-0:20 Jo joins"

test "the CSV has each tile's spans, in order" {
  expect write([Demo { id: 7, title: "", log: duet }], :csv).replace("\"", "").lines()[1..] == [
    "Demo 7,Ida,face,0,10000,hold,0,0,0,1920,1080,100,0,0,1920,1080,100",
    "Demo 7,Ida,face,10000,10800,smoothstep,1,0,0,1920,1080,100,23,279,928,522,100",
    "Demo 7,Ida,face,10800,20000,hold,0,23,279,928,522,100,23,279,928,522,100",
    "Demo 7,Jo,face,10000,10800,smoothstep,0,969,279,928,522,0,969,279,928,522,100",
    "Demo 7,Jo,face,10800,20000,hold,1,969,279,928,522,100,969,279,928,522,100",
  ]
}

test "the JSON names each of its figures" {
  written = write(
    [Demo { id: 1, title: "Solo", log: "0:01-0:09 Ida joins", pace: pace.Pace { glide: 0 } }],
    :json,
  )
  whole = `{"x":0,"y":0,"width":1920,"height":1080,"opacity":100}`
  expect written.words().list().join("")
    == `{"frame_width":1920,"frame_height":1080,"demos":[{"title":"Solo","length_ms":9000,`
      + `"tiles":[{"person":"Ida","kind":"face","spans":[{"from_ms":1000,"to_ms":9000,`
      + `"easing":"hold","layer":0,"start":`
      + whole
      + `,"end":`
      + whole
      + `}]}]}]}`
}

test "a title can't run as a formula in a spreadsheet" {
  expect write([Demo { id: 1, title: "=1+1", log: duet }], :csv).contains("'=1+1")
}

expect file_name(" Café / Team 7! ", :csv) == "café-team-7-layouts.csv"
expect file_name("../..", :json) == "layouts.json"

test "no exported tile is shown while absent, or is held over another" (
  events: List<Event>,
  chosen: pace.Pace,
) {
  var overrides = Overrides()
  overrides.pin(track.pin(2, 30, ["di", "ben", "cy"]))
  tiles =
    tracks_of(Demo { id: 1, title: "", log: calls.log_of(events), pace: chosen, overrides }).tiles
  call = calls.generated(events)
  for at in tiles.flat_map(tile => tile.spans.flat_map(it => [it.from_ms, it.to_ms - 1])) {
    var held = List<seats.Rect>()
    for tile in tiles {
      span = tile.spans.first_where(it => it.from_ms <= at < it.to_ms) else continue
      expect call.feeds_at(at)
        .any(it => it.source.person == tile.person and it.source.kind == tile.kind)
      if span.easing is not :hold { continue }
      Placement { x, y, width, height, .. } = span.start
      rect = seats.Rect { x, y, width, height }
      expect held.all(other => seats.are_apart(rect, other))
      held.push(rect)
    }
  }
}

test "the last millisecond of a glide isn't called a hold, though nothing moves in it" {
  text = "0:00-0:50 Ida joins\n0:00-0:30 Jo joins\n0:30.799-0:50 Jo joins"
  spans = tracks_of(Demo { id: 1, title: "", log: text }).tiles.flat_map(tile => tile.spans)
  expect spans.filter(it => it.from_ms == 30_799).map(it => it.easing) == [:smoothstep, :smoothstep]
}
