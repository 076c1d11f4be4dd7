// Demos, the edits that an organizer makes to them, and what they show, for other tests to use.
import random
import ./call { Call, Kind, Source, face }
import ./calls { Doing, Event, Who, seconds }
import ./finished { Video }
import ./guests { Guests }
import ./layout { Layout }
import ./library { Demo }
import ./logs { with_line_breaks }
import ./motion { Pose, Segment }
import ./pace { Pace }
import ./pins { Pin, Pins }
import ./production
import ./seats
import ./span { Span, Time, max_time }
import ./timecode
import ./track { Clip }
import ./trims { Trims }

// A slash separates the lines of the log.
pub fn demo_of(lines: Str, guests: [Text] = []) -> Demo {
  Demo { id: 1, title: "", log: with_line_breaks(lines), guests: guests_of(guests) }
}

// Ana and Ben join a call of 1:30, in which these things happen.
pub fn duo(lines: Str) -> Demo {
  demo = demo_of("0:00 Ana joins / 0:00 Ben joins / {lines} / 1:30 recording ends")
  expect calls.read_by_default(demo.log).problems == []
  demo
}

// Ben says something at 0:20, while Ana has the floor, and takes over at 1:00.
pub fn ben_stops_at(time: Str) -> Demo {
  duo("0:00 Ana speaks / 0:20 Ben speaks / {time} Ben stops speaking / 1:00 Ben speaks")
}

pub fn guests_of(names: [Text]) -> Guests {
  var all = Guests()
  for name in names { all.set(name, true) }

  all
}

pub fn guests_among(marked: [Who]) -> Guests { guests_of(marked.map(who => Text(who.name))) }

pub fn pin(from: u8, to: u8, names: [Text]) -> Pin {
  Pin { span: seconds(from, to), layout: Layout(:even, names.map(name => face(name))) }
}

pub fn pins_of(list: [Pin]) -> Pins {
  var all = Pins()
  for one in list { all.put(one) }

  all
}

pub fn trims_of(spans: [Span]) -> Trims {
  var all = Trims()
  for span in spans { all = all.with_trim(span.from, span.to, max_time) }

  all
}

pub fn video_of(demo: Demo) -> Video { production.of(demo).video }

pub fn clips_of(demo: Demo) -> List<Clip> { video_of(demo).recorded_clips() }

// The demo's layouts, in the recording's time.
pub fn outline(demo: Demo) -> List<Text> { described(clips_of(demo)) }

pub fn described(clips: [Clip]) -> List<Text> {
  clips.map(it => "{timecode.show_span(it.span)} {it.layout.name()}: {it.layout.cast()}")
}

pub fn motion_of(call: Call, pinned: [Pin] = [], pace: Pace = Pace {}) -> List<Segment> {
  motion.segments(call, track.build(call, pace, pins_of(pinned)), pace.glide)
}

pub fn frame(all: [Segment], at: Time) -> List<Text> {
  segment = all.first_where(it => it.span.has(at)) else return []
  segment.moves.map(move => {
    Pose { rect, opacity } = move.pose_at(at, segment.span)
    "{move.source.label()} {rect.x},{rect.y} {rect.width}x{rect.height} {opacity}%"
  })
}

// `clip` picks one of the track's layouts, and times are in tenths of a second.
pub type Edit =
  | pin_as_it_is(clip: u8)
  | move_cut(clip: u8, after: u8)
  | pin_tiles(clip: u8, after: u8, style: seats.Style, tiles: List<(Who, Kind)>)

pub fn apply(edit demo: Demo, change: Edit) {
  clips = clips_of(demo)
  if clips.is_empty() { return }
  match change {
    :pin_as_it_is(pick) => {
      clip = clips[Int(pick) % clips.size]
      demo.overrides.pin(Pin { span: clip.span, layout: clip.layout })
    }
    :move_cut(pick, after) => {
      index = Int(pick) % clips.size
      right = clips.get(index + 1) else return
      to = clips[index].span.from + (Int(after) + 1) * 100
      if to < right.span.to { demo.overrides.move_cut(clips[index], right, to) }
    }
    :pin_tiles(pick, after, style, tiles) => {
      from = clips[Int(pick) % clips.size].span.from + Int(after) * 100
      layout = Layout(style, tiles.map(((who, kind)) => Source { person: who.name, kind }))
      demo.overrides.pin(Pin { span: Span { from, to: from + 3000 }, layout })
    }
  }
}

fn byte(edit rng: random.Rng, below: Int = 256) -> u8 { u8(rng.below(below)) }

// A demo with its own log and pace, and perhaps some pins and a trim.
pub fn drawn(seed: Int) -> Demo {
  var rng = random.new(seed), events = List<Event>()
  for _ in 0..rng.below(30) {
    (who, doing) = (Who.all[rng.below(4)], Doing.all[rng.below(5)])
    length = byte(edit rng, below: if doing is :joins { 256 } else { 50 })
    events.push(Event { who, doing, at: byte(edit rng), length })
  }

  pace = Pace { minimum: 1000 * (1 + rng.below(12)), interjection: 500 * rng.below(8) }
  var demo = Demo { id: seed, title: "", log: calls.log_of(events), pace }
  for _ in 0..rng.below(4) { apply(edit demo, :move_cut(byte(edit rng), byte(edit rng))) }

  from = rng.below(120)
  if rng.chance(0.5) {
    demo.trims = trims_of([seconds(from, from + 1 + rng.below(20))])
  }

  demo
}

// A drawn demo in which Ana and Ben also take short turns, with a few by the guests Cy and Di.
pub fn chatty(seed: Int) -> Demo {
  var demo = Demo { ..drawn(seed), guests: guests_of(["cy", "di"]) }
  var rng = random.new(seed), from = 3000
  demo.log.add("0:00 cy joins\n0:00 di joins\n")
  for _ in 0..30 {
    speaker = Who.all[rng.below(if rng.chance(0.3) { 4 } else { 2 })]
    span = Span { from, to: from + 500 + rng.below(demo.pace.minimum) }
    demo.log.add("{timecode.show_span(span)} {speaker.name} speaks\n")
    from = span.to
  }

  demo
}
