// Demos that an organizer has edited, for other tests to use.
import random
import ./call { Kind, Source }
import ./calls { Doing, Event, Who }
import ./finished
import ./layout { Layout }
import ./library { Demo }
import ./log
import ./pace { Pace }
import ./pins { Pin }
import ./seats
import ./span { Span }
import ./track
import ./trims { seconds, trims_of }

pub fn video_of(demo: Demo) -> finished.Video {
  call = demo.guests.mark(log.read(demo.log, demo.pace.interjection).call)
  finished.video_of(call, demo.pace, demo.overrides.pins, demo.trims)
}

pub fn clips_of(demo: Demo) -> List<track.Clip> { video_of(demo).recorded_clips() }

// `clip` picks one of the track's layouts, and times are in tenths of a second.
pub type Edit =
  | pin_as_it_is(clip: u8)
  | move_cut(clip: u8, after: u8)
  | pin_tiles(clip: u8, after: u8, style: seats.Style, tiles: List<(Who, Kind)>)

pub fn apply(edit demo: Demo, change: Edit) {
  clips = clips_of(demo)
  if clips.is_empty() { return }
  match change {
    :pin_as_it_is(pick) => {
      clip = clips[Int(pick) % clips.size]
      demo.overrides.pin(Pin { span: clip.span, layout: clip.layout })
    }
    :move_cut(pick, after) => {
      index = Int(pick) % clips.size
      right = clips.get(index + 1) else return
      to = clips[index].span.from + (Int(after) + 1) * 100
      if to < right.span.to { demo.overrides.move_cut(clips[index], right, to) }
    }
    :pin_tiles(pick, after, style, tiles) => {
      from = clips[Int(pick) % clips.size].span.from + Int(after) * 100
      layout = Layout(style, tiles.map(((who, kind)) => Source { person: who.name, kind }))
      demo.overrides.pin(Pin { span: Span { from, to: from + 3000 }, layout })
    }
  }
}

fn byte(edit rng: random.Rng, below: Int = 256) -> u8 { u8(rng.below(below)) }

// A demo with its own log and pace, and perhaps some pins and a trim.
pub fn drawn(seed: Int) -> Demo {
  var rng = random.new(seed), events = List<Event>()
  for _ in 0..rng.below(30) {
    (who, doing) = (Who.all[rng.below(4)], Doing.all[rng.below(5)])
    length = byte(edit rng, below: if doing is :joins { 256 } else { 50 })
    events.push(Event { who, doing, at: byte(edit rng), length })
  }

  pace = Pace { minimum: 1000 * (1 + rng.below(12)), interjection: 500 * rng.below(8) }
  var demo = Demo { id: seed, title: "", log: calls.log_of(events), pace }
  for _ in 0..rng.below(4) { apply(edit demo, :move_cut(byte(edit rng), byte(edit rng))) }

  from = rng.below(120)
  if rng.chance(0.5) {
    demo.trims = trims_of([seconds(from, from + 1 + rng.below(20))])
  }

  demo
}
