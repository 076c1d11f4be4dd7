// Demos that an organizer has edited, for other tests to use.
import ./call { Kind, Source }
import ./calls
import ./finished
import ./layout { Layout }
import ./library { Demo }
import ./log
import ./pins { Pin }
import ./seats
import ./span { Span }
import ./track

pub fn clips_of(demo: Demo) -> List<track.Clip> {
  call = demo.guests.mark(log.read(demo.log, demo.pace.interjection).call)
  finished.video_of(call, demo.pace, demo.overrides.pins, demo.trims).recorded_clips()
}

// `clip` picks one of the track's layouts, and times are in tenths of a second.
pub type Edit =
  | pin_as_it_is(clip: u8)
  | move_cut(clip: u8, after: u8)
  | pin_tiles(clip: u8, after: u8, style: seats.Style, tiles: List<(calls.Who, Kind)>)

pub fn apply(edit demo: Demo, change: Edit) {
  clips = clips_of(demo)
  if clips.is_empty() { return }
  match change {
    :pin_as_it_is(pick) => {
      clip = clips[Int(pick) % clips.size]
      demo.overrides.pin(Pin { span: clip.span, layout: clip.layout })
    }
    :move_cut(pick, after) => {
      index = Int(pick) % clips.size
      right = clips.get(index + 1) else return
      to = clips[index].span.from + (Int(after) + 1) * 100
      if to < right.span.to { demo.overrides.move_cut(clips[index], right, to) }
    }
    :pin_tiles(pick, after, style, tiles) => {
      from = clips[Int(pick) % clips.size].span.from + Int(after) * 100
      layout = Layout(style, tiles.map(((who, kind)) => Source { person: who.name, kind }))
      demo.overrides.pin(Pin { span: Span { from, to: from + 3000 }, layout })
    }
  }
}
