// What an organizer has done to a track by hand. The track itself is never stored, but is always
// built again from the log and these.
import json { Json }
import ./pins { Pin, Pins }
import ./span { Span, Time }
import ./track { Clip }

// A split only divides a proposed layout into pieces that can be pinned one at a time. It changes
// nothing on screen, so it can't make a layout shorter than the minimum.
pub type Overrides { pub readonly pins: Pins = Pins(), pub readonly splits: List<Time> = [] }
pub Overrides is Json

pub fn Overrides.new() -> Overrides { Overrides {} }

pub fn Overrides.pieces_of(self, clips: [Clip]) -> List<Clip> {
  clips.flat_map(clip => clip.span.cut_at(@splits).map(span => Clip { ..clip, span }))
}

pub fn Overrides.pin(edit self, pin: Pin) {
  claim @pins.list.has(pin)
  claim every other in old @pins.list { other.span.overlaps(pin.span) or @pins.list.has(other) }

  @pins.put(pin)
  @splits.retain(at => at < pin.span.from or at > pin.span.to)
}

pub fn Overrides.unpin(edit self, span: Span) { @pins.clear(span) }

pub fn Overrides.split(edit self, piece: Clip, at: Time) {
  require piece.span.from < at < piece.span.to
  claim every other in old @pins.list { other.span.overlaps(piece.span) or @pins.list.has(other) }

  if piece.origin is :pinned {
    @pin(Pin { span: Span { from: piece.span.from, to: at }, layout: piece.layout })
    @pin(Pin { span: Span { from: at, to: piece.span.to }, layout: piece.layout })
  } else {
    @splits.push(at)
  }
}

// Whether nothing but a split lies between two neighbors.
pub fn Overrides.can_join(self, left: Clip, right: Clip) -> Bool {
  are_both_pinned = left.origin is :pinned and right.origin is :pinned
  @splits.has(left.span.to) or (are_both_pinned and left.layout == right.layout)
}

pub fn Overrides.join(edit self, left: Clip, right: Clip) {
  require left.span.to == right.span.from and @can_join(left, right)

  if left.origin is :pinned {
    @pin(Pin { span: Span { from: left.span.from, to: right.span.to }, layout: left.layout })
  } else {
    @splits.retain(at => at != left.span.to)
  }
}

// Unless the cut is only a split, the neighbor that grows is pinned, or the next build would put
// the cut back where it was.
pub fn Overrides.move_cut(edit self, left: Clip, right: Clip, to: Time) {
  require left.span.to == right.span.from and left.span.from < to < right.span.to
  claim every other in old @pins.list {
    other.span.overlaps(left.span) or other.span.overlaps(right.span) or @pins.list.has(other)
  }

  if left.layout == right.layout and @splits.find(left.span.to) is some(index) {
    @splits[index] = to
    return
  }

  if left.origin is :pinned or to > left.span.to {
    @pin(Pin { span: Span { from: left.span.from, to }, layout: left.layout })
  }

  if right.origin is :pinned or to < right.span.from {
    @pin(Pin { span: Span { from: to, to: right.span.to }, layout: right.layout })
  }
}
