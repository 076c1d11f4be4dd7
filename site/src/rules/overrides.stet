// What an organizer has done to a track by hand. The track itself is never stored, but is always
// built again from the log and these.
import json { Json }
import ./layout { Layout }
import ./pins { Pin, Pins }
import ./span { Span, Time }
import ./track { Clip }

// A split only divides a proposed layout into pieces that can be pinned one at a time. It changes
// nothing on screen, so it can't make a layout shorter than the minimum.
pub type Overrides { pub readonly pins: Pins = Pins(), pub readonly splits: List<Time> = [] }
pub Overrides is Json

pub fn Overrides.new() -> Overrides { Overrides {} }

pub fn Overrides.pieces_of(self, clips: [Clip]) -> List<Clip> {
  clips.flat_map(clip => clip.span.cut_at(@splits).map(span => Clip { ..clip, span }))
}

pub fn Overrides.pin(edit self, pin: Pin) {
  claim @pins.list.has(pin)
  claim every other in old @pins.list { other.span.overlaps(pin.span) or @pins.list.has(other) }
  claim every other in @pins.list { other == pin or (old @pins).leaves(other, pin.span) }
  claim agree_outside(old @pins, @pins, pin.span.from, pin.span.to)

  @pins.put(pin)
  @splits.retain(at => at < pin.span.from or at > pin.span.to)
}

pub fn Overrides.unpin(edit self, span: Span) {
  // What's pinned in the span goes, and nothing else changes.
  claim every pin in old @pins.list {
    @pins.list.has(pin) == (pin.span.to <= span.from or span.to <= pin.span.from)
  }

  claim every pin in @pins.list { (old @pins).leaves(pin, span) }
  claim agree_outside(old @pins, @pins, span.from, span.to)
  claim @splits == old @splits

  @pins.clear(span)
}

// Each moment that's pinned in `before` is pinned to the same layout in `after`.
spec fn keeps_pinned(before: Pins, after: Pins) -> Bool {
  every pin in before.list {
    every at in pin.span.from..pin.span.to {
      any kept in after.list { kept.span.has(at) and kept.layout == pin.layout }
    }
  }
}

// Each moment outside the range, such as one under a trim, is pinned just as it was.
spec fn agree_outside(before: Pins, after: Pins, from: Int, to: Int) -> Bool {
  every at: Time {
    every layout: Layout {
      from <= at < to or is_pinned_to(before, layout, at) == is_pinned_to(after, layout, at)
    }
  }
}

spec fn is_pinned_to(pins: Pins, layout: Layout, at: Time) -> Bool {
  any pin in pins.list { pin.span.has(at) and pin.layout == layout }
}

// A clip that was drawn before the pins last changed may show a pin that has gone.
spec fn is_current(clip: Clip, pins: Pins) -> Bool {
  clip.origin is not :pinned
    or any pin in pins.list { pin.span.covers(clip.span) and pin.layout == clip.layout }
}

// The piece's span, with any more of its pin that a trim has divided from it. An edit that pins all
// of this leaves no stray cut at the trim's edge.
pub fn Overrides.whole_of(self, piece: Clip) -> Span {
  if piece.origin is not :pinned { return piece.span }
  @pins.list.first_where(pin => pin.span.covers(piece.span) and pin.layout == piece.layout)?.span
    else piece.span
}

pub fn Overrides.split(edit self, piece: Clip, at: Time) {
  require piece.span.from < at < piece.span.to
  claim every other in old @pins.list { other.span.overlaps(piece.span) or @pins.list.has(other) }
  claim agree_outside(old @pins, @pins, piece.span.from, piece.span.to)
  claim if is_current(piece, old @pins) {
    keeps_pinned(old @pins, @pins) and keeps_pinned(@pins, old @pins)
  }

  if piece.origin is :pinned {
    whole = @whole_of(piece)
    @pin(Pin { span: Span { from: whole.from, to: at }, layout: piece.layout })
    @pin(Pin { span: Span { from: at, to: whole.to }, layout: piece.layout })
  } else {
    @splits.push(at)
  }
}

// Whether nothing but a split lies between two neighbors.
pub fn Overrides.can_join(self, left: Clip, right: Clip) -> Bool {
  @splits.has(left.span.to) or are_pinned_alike(left, right)
}

fn are_pinned_alike(left: Clip, right: Clip) -> Bool {
  left.origin is :pinned and right.origin is :pinned and left.layout == right.layout
}

pub fn Overrides.join(edit self, left: Clip, right: Clip) {
  require left.span.to == right.span.from and @can_join(left, right)
  claim every other in old @pins.list {
    other.span.overlaps(left.span) or other.span.overlaps(right.span) or @pins.list.has(other)
  }

  claim agree_outside(old @pins, @pins, left.span.from, right.span.to)

  // The cut goes, and no moment gains, loses or changes its pinned layout.
  claim not @splits.has(left.span.to)
  claim if left.origin is :pinned and right.origin is :pinned and left.layout == right.layout {
    (from, to) = ((old self).whole_of(left).from, (old self).whole_of(right).to)
    @pins.list.has(Pin { span: Span { from, to }, layout: left.layout })
  }

  claim if is_current(left, old @pins) and is_current(right, old @pins) {
    keeps_pinned(old @pins, @pins) and keeps_pinned(@pins, old @pins)
  }

  if are_pinned_alike(left, right) {
    (from, to) = (@whole_of(left).from, @whole_of(right).to)
    @pin(Pin { span: Span { from, to }, layout: left.layout })
  } else {
    @splits.retain(at => at != left.span.to)
  }
}

// Unless the cut is only a split, the neighbor that grows is pinned, or the next build would put
// the cut back where it was.
pub fn Overrides.move_cut(edit self, left: Clip, right: Clip, to: Time) {
  require left.span.to == right.span.from and left.span.from < to < right.span.to
  claim every other in old @pins.list {
    other.span.overlaps(left.span) or other.span.overlaps(right.span) or @pins.list.has(other)
  }

  claim agree_outside(old @pins, @pins, left.span.from, right.span.to)

  // A pin on either side is shortened or stretched, and never lost.
  claim if not (old @splits).has(left.span.to) {
    (before, after) = ((old self).whole_of(left), (old self).whole_of(right))
    (left.origin is not :pinned
        or @pins.list.has(Pin { span: Span { ..before, to }, layout: left.layout }))
      and (right.origin is not :pinned
        or @pins.list.has(Pin { span: Span { ..after, from: to }, layout: right.layout }))
  }

  if left.layout == right.layout and @splits.find(left.span.to) is some(index) {
    @splits[index] = to
    return
  }

  (start, end) = (@whole_of(left).from, @whole_of(right).to)
  if left.origin is :pinned or to > left.span.to {
    @pin(Pin { span: Span { from: start, to }, layout: left.layout })
  }

  if right.origin is :pinned or to < right.span.from {
    @pin(Pin { span: Span { from: to, to: end }, layout: right.layout })
  }
}
