// The ranges whose layouts an organizer has fixed.
import json { Json }
import ./kept { Kept }
import ./layout { Layout }
import ./span { Span }

pub data Pin { span: Span, layout: Layout }

pub type Pins { pub readonly list: List<Pin> = [] }
  // Pins are in order, and never overlap.
  // allow(slow-guard): pins are made by hand, so there are few.
  claim every j in 0..@list.size {
    every i in 0..j { @list[i].span.to <= @list[j].span.from }
  }

pub Pins is Json

pub fn Pins.new() -> Pins { Pins {} }

pub fn Pins.spelled_as(self, people: [Text]) -> Pins {
  claim result.list == @list.map(pin => Pin { ..pin, layout: pin.layout.spelled_as(people) })

  Pins { list: @list.map(pin => Pin { ..pin, layout: pin.layout.spelled_as(people) }) }
}

// The kept parts of each pin, which join up in the finished video.
pub fn Pins.in_finished_time(self, kept: Kept) -> Pins {
  Pins { list: @list.filter_map(pin => Pin { ..pin, span: try kept.finished_span(pin.span) }) }
}

// Removes each pin that has any time in the span.
pub fn Pins.clear(edit self, span: Span) {
  claim @list == (old @list).filter(pin => not pin.span.overlaps(span))

  @list.retain(pin => not pin.span.overlaps(span))
}

// Adds the pin, in place of any that it overlaps.
pub fn Pins.put(edit self, pin: Pin) {
  claim @list.has(pin)
  claim every other in old @list { other.span.overlaps(pin.span) or @list.has(other) }
  claim every other in @list { other == pin or (old @list).has(other) }

  before = @list.filter(other => other.span.to <= pin.span.from)
  after = @list.filter(other => pin.span.to <= other.span.from)
  @list = before + [pin] + after
}
