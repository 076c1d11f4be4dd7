// The ranges whose layouts an organizer has fixed.
import json { Json }
import ./kept { Kept, keeps_order }
import ./layout { Layout }
import ./span { Span, Time }

pub data Pin { span: Span, layout: Layout }

pub type Pins { pub readonly list: List<Pin> = [] }
  // Pins are in order, and never overlap.
  // allow(slow-guard): pins are made by hand, so there are few.
  claim every j in 0..@list.size {
    every i in 0..j { @list[i].span.to <= @list[j].span.from }
  }

pub Pins is Json

pub fn Pins.new() -> Pins { Pins {} }

pub fn Pins.spelled_as(self, people: [Text]) -> Pins {
  claim result.list == @list.map(pin => Pin { ..pin, layout: pin.layout.spelled_as(people) })

  Pins { list: @list.map(pin => Pin { ..pin, layout: pin.layout.spelled_as(people) }) }
}

// The kept parts of each pin, which join up in the finished video.
pub fn Pins.in_finished_time(self, kept: Kept) -> Pins {
  claim result.list
    == @list.filter_map(pin => Pin { ..pin, span: try kept.finished_span(pin.span) })

  proof keeps_order(kept)
  Pins { list: @list.filter_map(pin => Pin { ..pin, span: try kept.finished_span(pin.span) }) }
}

// Unpins the span. A pin that reaches beyond it, as under a trim, keeps the rest.
pub fn Pins.clear(edit self, span: Span) {
  claim every pin: Pin { @list.has(pin) == (old self).leaves(pin, span) }

  @list = @before(span.from) + @after(span.to)
}

// Adds the pin, in place of whatever was pinned in its span.
pub fn Pins.put(edit self, pin: Pin) {
  claim every other: Pin {
    @list.has(other) == (other == pin or (old self).leaves(other, pin.span))
  }

  @list = @before(pin.span.from) + [pin] + @after(pin.span.to)
}

// Whether `rest` is all that one of the pins has before the span, or all that it has after it.
pub spec fn Pins.leaves(self, rest: Pin, span: Span) -> Bool {
  any pin in @list {
    (from, to) = (rest.span.from, rest.span.to)
    rest.layout == pin.layout
      and ((from == pin.span.from and to == min(pin.span.to, span.from))
        or (from == max(pin.span.from, span.to) and to == pin.span.to))
  }
}

fn Pins.before(self, at: Time) -> List<Pin> {
  @list.filter_map(pin => Pin {
    ..pin,
    span: try Span.between(pin.span.from, min(pin.span.to, at)),
  })
}

fn Pins.after(self, at: Time) -> List<Pin> {
  @list.filter_map(pin => Pin {
    ..pin,
    span: try Span.between(max(pin.span.from, at), pin.span.to),
  })
}
