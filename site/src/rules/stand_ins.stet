// A short gap borrows the layout of a pin, whose tiles may have no picture there. Faces stand in
// for those.
import ./call { Call, Source, face }
import ./layout { Layout }
import ./span { Span }

pub fn fill(borrowed: Layout, call: Call, gap: Span) -> Layout {
  claim is_borrowed_from(result, borrowed, call, gap)
  claim if any person in call.people { call.has_picture(face(person), gap) } {
    result.has_picture(call, gap)
  }

  faces = ranked(call, gap)
  first = faces.first() else return borrowed

  // A pinned empty frame has no seat to lend, and the gap mustn't be black.
  if borrowed.is_empty() { return Layout(:even, [first]) }

  var layout = borrowed
  if borrowed.featured() is some(large) and not call.has_picture(large, gap) {
    layout.give_seat(0, first)
  }

  for index, lent in borrowed.seats {
    // Until the layout has a picture, the loop has passed only empty seats.
    invariant layout.has_picture(call, gap)
      or (layout == borrowed and every i in 0..index { borrowed.seats[i] is none })

    is_filled = layout.seats[index] is some(source) and call.has_picture(source, gap)
    if is_filled or lent is none { continue }
    layout.give_seat(index, faces.first_where(it => not layout.shows(it)) else break)
  }

  layout
}

// The layout has the lender's seats. A tile with a picture stays where it is, unless it moves up to
// a large seat that has none, and whatever is new to a seat is a face that has one.
pub spec fn is_borrowed_from(layout: Layout, lender: Layout, call: Call, gap: Span) -> Bool {
  if lender.is_empty() {
    return layout == lender or (layout.seats is [only] and can_stand_in(only, call, gap))
  }

  is_large_free = lender.featured() is some(large) and not call.has_picture(large, gap)
  layout.style == lender.style
    and layout.seats.size == lender.seats.size
    and every i in 0..lender.seats.size {
      (lent, seat) = (lender.seats[i], layout.seats[i])
      has_moved_up = is_large_free and i > 0 and layout.seats[0] == lent
      is_dark = lent is some(source) and not call.has_picture(source, gap)
      seat == lent
        or (has_moved_up and seat is none)
        or ((has_moved_up or is_dark) and can_stand_in(seat, call, gap))
    }
}

spec fn can_stand_in(seat: Source?, call: Call, gap: Span) -> Bool {
  seat is some(source) and source.kind is :face and call.has_picture(source, gap)
}

// Those who are there for the whole gap, by how long they speak in it, and then by who joined
// first.
fn ranked(call: Call, gap: Span) -> List<Source> {
  claim every source in result { can_stand_in(source, call, gap) }
  claim result.is_empty() == every person in call.people { not call.has_picture(face(person), gap) }

  call.people
    .map(person => face(person))
    .filter(it => call.has_picture(it, gap))
    .sorted_by(it => -time_heard(it.person, call, gap))
}

// A person's lines may overlap, and a moment that's in several of them counts once.
fn time_heard(person: Str, call: Call, gap: Span) -> Int {
  spans = call.speech.filter(it => it.span.overlaps(gap) and it.person == person).map(it => it.span)
  gap.cut_at(spans.flat_map(span => [span.from, span.to]))
    .filter(piece => spans.any(span => span.covers(piece)))
    .sum(piece => piece.length())
}
