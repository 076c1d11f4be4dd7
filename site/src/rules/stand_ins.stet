// A short gap borrows the layout of a pin, whose tiles may have no picture there. Faces stand in
// for those.
import ./call { Call, Source, face }
import ./layout { Layout }
import ./span { Span, Time }

part proofs/stand_ins

pub fn fill(borrowed: Layout, call: Call, gap: Span) -> Layout {
  claim is_borrowed_from(result, borrowed, call, gap)
  claim are_in_turn(result, borrowed, call, gap)
  claim wastes_no_seat(result, borrowed, call, gap)
  claim if any person in call.people { call.has_picture(face(person), gap) } {
    result.has_picture(call, gap)
  }

  faces = ranked(call, gap)
  first = faces.first() else return borrowed

  prove every other in call.people { gives_way(other, first.person, call, gap) }

  // A pinned empty frame has no seat to lend, and the gap mustn't be black.
  if borrowed.is_empty() { return Layout(:even, [first]) }

  var layout = borrowed
  if borrowed.featured() is some(large) and not call.has_picture(large, gap) {
    layout.give_seat(0, first)
  }

  for index, lent in borrowed.seats {
    // Until the layout has a picture, the loop has passed only empty seats.
    invariant layout.has_picture(call, gap)
      or (layout == borrowed and every i in 0..index { borrowed.seats[i] is none })
    invariant every i in 0..index {
      borrowed.seats[i] is none or is_lit(layout.seats[i], call, gap)
    }

    invariant borrowed.featured() is none or is_lit(layout.seats[0], call, gap)
    invariant is_borrowed_from(layout, borrowed, call, gap)

    // Seating the first who's free keeps this true, as `stays_in_turn` shows.
    invariant are_in_turn(layout, borrowed, call, gap)

    is_filled = layout.seats[index] is some(source) and call.has_picture(source, gap)
    if is_filled or lent is none { continue }
    next = faces.first_where(it => not layout.shows(it)) else break

    // Whoever comes before `next` has a seat already.
    prove every other in call.people {
      gives_way(other, next.person, call, gap) or layout.shows(face(other))
    }

    spec before = layout
    layout.give_seat(index, next)
    prove every i, seat in layout.seats { i == index or seat == before.seats[i] }
    proof stays_in_turn(before, layout, borrowed, index, next, call, gap)
  }

  layout
}

// The layout has the lender's seats. A tile with a picture stays where it is, unless it moves up to
// a large seat that has none, and whatever is new to a seat is a face that has one.
pub spec fn is_borrowed_from(layout: Layout, lender: Layout, call: Call, gap: Span) -> Bool {
  if lender.is_empty() {
    return layout == lender or (layout.seats is [only] and can_stand_in(only, call, gap))
  }

  is_large_free = lender.featured() is some(large) and not call.has_picture(large, gap)
  layout.style == lender.style
    and layout.seats.size == lender.seats.size
    and every i in 0..lender.seats.size {
      (lent, seat) = (lender.seats[i], layout.seats[i])
      has_moved_up = is_large_free and i > 0 and layout.seats[0] == lent
      is_dark = lent is some(source) and not call.has_picture(source, gap)
      seat == lent
        or (has_moved_up and seat is none)
        or ((has_moved_up or is_dark) and can_stand_in(seat, call, gap))
    }
}

// Each stand-in comes before all the others who could have taken that seat.
pub spec fn are_in_turn(layout: Layout, lender: Layout, call: Call, gap: Span) -> Bool {
  every index, seat in layout.seats {
    if seat is some(stand_in) and not has_seat(lender, index, stand_in) {
      every other in call.people {
        gives_way(other, stand_in.person, call, gap) or is_taken(face(other), index, layout, lender)
      }
    }
  }
}

spec fn gives_way(other: Text, chosen: Text, call: Call, gap: Span) -> Bool {
  opaque

  other == chosen
    or not call.has_picture(face(other), gap)
    or comes_before(chosen, other, call, gap)
}

// Someone who has their own seat, or one before `index`, isn't free for it unless it's the large
// one.
spec fn is_taken(source: Source, index: Int, layout: Layout, lender: Layout) -> Bool {
  (index > 0 or lender.featured() is none) and any at, seat in layout.seats {
    seat == source and (at < index or has_seat(lender, at, source))
  }
}

spec fn has_seat(layout: Layout, index: Int, source: Source) -> Bool {
  0 <= index < layout.seats.size and layout.seats[index] == source
}

// Whoever speaks longest in the gap comes first, then the team before guests, and then whoever
// joined first.
spec fn comes_before(a: Text, b: Text, call: Call, gap: Span) -> Bool {
  has_joined_first = any j, later in call.people {
    later == b and any i in 0..j { call.people[i] == a }
  }

  wins_a_tie = if call.is_guest(a) == call.is_guest(b) {
    has_joined_first
  } else {
    call.is_guest(b)
  }

  time_heard(a, call, gap) > time_heard(b, call, gap)
    or (time_heard(a, call, gap) == time_heard(b, call, gap) and wins_a_tie)
}

// A borrowed tile's seat goes without a picture only if everyone who could take it has a seat.
pub spec fn wastes_no_seat(layout: Layout, lender: Layout, call: Call, gap: Span) -> Bool {
  is_anyone_free = any person in call.people {
    call.has_picture(face(person), gap) and not layout.shows(face(person))
  }

  every i in 0..min(lender.seats.size, layout.seats.size) {
    lender.seats[i] is none or is_lit(layout.seats[i], call, gap) or not is_anyone_free
  }
}

spec fn is_lit(seat: Source?, call: Call, gap: Span) -> Bool {
  seat is some(source) and call.has_picture(source, gap)
}

spec fn can_stand_in(seat: Source?, call: Call, gap: Span) -> Bool {
  seat is some(source) and source.kind is :face and call.has_picture(source, gap)
}

// Those who are there for the whole gap, by how long they speak in it, then the team before guests,
// and then by who joined first.
fn ranked(call: Call, gap: Span) -> List<Source> {
  claim every source in result { can_stand_in(source, call, gap) }
  claim result.is_empty() == every person in call.people { not call.has_picture(face(person), gap) }
  claim every person in call.people {
    result.has(face(person)) == call.has_picture(face(person), gap)
  }

  claim every j in 0..result.size {
    every i in 0..j { comes_before(result[i].person, result[j].person, call, gap) }
  }

  call.people
    .map(person => face(person))
    .filter(it => call.has_picture(it, gap))
    .sorted_by(it => (-time_heard(it.person, call, gap), call.is_guest(it.person)))
}

// A person's lines may overlap, and a moment that's in several of them counts once.
fn time_heard(person: Str, call: Call, gap: Span) -> Int {
  claim result == moments_heard(person, call, gap.from, gap.to)

  spans = call.speech.filter(it => it.span.overlaps(gap) and it.person == person).map(it => it.span)
  pieces = gap.cut_at(spans.flat_map(span => [span.from, span.to]))
  prove every at in gap.from..gap.to {
    is_heard(person, call, at) == spans.any(span => span.has(at))
  }

  proof pieces_add_up(pieces, spans, person, call)
  pieces.sum(piece => time_covered(piece, spans))
}

fn time_covered(piece: Span, spans: [Span]) -> Time {
  if spans.any(span => span.covers(piece)) { piece.length() } else { 0 }
}

spec fn moments_heard(person: Str, call: Call, from: Int, to: Int) -> Int {
  range_list(from, to).count(at => is_heard(person, call, at))
}

spec fn is_heard(person: Str, call: Call, at: Int) -> Bool {
  any speech in call.speech {
    speech.person == person and speech.span.from <= at < speech.span.to
  }
}
