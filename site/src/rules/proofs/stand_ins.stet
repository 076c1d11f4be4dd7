part of stand_ins

proof fn stays_in_turn(
  before: Layout,
  after: Layout,
  lender: Layout,
  index: Int,
  next: Source,
  call: Call,
  gap: Span,
) {
  require are_in_turn(before, lender, call, gap)
  require 0 <= index < after.seats.size
    and after.seats.size == before.seats.size
    and after.seats.size == lender.seats.size
  require not is_lit(before.seats[index], call, gap) and (index > 0 or lender.featured() is none)
  require every i, seat in after.seats {
    seat == if i == index { some(next) } else { before.seats[i] }
  }

  require every i in index + 1..before.seats.size {
    before.seats[i] is none or before.seats[i] == lender.seats[i]
  }

  require every other in call.people {
    gives_way(other, next.person, call, gap) or before.shows(face(other))
  }

  claim are_in_turn(after, lender, call, gap)
}

proof fn pieces_add_up(pieces: [Span], spans: [Span], person: Str, call: Call) {
  require pieces.size > 0 and every i in 1..pieces.size { pieces[i].from == pieces[i - 1].to }
  require every piece in pieces {
    every at in piece.from..piece.to {
      is_heard(person, call, at) == spans.any(span => span.covers(piece))
    }
  }

  spec last = pieces[pieces.size - 1]
  claim pieces[0].from < last.to
  claim pieces.sum(piece => time_covered(piece, spans))
    == moments_heard(person, call, pieces[0].from, last.to)

  if pieces.size > 1 {
    pieces_add_up(pieces[..pieces.size - 1], spans, person, call)
  }
}
