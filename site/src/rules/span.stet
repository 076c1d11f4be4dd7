// Moments and stretches of a recording.

pub const second = 1000
pub const minute = 60 * second
pub const hour = 60 * minute

// Two days leave room for a log of clock times that runs past midnight.
pub const max_time = 48 * hour

// Milliseconds since the recording began.
pub type Time = Int where 0 <= it <= max_time

// A span includes `from` and leaves out `to`, so two that touch share no moment.
pub data Span { from: Time, to: Time } where from < to

// Returns none if there's no time between the two.
pub fn Span.between(from: Time, to: Time) -> Span? {
  if from < to { Span { from, to } } else { none }
}

pub fn Span.length(self) -> Time { @to - @from }

pub fn Span.has(self, at: Int) -> Bool { @from <= at < @to }

pub fn Span.covers(self, other: Span) -> Bool { @from <= other.from and other.to <= @to }

pub fn Span.overlaps(self, other: Span) -> Bool {
  claim result == (@shared_with(other) is not none)

  @from < other.to and other.from < @to
}

pub fn Span.shared_with(self, other: Span) -> Span? {
  claim every at: Time {
    (result is some(shared) and shared.has(at)) == (@has(at) and other.has(at))
  }

  Span.between(max(@from, other.from), min(@to, other.to))
}

// Cuts the span at each of the moments that lie inside it, which may come in any order.
pub fn Span.cut_at(self, moments: [Time]) -> List<Span> {
  claim every piece in result { @covers(piece) }
  claim result.size > 0 and result[0].from == @from and result[result.size - 1].to == @to
  claim every i in 1..result.size { result[i].from == result[i - 1].to }
  claim every at in @from..@to {
    any piece in result { piece.has(at) }
  }

  claim every j in 0..result.size {
    every i in 0..j { result[i].to <= result[j].from }
  }

  claim every piece in result {
    every moment in moments { moment <= piece.from or piece.to <= moment }
  }

  var pieces = List<Span>(), from = @from
  for moment in moments.filter(at => @has(at)).sorted() {
    if from < moment < @to {
      pieces.push(Span { from, to: moment })
      from = moment
    }
  }

  pieces.push(Span { from, to: @to })
  pieces
}

test "a span is cut once at each moment inside it" {
  pieces = Span { from: 2, to: 9 }.cut_at([7, 2, 4, 9, 4, 0, 12])
  expect pieces.map(piece => (piece.from, piece.to)) == [(2, 4), (4, 7), (7, 9)]
}
