// The ranges of a recording that an organizer has left out.
import json { Json }
import ./span { Span, Time }

pub type Trims { pub readonly list: List<Span> = [] }
  // Trims are in order, and never touch.
  // allow(slow-guard): trims are made by hand, so there are few.
  claim every j in 0..@list.size {
    every i in 0..j { @list[i].to < @list[j].from }
  }

pub Trims is Json

pub table Refusal | reason: Str {
  empty           | "That trim would be empty."
  leaves_nothing  | "That trim would leave no video."
}

pub fn Trims.new() -> Trims { Trims {} }

pub spec fn Trims.has(self, at: Int) -> Bool {
  any trim in @list { trim.from <= at < trim.to }
}

// Adds a trim to a demo of that length. It becomes one with any that it touches.
pub fn Trims.with_trim(self, from: Time, to: Time, length: Time) -> Trims {
  spec leaves_some = any at in 0..length { not @has(at) and not (from <= at < to) }
  claim succeeds == (from < min(to, length) and leaves_some)
  claim if succeeds {
    every at: Time { result.has(at) == (@has(at) or from <= at < to) }
  }

  if from >= min(to, length) { fail Refusal.empty }
  joined = Span {
    from: @list.first_where(it => it.from <= from <= it.to)?.from else from,
    to: @list.first_where(it => it.from <= to <= it.to)?.to else to,
  }

  if joined.from == 0 and joined.to >= length { fail Refusal.leaves_nothing }
  prove not @has(joined.from - 1) and not @has(joined.to)
  before = @list.filter(it => it.to < from)
  after = @list.filter(it => to < it.from)
  Trims { list: before + [joined] + after }
}

pub fn Trims.without(self, trim: Span) -> Trims {
  claim result.list == @list.filter(it => it != trim)

  Trims { list: @list.filter(it => it != trim) }
}
