// What the trims leave of a recording, and how its time maps to the finished video's and back.
import ./span { Span, Time }
import ./trims { Trims }

// A stretch of the recording, and where it begins in the finished video.
pub data Range { source: Span, from: Time } where from <= source.from

pub fn Range.to(self) -> Time { @from + @source.length() }

// Where a moment of the range was in the recording.
pub spec fn Range.source_of(self, at: Int) -> Int { @source.from + at - @from }

pub type Kept { pub readonly ranges: List<Range> }
  // The finished video is the ranges, end to end and in the order in which they were recorded.
  claim every i in 0..@ranges.size {
    @ranges[i].from == if i == 0 { 0 } else { @ranges[i - 1].to() }
  }
  claim every j in 0..@ranges.size {
    every i in 0..j {
      @ranges[i].source.to < @ranges[j].source.from and @ranges[i].to() <= @ranges[j].from
    }
  }

pub fn Kept.new(trims: Trims, length: Time) -> Kept {
  // Every untrimmed moment of the demo is kept, and no other.
  claim every at: Time { result.has(at) == (at < length and not trims.has(at)) }
  claim if trims.list.is_empty() and length > 0 {
    result.ranges is [only] and only.source == Span { from: 0, to: length }
  }

  var ranges = List<Range>(), from: Time = 0
  for trim in trims.list {
    if Span.between(from, min(trim.from, length)) is some(source) {
      ranges.push(Range { source, from: end_of(ranges) })
    }

    from = trim.to
  }

  if Span.between(from, length) is some(source) {
    ranges.push(Range { source, from: end_of(ranges) })
  }

  Kept { ranges }
}

fn end_of(ranges: [Range]) -> Time { ranges.last()?.to() else 0 }

// The length of the finished video.
pub fn Kept.length(self) -> Time { end_of(@ranges) }

pub spec fn Kept.has(self, recorded: Int) -> Bool {
  any range in @ranges { range.source.has(recorded) }
}

// A moment that's trimmed maps to its seam.
pub fn Kept.finished_time(self, recorded: Time) -> Time {
  claim result <= @length()
  claim every range in @ranges {
    every at in range.from..range.to() { (result <= at) == (recorded <= range.source_of(at)) }
  }

  range = @ranges.last_where(it => it.source.from <= recorded) else return 0
  min(range.from + recorded - range.source.from, range.to())
}

// A seam maps to the moment after its trim, and the end to where the last range ends.
pub fn Kept.recorded_time(self, finished: Time) -> Time {
  claim finished >= @length() or any range in @ranges {
    range.from <= finished < range.to() and result == range.source_of(finished)
  }

  range = @ranges.last_where(it => it.from <= finished) else return 0
  range.source.from + min(finished - range.from, range.source.length())
}

// Where the kept parts of a span of the recording are in the finished video, if it has any.
pub fn Kept.finished_span(self, recorded: Span) -> Span? {
  claim every range in @ranges {
    every at in range.from..range.to() {
      (result is some(span) and span.has(at)) == recorded.has(range.source_of(at))
    }
  }

  Span.between(@finished_time(recorded.from), @finished_time(recorded.to))
}

// The parts of the recording that make up a span of the finished video.
pub fn Kept.recorded_spans(self, finished: Span) -> List<Span> {
  claim every span in result {
    any range in @ranges { range.source.covers(span) }
  }

  claim every range in @ranges {
    every at in range.from..range.to() {
      finished.has(at) == any span in result { span.has(range.source_of(at)) }
    }
  }

  @ranges.filter_map(range => {
    shared = try finished.shared_with(Span { from: range.from, to: range.to() })
    skipped = range.source.from - range.from
    Span { from: shared.from + skipped, to: shared.to + skipped }
  })
}

// A later moment of the recording is never earlier in the finished video.
pub proof fn keeps_order(kept: Kept) {
  claim every earlier: Time {
    every later: Time {
      earlier > later or kept.finished_time(earlier) <= kept.finished_time(later)
    }
  }
}

// Each moment of the finished video comes from one of the ranges.
pub proof fn has_no_gap(kept: Kept) {
  claim every at in 0..kept.length() {
    any range in kept.ranges { range.from <= at < range.to() }
  }
}
