import ./calls { seconds }
import ./demos { trims_of }

test "a time maps to the finished video and back, and a trimmed one maps to its seam" {
  kept = Kept(trims_of([seconds(0, 5), seconds(28, 42), seconds(80, 200)]), 90_000)
  expect kept.length() == 61_000
  expect [0, 6000, 28_000, 35_000, 43_000, 85_000].map(at => kept.finished_time(at))
    == [0, 1000, 23_000, 23_000, 24_000, 61_000]
  expect [0, 22_999, 23_000, 61_000].map(at => kept.recorded_time(at))
    == [5000, 27_999, 42_000, 80_000]
  expect kept.finished_span(seconds(30, 40)) is none
  expect kept.recorded_spans(seconds(20, 30)) == [seconds(25, 28), seconds(42, 49)]
}

test "a trim beyond the end does nothing, and one that covers the demo leaves nothing" {
  expect Kept(trims_of([seconds(90, 95)]), 90_000) == Kept(Trims(), 90_000)
  expect Kept(trims_of([seconds(0, 20)]), 15_000).ranges == []
}

type Moment = Int where 0 <= it <= 40

test "the mapping agrees with a plain list of the untrimmed moments" (
  ends: List<(Moment, Moment)>,
  length: Moment,
) {
  spans = ends.filter_map(((from, to)) => Span.between(from, min(to, from + 6)))
  kept = Kept(trims_of(spans), length)
  moments = List.filled_by(length, at => at).filter(at => not spans.any(it => it.has(at)))
  expect kept.length() == moments.size
  for index, at in moments { expect kept.recorded_time(index) == at }
  for at in 0..45 {
    expect kept.finished_time(at) == moments.count(it => it < at)
  }
}
