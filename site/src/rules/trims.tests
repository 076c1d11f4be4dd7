import ./calls { seconds }
import ./demos { trims_of }

test "trims that touch or overlap become one" {
  expect trims_of([seconds(10, 20), seconds(20, 30)]).list == [seconds(10, 30)]
  expect trims_of([seconds(40, 50), seconds(10, 20), seconds(25, 26), seconds(15, 40)]).list
    == [seconds(10, 50)]
  expect trims_of([seconds(21, 30), seconds(10, 20)]).list == [seconds(10, 20), seconds(21, 30)]
}

test "a trim is refused if it has none of the demo, or leaves none" {
  opening = trims_of([seconds(0, 20)])
  expect opening.with_trim(30_000, each(30_000, 25_000), 90_000) fails Refusal.empty
  expect opening.with_trim(90_000, 95_000, 90_000) fails Refusal.empty
  expect opening.with_trim(20_000, 90_000, 90_000) fails Refusal.leaves_nothing
  expect opening.with_trim(20_001, 95_000, 90_000).list.size == 2
}

test "restoring a trim leaves the others" {
  expect trims_of([seconds(0, 5), seconds(10, 20)]).without(seconds(0, 5)).list == [seconds(10, 20)]
}
