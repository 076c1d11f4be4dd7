import ./calls { trio }

fn cast(shape: Shape, events: [Text], guests: [Text] = []) -> Text? {
  fill(shape, Call { ..trio(events), guests }, Span { from: 20_000, to: 40_000 })?.cast()
}

test "whoever speaks most in the range comes first" {
  events: List<Text> = ["0:00-0:25 Ben speaks", "0:25-0:40 Cy speaks", "0:00 Ana shares"]
  expect cast(:single, events) == "Cy"
  expect cast(:pair, events) == "Cy, Ben"
  expect cast(:slides_and_face, events) == "Ana’s screen, Cy"
  expect cast(:slides_and_grid, events) == "Ana’s screen, Cy, Ben, Ana"
}

test "a shape can't be had without its screen or its people" {
  expect cast(each(Shape.slides, Shape.slides_and_grid), ["0:40 Ana shares"]) is none
  expect cast(:grid, ["0:20 Cy leaves"]) is none
}

test "a listener who leaves partway is shown only if the shape needs them" {
  expect cast(:spotlight, ["0:30 Ana leaves"]) == "Ben, Cy"
  expect cast(:grid, ["0:30 Ana leaves"]) == "Ben, Cy, Ana"
}

test "a guest is left out unless they speak in the range, however briefly" {
  outside: List<Text> = ["0:00-0:20 Ana speaks", "0:40-0:50 Ana speaks"]
  expect cast(:spotlight, outside, guests: ["Ana"]) == "Ben, Cy"
  expect cast(:grid, outside, guests: ["Ana"]) is none
  expect cast(:grid, ["0:39.9-0:40.1 Ana speaks"], guests: ["Ana"]) == "Ana, Ben, Cy"
  expect cast(:single, [], guests: ["Ana", "Ben", "Cy"]) is none
}

test "a silent guest's screen is offered, without their face" {
  expect cast(:slides_and_grid, ["0:00 Ana shares"], guests: ["Ana"]) == "Ana’s screen, Ben, Cy"
}
