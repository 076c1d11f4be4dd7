import ./call { face, screen }
import ./calls { Event, generated, trio }
import ./demos { Edit, frame, motion_of, pin, pins_of }
import ./layout { Layout }
import ./library { Demo }
import ./motion { Segment }
import ./track

// Ana has moved up to the large seat, and the small one is empty.
fn with_empty_seat(from: u8, to: u8) -> Pin {
  var layout = Layout(:featured, [screen("Ana"), face("Ana")])
  layout.give_seat(0, face("Ana"))
  Pin { ..pin(from, to, []), layout }
}

fn any_talk() -> Call {
  trio([each("0:00-0:30 Cy speaks", "0:09-0:21 Ben shares", "0:19-2:00 Ana speaks")])
}

fn expect_held(all: [Segment], from: Time, to: Time, tiles: [Text]) {
  for at in from..to by 333 { expect frame(all, at) == tiles }

  expect frame(all, to - 1) == tiles
}

test "a pin's empty seat stays empty, though others are free to take it" (pace: Pace) {
  all = motion_of(any_talk(), [with_empty_seat(10, 20)], pace)
  expect_held(all, 10_000, 20_000, ["Ana 23,144 1408x792 100%"])
}

test "the stand-ins of a gap are never seen in the pins on either side" (pace: Pace) {
  (call, slow) = (any_talk(), Pace { ..pace, minimum: max(pace.minimum, 2001) })
  pinned = [pin(10, 20, ["Di", "Ana"]), pin(22, 30, ["Ben", "Di"])]
  clips = track.build(call, slow, pins_of(pinned))
  expect clips.any(it => it.span.to == 22_000 and it.origin == :borrowed(has_stand_ins: true))

  all = motion_of(call, pinned, slow)
  expect_held(all, 10_000, 20_000, ["Ana 969,279 928x522 100%"])
  expect_held(all, 22_000, 30_000, ["Ben 23,279 928x522 100%"])
}

test "pins that touch are held, but for one glide at the start of each that differs" (pace: Pace) {
  pinned = [pin(10, 20, ["Ben"]), pin(20, 30, ["Ben"]), with_empty_seat(30, 40)]
  all = motion_of(any_talk(), pinned, pace)
  expect_held(all, 10_000, 30_000, ["Ben 0,0 1920x1080 100%"])
  expect_held(all, 30_000 + pace.glide, 40_000, ["Ana 23,144 1408x792 100%"])
  if pace.glide > 0 {
    expect frame(all, 30_000) == ["Ben 0,0 1920x1080 100%", "Ana 23,144 1408x792 0%"]
  }
}

test "no pin's frames, even in a glide, depend on who speaks or on the other two sliders" (
  events: List<Event>,
  changes: List<Edit>,
  talk: List<Event>,
  before: Pace,
  after: Pace,
) {
  var demo = Demo { id: 1, title: "", log: calls.log_of(events), pace: before }
  for one in [pin(4, 9, ["ana"]), pin(9, 14, ["cy", "ben"])] { demo.overrides.pin(one) }
  for change in changes { demos.apply(edit demo, change) }

  (call, pinned) = (generated(events), demo.overrides.pins.list)
  was = motion_of(call, pinned, before)
  now = motion_of(Call { ..call, speech: generated(talk).speech }, pinned, Pace {
    ..after,
    glide: before.glide,
  })

  for one in pinned {
    expect now.filter(it => it.span.overlaps(one.span))
      == was.filter(it => it.span.overlaps(one.span))
  }
}
