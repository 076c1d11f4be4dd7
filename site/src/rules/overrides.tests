import ./calls { seconds, trio }
import ./demos { trims_of }
import ./finished
import ./pace { Pace }
import ./timecode

fn pieces(overrides: Overrides, trimmed: [Span] = []) -> List<Clip> {
  call = trio(["0:00-1:00 Ana speaks", "1:00-2:00 Ben speaks"])
  overrides.pieces_of(
    finished.video_of(call, Pace {}, overrides.pins, trims_of(trimmed)).recorded_clips()
  )
}

fn outline(overrides: Overrides) -> List<Text> {
  pieces(overrides).map(clip => {
    mark = if clip.origin is :pinned { "!" } else { "" }
    "{timecode.show(clip.span.from)}{mark} {clip.layout.cast()}"
  })
}

test "a split pins nothing even if it's moved, and joining takes it back" {
  var overrides = Overrides()
  overrides.split(pieces(overrides)[0], 2000)
  expect outline(overrides) == ["0:00 Ana", "0:02 Ana", "1:00 Ben"]
  overrides.move_cut(pieces(overrides)[0], pieces(overrides)[1], 9000)
  expect outline(overrides) == ["0:00 Ana", "0:09 Ana", "1:00 Ben"]
  overrides.join(pieces(overrides)[0], pieces(overrides)[1])
  expect overrides == Overrides()
}

test "both halves of a pin stay pinned, and can be joined again" {
  var overrides = Overrides()
  overrides.pin(demos.pin(10, 30, ["Cy"]))
  overrides.split(pieces(overrides)[1], 12_000)
  expect outline(overrides) == ["0:00 Ana", "0:10! Cy", "0:12! Cy", "0:30 Ana", "1:00 Ben"]
  expect not overrides.can_join(pieces(overrides)[0], pieces(overrides)[1])
  overrides.join(pieces(overrides)[1], pieces(overrides)[2])
  expect outline(overrides) == ["0:00 Ana", "0:10! Cy", "0:30 Ana", "1:00 Ben"]
}

test "moving a cut pins the side that grows, and trims a pin on the other" {
  var overrides = Overrides()
  overrides.move_cut(pieces(overrides)[0], pieces(overrides)[1], 60_000)
  expect overrides == Overrides()
  overrides.move_cut(pieces(overrides)[0], pieces(overrides)[1], 70_000)
  expect outline(overrides) == ["0:00! Ana", "1:10 Ben"]
  overrides.move_cut(pieces(overrides)[0], pieces(overrides)[1], 50_000)
  expect outline(overrides) == ["0:00! Ana", "0:50! Ben"]
}

test "joining at a split on a pin's edge doesn't stretch the pin" {
  var overrides = Overrides()
  drawn_in_another_tab = pieces(overrides)[0]
  overrides.pin(demos.pin(10, 30, ["Cy"]))
  overrides.split(drawn_in_another_tab, 30_000)
  overrides.join(pieces(overrides)[1], pieces(overrides)[2])
  expect outline(overrides) == ["0:00 Ana", "0:10! Cy", "0:30 Ana", "1:00 Ben"]
}

test "moving a cut into the pin after it keeps the rest of that pin" {
  var overrides = Overrides()
  overrides.pin(demos.pin(10, 30, ["Cy"]))
  overrides.move_cut(pieces(overrides)[0], pieces(overrides)[1], 15_000)
  expect outline(overrides) == ["0:00! Ana", "0:15! Cy", "0:30 Ana", "1:00 Ben"]
}

// Cy is pinned from 0:10 to 0:50, and a trim from 0:20 to 0:30 divides that into two pieces.
fn divided_pin() -> (Overrides, List<Clip>) {
  var overrides = Overrides()
  overrides.pin(demos.pin(10, 50, ["Cy"]))
  (overrides, pieces(overrides, [seconds(20, 30)]))
}

test "unpinning or changing one piece of a pin leaves the rest of it" {
  var (overrides, clips) = divided_pin()
  overrides.unpin(clips[1].span)
  expect outline(overrides) == ["0:00 Ana", "0:20! Cy", "0:50 Ana", "1:00 Ben"]
  overrides.pin(demos.pin(30, 50, ["Ben"]))
  expect outline(overrides) == ["0:00 Ana", "0:20! Cy", "0:30! Ben", "0:50 Ana", "1:00 Ben"]
}

test "splitting, joining or moving a cut leaves no cut at the edge of a trim" {
  var (overrides, clips) = divided_pin()
  overrides.move_cut(clips[0], clips[1], 8000)
  overrides.move_cut(clips[2], clips[3], 52_000)
  expect overrides.pins.list == [demos.pin(8, 52, ["Cy"])]
  overrides.split(pieces(overrides, [seconds(20, 30)])[1], 15_000)
  expect overrides.pins.list == [demos.pin(8, 15, ["Cy"]), demos.pin(15, 52, ["Cy"])]
  clips = pieces(overrides, [seconds(20, 30)])
  overrides.join(clips[1], clips[2])
  expect overrides.pins.list == [demos.pin(8, 52, ["Cy"])]
}

type Step = pin(name: calls.Who) | unpin | split | join | move_cut(percent: u8)

test "what's pinned under a trim stays there through every edit" (steps: List<(u8, Step)>) {
  trimmed = [seconds(20, 30), seconds(45, 65)]
  var overrides = Overrides()
  for one in [demos.pin(10, 50, ["Cy"]), demos.pin(52, 55, ["ana"]), demos.pin(60, 80, ["ben"])] {
    overrides.pin(one)
  }

  before = copy overrides.pins
  for (pick, step) in steps {
    clips = pieces(overrides, trimmed)
    clip = clips[Int(pick) % clips.size]
    next = clips.first_where(it => it.span.from == clip.span.to)
    match step {
      :pin(who) => overrides.pin(Pin { ..demos.pin(0, 1, [who.name]), span: clip.span })
      :unpin => overrides.unpin(clip.span)
      :split => if clip.span.length() > 1 {
        overrides.split(clip, (clip.span.from + clip.span.to) / 2)
      }
      :join => if next is some(right) and overrides.can_join(clip, right) {
        overrides.join(clip, right)
      }
      :move_cut(percent) => if next is some(right) {
        overrides.move_cut(
          clip,
          right,
          clip.span.from + 1 + (right.span.to - clip.span.from - 2) * percent / 255,
        )
      }
    }
  }

  for at in [20_000, 29_999, 45_000, 49_999, 50_000, 52_000, 55_000, 60_000, 64_999] {
    expect overrides.pins.list.first_where(it => it.span.has(at))?.layout
      == before.list.first_where(it => it.span.has(at))?.layout
  }
}
