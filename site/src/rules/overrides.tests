import ./calls { trio }
import ./pace { Pace }
import ./timecode

fn pieces(overrides: Overrides) -> List<Clip> {
  call = trio(["0:00-1:00 Ana speaks", "1:00-2:00 Ben speaks"])
  overrides.pieces_of(track.build(call, Pace {}, overrides.pins))
}

fn outline(overrides: Overrides) -> List<Text> {
  pieces(overrides).map(clip => {
    mark = if clip.origin is :pinned { "!" } else { "" }
    "{timecode.show(clip.span.from)}{mark} {clip.layout.cast()}"
  })
}

test "a split pins nothing even if it's moved, and joining takes it back" {
  var overrides = Overrides()
  overrides.split(pieces(overrides)[0], 2000)
  expect outline(overrides) == ["0:00 Ana", "0:02 Ana", "1:00 Ben"]
  overrides.move_cut(pieces(overrides)[0], pieces(overrides)[1], 9000)
  expect outline(overrides) == ["0:00 Ana", "0:09 Ana", "1:00 Ben"]
  overrides.join(pieces(overrides)[0], pieces(overrides)[1])
  expect overrides == Overrides()
}

test "both halves of a pin stay pinned, and can be joined again" {
  var overrides = Overrides()
  overrides.pin(track.pin(10, 30, ["Cy"]))
  overrides.split(pieces(overrides)[1], 12_000)
  expect outline(overrides) == ["0:00 Ana", "0:10! Cy", "0:12! Cy", "0:30 Ana", "1:00 Ben"]
  expect not overrides.can_join(pieces(overrides)[0], pieces(overrides)[1])
  overrides.join(pieces(overrides)[1], pieces(overrides)[2])
  expect outline(overrides) == ["0:00 Ana", "0:10! Cy", "0:30 Ana", "1:00 Ben"]
}

test "moving a cut pins the side that grows, and trims a pin on the other" {
  var overrides = Overrides()
  overrides.move_cut(pieces(overrides)[0], pieces(overrides)[1], 60_000)
  expect overrides == Overrides()
  overrides.move_cut(pieces(overrides)[0], pieces(overrides)[1], 70_000)
  expect outline(overrides) == ["0:00! Ana", "1:10 Ben"]
  overrides.move_cut(pieces(overrides)[0], pieces(overrides)[1], 50_000)
  expect outline(overrides) == ["0:00! Ana", "0:50! Ben"]
}

test "joining at a split on a pin's edge doesn't stretch the pin" {
  var overrides = Overrides()
  drawn_in_another_tab = pieces(overrides)[0]
  overrides.pin(track.pin(10, 30, ["Cy"]))
  overrides.split(drawn_in_another_tab, 30_000)
  overrides.join(pieces(overrides)[1], pieces(overrides)[2])
  expect outline(overrides) == ["0:00 Ana", "0:10! Cy", "0:30 Ana", "1:00 Ben"]
}

test "moving a cut into the pin after it keeps the rest of that pin" {
  var overrides = Overrides()
  overrides.pin(track.pin(10, 30, ["Cy"]))
  overrides.move_cut(pieces(overrides)[0], pieces(overrides)[1], 15_000)
  expect outline(overrides) == ["0:00! Ana", "0:15! Cy", "0:30 Ana", "1:00 Ben"]
}
