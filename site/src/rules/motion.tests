import ./calls { Event, generated, trio }
import ./demos { frame, motion_of, pin, pins_of }
import ./pace { Pace }
import ./timecode

test "a tile that stays glides, and one that arrives fades in" {
  all = motion_of(trio([]), [pin(0, 10, ["Ana"]), pin(10, 20, ["Ben", "Ana"])])
  expect frame(all, 10_000) == ["Ben 23,279 928x522 0%", "Ana 0,0 1920x1080 100%"]
  expect frame(all, 10_200) == ["Ben 23,279 928x522 16%", "Ana 151,44 1765x993 100%"]
  expect frame(all, 10_800) == ["Ben 23,279 928x522 100%", "Ana 969,279 928x522 100%"]
}

test "someone who's pinned is shown only while they're in the call" {
  all = motion_of(trio(["0:12 Ben leaves", "0:15 Ben joins"]), [pin(10, 20, ["Ben", "Ana"])])
  expect frame(all, each(11_999, 15_000)).size == 2
  expect frame(all, each(12_000, 14_999)) == ["Ana 969,279 928x522 100%"]
}

test "someone who leaves during a glide is gone at once" {
  all = motion_of(trio(["0:10.4 Ana leaves"]), [pin(0, 10, ["Ana", "Cy"]), pin(10, 20, ["Ben"])])
  expect frame(all, 10_399).size == 3
  expect frame(all, 10_400) == ["Cy 969,279 928x522 50%", "Ben 0,0 1920x1080 50%"]
}

test "a change is a plain cut if either side lacks a picture for some of the glide" {
  event = each("0:10.4 Ana leaves", "0:10.799 Ana leaves", "0:10.799 Ben leaves")
  all = motion_of(trio([event]), [pin(0, 10, ["Ana"]), pin(10, 20, ["Ben"])])
  expect frame(all, 9999) == ["Ana 0,0 1920x1080 100%"]
  expect frame(all, each(10_000, 10_400)) == ["Ben 0,0 1920x1080 100%"]
}

test "a picture that lasts just as long as the glide is enough" {
  event = each("0:10.8 Ana leaves", "0:10.8 Ben leaves")
  all = motion_of(trio([event]), [pin(0, 10, ["Ana"]), pin(10, 20, ["Ben"])])
  expect frame(all, 10_400) == ["Ana 0,0 1920x1080 50%", "Ben 0,0 1920x1080 50%"]
}

test "a change from or to an empty frame is a plain cut" {
  expect motion_of(trio([]), [pin(10, 20, [])]).all(segment => segment.is_settled)
}

test "every frame of a pinned range is the same after a rebuild" (pace: Pace) {
  talk = each("0:00-0:30 Cy speaks", "0:09-0:21 Ben shares", "0:19-2:00 Ana speaks")
  all = motion_of(trio([talk]), [pin(10, 20, ["Ben", "Ana"])], pace)
  for at in 10_000..20_000 by 333 {
    expect frame(all, at) == ["Ben 23,279 928x522 100%", "Ana 969,279 928x522 100%"]
  }
}

test "the segments cover the track, and leave out nobody who's there" (
  events: List<Event>,
  pace: Pace,
) {
  call = generated(events)
  clips = track.build(call, pace, pins_of([pin(9, 14, ["cy", "ana"]), pin(14, 15, ["di"])]))
  var reached = 0
  for segment in segments(call, clips, pace.glide) {
    expect segment.span.from == reached
    reached = segment.span.to
    clip = clips.first_where(it => it.span.covers(segment.span)) else panic("it's in one clip")
    present = call.feeds_at(segment.span.from).map(feed => feed.source)
    for tile in clip.layout.tiles().filter(it => present.has(it.source)) {
      move = segment.moves.first_where(it => it.source == tile.source) else panic("it's missing")
      expect move.start.rect == tile.rect or not segment.is_settled
    }
  }

  expect reached == track.end_of(clips)
}

test "no tile jumps during a glide, even one that's cut by a coming or a going" (
  leaves: u8,
  away: u8,
) {
  (left, back) = (10_000 + Int(leaves) * 4, 10_001 + (Int(leaves) + away) * 4)
  call = trio(["{timecode.show(left)} Cy leaves", "{timecode.show(back)} Cy joins"])
  all = motion_of(call, [pin(0, 10, ["Ana", "Cy"]), pin(10, 120, ["Cy", "Ben", "Ana"])])
  for index in 1..all.size {
    for move in all[index].moves {
      was = all[index - 1].moves.first_where(it => it.source == move.source) else continue
      expect move.start == was.end
    }
  }
}
