// The terms in which `segments` makes its claims.
part of motion

pub spec fn shows_only_who_is_there(segment: Segment, call: Call) -> Bool {
  every move in segment.moves { call.has_picture(move.source, segment.span) }
}

pub spec fn are_at_rest_and_apart(moves: [Move]) -> Bool {
  every j in 0..moves.size {
    moves[j].start == moves[j].end
      and every i in 0..j { are_apart(moves[i].start.rect, moves[j].start.rect) }
  }
}

// The segments are in order, and fill the time from `from` to `to` with no gap or overlap.
pub spec fn fill(all: [Segment], from: Int, to: Int) -> Bool {
  is_inside = every segment in all { from <= segment.span.from and segment.span.to <= to }
  has_no_gap = every at in from..to {
    any segment in all { segment.span.has(at) }
  }

  from <= to and is_inside and has_no_gap and every j in 0..all.size {
    every i in 0..j { all[i].span.to <= all[j].span.from }
  }
}

// Everyone in the layout who's there is drawn. Once the tiles have settled, there are no others,
// and each is in its seat and fully opaque.
pub spec fn draws(segment: Segment, layout: Layout, call: Call) -> Bool {
  has_everyone = every feed in call.feeds {
    if feed.span.overlaps(segment.span) and layout.shows(feed.source) {
      has_move(segment.moves, feed.source)
    }
  }

  has_everyone
    and if segment.is_settled {
      every move in segment.moves { is_seated(move, layout) }
    }
}

pub spec fn is_seated(move: Move, layout: Layout) -> Bool {
  move.start == move.end
    and move.start.opacity == 100
    and layout.seats_at(move.source, move.start.rect)
}

pub spec fn is_timed_right(
  segment: Segment,
  call: Call,
  clips: [Clip],
  index: Int,
  glide: Glide,
) -> Bool {
  require 0 <= index < clips.size

  every at in segment.span.from..segment.span.to {
    segment.is_settled != is_gliding(call, clips, index, glide, at)
  }
}

// Whether tiles glide at this moment of the clip at `index`. Any other change is a plain cut.
pub spec fn is_gliding(call: Call, clips: [Clip], index: Int, glide: Glide, at: Int) -> Bool {
  require 0 <= index < clips.size

  clip = clips[index]
  (from, to) = (clip.span.from, clip.span.to)
  length = min(glide, (to - from) / 3)
  if at < from + length {
    index > 0
      and not is_into_pin(clips[index - 1], clip)
      and may_glide(call, clips[index - 1].layout, clip.layout, from, from + length)
  } else {
    at >= to - length
      and index + 1 < clips.size
      and is_into_pin(clip, clips[index + 1])
      and may_glide(call, clip.layout, clips[index + 1].layout, to - length, to)
  }
}

spec fn is_into_pin(earlier: Clip, later: Clip) -> Bool {
  earlier.origin is not :pinned and later.origin is :pinned
}

// The layouts differ, and each has a tile with a picture for all of that time.
spec fn may_glide(call: Call, before: Layout, after: Layout, from: Int, to: Int) -> Bool {
  before != after and has_picture(before, call, from, to) and has_picture(after, call, from, to)
}

spec fn has_picture(layout: Layout, call: Call, from: Int, to: Int) -> Bool {
  any feed in call.feeds {
    layout.shows(feed.source) and feed.span.from <= from and to <= feed.span.to
  }
}

// One tile stays opaque, or one fades in just as fast as another fades out.
pub spec fn is_lit(moves: [Move]) -> Bool {
  any a in moves {
    any b in moves { make_a_whole(a, b) }
  }
}

spec fn make_a_whole(a: Move, b: Move) -> Bool {
  (a.start.opacity == 100 and a.end.opacity == 100)
    or (a.start.opacity + b.start.opacity == 100 and a.end.opacity + b.end.opacity == 100)
}

pub proof fn stays_half_opaque(segment: Segment, at: Time) {
  require is_lit(segment.moves)
  claim if every move in segment.moves { move.pose_at(at, segment.span) returns _ } {
    any move in segment.moves { move.pose_at(at, segment.span).opacity >= 50 }
  }
}

pub spec fn has_move(moves: [Move], source: Source) -> Bool {
  any move in moves { move.source == source }
}
