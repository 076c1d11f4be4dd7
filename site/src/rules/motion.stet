// Where each tile is at each moment. The preview and the export are both made from these segments,
// so what an organizer sees is what they get.
import ./call { Call, Source }
import ./layout { Layout, Tile }
import ./pace { Glide }
import ./seats { Rect, are_apart }
import ./span { Span, Time }
import ./track { Clip }

part motion_rules
part proofs/motion

// `opacity` is a percentage.
pub data Pose { rect: Rect, opacity: Int = 100 }

pub data Move { source: Source, start: Pose, end: Pose }

// `moves` are in the order in which they're painted.
pub data Segment { span: Span, is_settled: Bool, moves: List<Move> }

pub fn segments(call: Call, clips: [Clip], glide: Glide) -> List<Segment> {
  // Nobody appears before joining or after leaving, even if a pin asks for them.
  claim every segment in result { shows_only_who_is_there(segment, call) }
  claim every segment in result {
    if segment.is_settled { are_at_rest_and_apart(segment.moves) }
  }

  // Each moment of the track is in just one segment, which draws that moment's clip.
  claim if track.is_unbroken(clips) { fill(result, 0, track.end_of(clips)) }
  claim every segment in result {
    any index, clip in clips {
      clip.span.covers(segment.span)
        and draws(segment, clip.layout, call)
        and is_timed_right(segment, call, clips, index, glide)
    }
  }

  // No glide passes through black. See `stays_half_opaque`.
  claim every segment in result { segment.is_settled or is_lit(segment.moves) }

  var all = List<Segment>()
  for index in 0..clips.size {
    invariant if track.is_unbroken(clips) { fill(all, 0, track.end_of(clips[..index])) }

    all.append(segments_of(call, clips, index, glide))
  }

  all
}

fn segments_of(call: Call, clips: [Clip], index: Size, glide: Glide) -> List<Segment> {
  require index < clips.size
  claim fill(result, clips[index].span.from, clips[index].span.to)
  claim every segment in result {
    shows_only_who_is_there(segment, call)
      and draws(segment, clips[index].layout, call)
      and if segment.is_settled { are_at_rest_and_apart(segment.moves) }
  }

  claim every segment in result { is_timed_right(segment, call, clips, index, glide) }
  claim every segment in result { segment.is_settled or is_lit(segment.moves) }

  planned = plan(call, clips, index, glide)
  var all = List<Segment>()
  for done, segment in planned {
    invariant fill(
      all,
      clips[index].span.from,
      if done == 0 { clips[index].span.from } else { planned[done - 1].span.to },
    )

    all.append(without_absent(segment, call))
  }

  all
}

// A glide begins with its clip, except that one into a pin is over before the pin begins. Otherwise
// a rebuild would change how the pin's first frames look.
fn plan(call: Call, clips: [Clip], index: Size, glide: Glide) -> List<Segment> {
  require index < clips.size
  claim every segment in result {
    if segment.is_settled { are_at_rest_and_apart(segment.moves) }
  }

  claim result.size > 0 and result[0].span.from == clips[index].span.from
  claim result[result.size - 1].span.to == clips[index].span.to
  claim every i in 1..result.size { result[i].span.from == result[i - 1].span.to }
  claim every segment in result {
    has_all_of(segment.moves, clips[index].layout)
      and if segment.is_settled {
        every move in segment.moves { is_seated(move, clips[index].layout) }
      }
  }

  claim every segment in result { is_timed_right(segment, call, clips, index, glide) }
  claim every segment in result { segment.is_settled or is_lit_by_who_is_there(segment, call) }

  clip = clips[index]
  length = min(glide, clip.span.length() / 3)
  var (from, to) = (clip.span.from, clip.span.to)
  var opening = List<Segment>(), closing = List<Segment>()
  if length > 0 and index > 0 and glide_between(clips[index - 1], clip) == :after_cut {
    span = Span { from, to: from + length }
    if can_glide(call, span, clips[index - 1].layout, clip.layout) {
      opening.push(gliding(span, clips[index - 1].layout, clip.layout))
      from = span.to
    }
  }

  if length > 0
      and clips.get(index + 1) is some(next)
      and glide_between(clip, next) == :before_cut {
    span = Span { from: to - length, to }
    if can_glide(call, span, clip.layout, next.layout) {
      closing.push(gliding(span, clip.layout, next.layout))
      to = span.from
    }
  }

  opening + [settled(Span { from, to }, clip.layout)] + closing
}

type Timing = before_cut | after_cut

fn glide_between(earlier: Clip, later: Clip) -> Timing? {
  if earlier.layout == later.layout { return none }
  if later.origin is :pinned and earlier.origin is not :pinned { :before_cut } else { :after_cut }
}

// Without a picture on each side, a glide would fade from or to black, so the change is a cut.
fn can_glide(call: Call, span: Span, before: Layout, after: Layout) -> Bool {
  claim result
    == (has_picture(before, call, span.from, span.to)
      and has_picture(after, call, span.from, span.to))

  before.has_picture(call, span) and after.has_picture(call, span)
}

fn settled(span: Span, layout: Layout) -> Segment {
  claim are_at_rest_and_apart(result.moves)
  claim result.span == span and result.is_settled and has_all_of(result.moves, layout)
  claim every move in result.moves { is_seated(move, layout) }

  moves = layout.tiles().map(tile => {
    Move { source: tile.source, start: Pose { rect: tile.rect }, end: Pose { rect: tile.rect } }
  })

  Segment { span, is_settled: true, moves }
}

// Tiles that come or go fade where they are, and those that stay glide over them, largest first.
fn gliding(span: Span, before: Layout, after: Layout) -> Segment {
  claim not result.is_settled and result.span == span
  claim has_all_of(result.moves, after)
  claim has_all_of(result.moves, before)
  claim every move in result.moves {
    is_shown_as_in(before, move.source, move.start, move.end)
      and is_shown_as_in(after, move.source, move.end, move.start)
  }

  claim every call: Call {
    if has_picture(before, call, span.from, span.to)
        and has_picture(after, call, span.from, span.to) {
      is_lit_by_who_is_there(result, call)
    }
  }

  var fading = List<Move>(), staying = List<Move>()
  (old_tiles, new_tiles) = (before.tiles(), after.tiles())
  for done, Tile { source, rect } in old_tiles {
    invariant every i in 0..done {
      after.shows(old_tiles[i].source) or has_move(fading, old_tiles[i].source)
    }

    if after.shows(source) { continue }
    fading.push(Move { source, start: Pose { rect }, end: Pose { rect, opacity: 0 } })
  }

  for Tile { source, rect } in new_tiles {
    if before.rect_of(source) is some(was) {
      staying.push(Move { source, start: Pose { rect: was }, end: Pose { rect } })
    } else {
      fading.push(Move { source, start: Pose { rect, opacity: 0 }, end: Pose { rect } })
    }
  }

  moves = fading + staying
  prove every tile in new_tiles { has_move(moves, tile.source) }
  prove every tile in old_tiles { has_move(moves, tile.source) }
  Segment { span, is_settled: false, moves }
}

// At each end of a glide, a tile is in its seat. If it has none there, it's invisible.
spec fn is_shown_as_in(layout: Layout, source: Source, pose: Pose, other_end: Pose) -> Bool {
  if layout.shows(source) {
    pose.opacity == 100 and layout.seats_at(source, pose.rect)
  } else {
    pose.opacity == 0 and other_end == Pose { rect: pose.rect }
  }
}

// Cuts the segment wherever one of its sources comes or goes. An absent source's seat stays empty.
fn without_absent(segment: Segment, call: Call) -> List<Segment> {
  claim every piece in result {
    shows_only_who_is_there(piece, call) and piece.is_settled == segment.is_settled
  }

  claim if are_at_rest_and_apart(segment.moves) {
    every piece in result { are_at_rest_and_apart(piece.moves) }
  }

  claim fill(result, segment.span.from, segment.span.to)
  claim every piece in result { is_piece_of(piece, segment, call) }
  claim if is_lit_by_who_is_there(segment, call) {
    every piece in result { is_lit(piece.moves) }
  }

  shown = call.feeds.filter(feed => segment.moves.any(move => move.source == feed.source))
  spans = segment.span.cut_at(shown.flat_map(feed => [feed.span.from, feed.span.to]))
  spans.map(span => segment.piece(span, call))
}

// A part of the segment, with only the tiles that have a picture throughout it.
fn Segment.piece(self, span: Span, call: Call) -> Segment {
  claim result.span == span and result.is_settled == @is_settled
  claim shows_only_who_is_there(result, call)
  claim every move in @moves {
    if call.has_picture(move.source, span) { has_move(result.moves, move.source) }
  }

  claim if are_at_rest_and_apart(@moves) {
    are_at_rest_and_apart(result.moves) and every move in result.moves { @moves.has(move) }
  }

  claim if @span.covers(span) and is_lit_by_who_is_there(self, call) { is_lit(result.moves) }

  present = @moves.filter(move => call.has_picture(move.source, span))
  Segment { span, is_settled: @is_settled, moves: present.map(move => move.during(span, @span)) }
}

fn Move.during(self, part: Span, whole: Span) -> Move {
  claim result.source == @source and if @start == @end { result == self }
  claim result.start.opacity == blend(@start.opacity, @end.opacity, part.from, whole)
  claim result.end.opacity == blend(@start.opacity, @end.opacity, part.to, whole)

  Move { ..self, start: @pose_at(part.from, whole), end: @pose_at(part.to, whole) }
}

// Where the tile is at a moment of its segment.
pub fn Move.pose_at(self, at: Time, span: Span) -> Pose {
  claim if @start == @end { result == @start }
  claim result.opacity == blend(@start.opacity, @end.opacity, at, span)

  if @start == @end { return @start }
  (a, b) = (@start.rect, @end.rect)
  rect = Rect {
    x: blend(a.x, b.x, at, span),
    y: blend(a.y, b.y, at, span),
    width: blend(a.width, b.width, at, span),
    height: blend(a.height, b.height, at, span),
  }

  Pose { rect, opacity: blend(@start.opacity, @end.opacity, at, span) }
}

// A rise and a fall are rounded alike, so the two sides of a fade always add up to a whole.
fn blend(start: Int, end: Int, at: Time, span: Span) -> Int {
  if start == end { return start }
  if start < end {
    start + eased(end - start, at, span)
  } else {
    start - eased(start - end, at, span)
  }
}

// How much of the distance is behind at that moment. It eases in and out by the smoothstep curve.
fn eased(distance: Int, at: Time, span: Span) -> Int {
  elapsed = F64(at - span.from) / F64(span.length())
  progress = elapsed * elapsed * (3.0 - 2.0 * elapsed)
  (F64(distance) * progress).round().to_int() else panic("progress is a fraction")
}
