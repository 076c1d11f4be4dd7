// Where each tile is at each moment. The preview and the export are both made from these segments,
// so what an organizer sees is what they get.
import ./call { Call, Source }
import ./layout { Layout, Tile }
import ./pace { Glide }
import ./seats { Rect, are_apart }
import ./span { Span, Time }
import ./track { Clip }

// `opacity` is a percentage.
pub data Pose { rect: Rect, opacity: Int = 100 }

pub data Move { source: Source, start: Pose, end: Pose }

// `moves` are in the order in which they're painted.
pub data Segment { span: Span, is_settled: Bool, moves: List<Move> }

pub fn segments(call: Call, clips: [Clip], glide: Glide) -> List<Segment> {
  // Nobody appears before joining or after leaving, even if a pin asks for them.
  claim every segment in result { shows_only_who_is_there(segment, call) }
  claim every segment in result {
    if segment.is_settled { are_at_rest_and_apart(segment.moves) }
  }

  var all = List<Segment>()
  for index in 0..clips.size {
    for planned in plan(call, clips, index, glide) { all.append(without_absent(planned, call)) }
  }

  all
}

spec fn shows_only_who_is_there(segment: Segment, call: Call) -> Bool {
  every move in segment.moves { call.has_picture(move.source, segment.span) }
}

spec fn are_at_rest_and_apart(moves: [Move]) -> Bool {
  every j in 0..moves.size {
    moves[j].start == moves[j].end
      and every i in 0..j { are_apart(moves[i].start.rect, moves[j].start.rect) }
  }
}

// A glide begins with its clip, except that one into a pin is over before the pin begins. Otherwise
// a rebuild would change how the pin's first frames look.
fn plan(call: Call, clips: [Clip], index: Size, glide: Glide) -> List<Segment> {
  claim every segment in result {
    if segment.is_settled { are_at_rest_and_apart(segment.moves) }
  }

  clip = clips[index]
  length = min(glide, clip.span.length() / 3)
  var (from, to) = (clip.span.from, clip.span.to)
  var opening = List<Segment>(), closing = List<Segment>()
  if length > 0 and index > 0 and glide_between(clips[index - 1], clip) == :after_cut {
    span = Span { from, to: from + length }
    if can_glide(call, span, clips[index - 1].layout, clip.layout) {
      opening.push(gliding(span, clips[index - 1].layout, clip.layout))
      from = span.to
    }
  }

  if length > 0
      and clips.get(index + 1) is some(next)
      and glide_between(clip, next) == :before_cut {
    span = Span { from: to - length, to }
    if can_glide(call, span, clip.layout, next.layout) {
      closing.push(gliding(span, clip.layout, next.layout))
      to = span.from
    }
  }

  opening + [settled(Span { from, to }, clip.layout)] + closing
}

type Timing = before_cut | after_cut

fn glide_between(earlier: Clip, later: Clip) -> Timing? {
  if earlier.layout == later.layout { return none }
  if later.origin is :pinned and earlier.origin is not :pinned { :before_cut } else { :after_cut }
}

// Without a picture on each side, a glide would fade from or to black, so the change is a cut.
fn can_glide(call: Call, span: Span, before: Layout, after: Layout) -> Bool {
  before.has_picture(call, span) and after.has_picture(call, span)
}

fn settled(span: Span, layout: Layout) -> Segment {
  claim are_at_rest_and_apart(result.moves)

  moves = layout.tiles().map(tile => {
    Move { source: tile.source, start: Pose { rect: tile.rect }, end: Pose { rect: tile.rect } }
  })

  Segment { span, is_settled: true, moves }
}

// Tiles that come or go fade where they are, and those that stay glide over them, largest first.
fn gliding(span: Span, before: Layout, after: Layout) -> Segment {
  claim not result.is_settled

  var fading = List<Move>(), staying = List<Move>()
  for Tile { source, rect } in before.tiles() {
    if after.shows(source) { continue }
    fading.push(Move { source, start: Pose { rect }, end: Pose { rect, opacity: 0 } })
  }

  for Tile { source, rect } in after.tiles() {
    if before.rect_of(source) is some(was) {
      staying.push(Move { source, start: Pose { rect: was }, end: Pose { rect } })
    } else {
      fading.push(Move { source, start: Pose { rect, opacity: 0 }, end: Pose { rect } })
    }
  }

  Segment { span, is_settled: false, moves: fading + staying }
}

// Cuts the segment wherever one of its sources comes or goes. An absent source's seat stays empty.
fn without_absent(segment: Segment, call: Call) -> List<Segment> {
  claim every piece in result {
    shows_only_who_is_there(piece, call) and piece.is_settled == segment.is_settled
  }

  claim if are_at_rest_and_apart(segment.moves) {
    every piece in result { are_at_rest_and_apart(piece.moves) }
  }

  shown = call.feeds.filter(feed => segment.moves.any(move => move.source == feed.source))
  segment.span.cut_at(shown.flat_map(feed => [feed.span.from, feed.span.to])).map(span => {
    moves = segment.moves.filter(move => call.has_picture(move.source, span)).map(move => {
      Move {
        ..move,
        start: move.pose_at(span.from, segment.span),
        end: move.pose_at(span.to, segment.span),
      }
    })

    Segment { span, is_settled: segment.is_settled, moves }
  })
}

// Where the tile is at a moment of its segment. It eases in and out by the smoothstep curve.
pub fn Move.pose_at(self, at: Time, span: Span) -> Pose {
  claim if @start == @end { result == @start }

  if @start == @end { return @start }
  elapsed = F64(at - span.from) / F64(span.length())
  progress = elapsed * elapsed * (3.0 - 2.0 * elapsed)
  (a, b) = (@start.rect, @end.rect)
  rect = Rect {
    x: blend(a.x, b.x, progress),
    y: blend(a.y, b.y, progress),
    width: blend(a.width, b.width, progress),
    height: blend(a.height, b.height, progress),
  }

  Pose { rect, opacity: blend(@start.opacity, @end.opacity, progress) }
}

fn blend(start: Int, end: Int, progress: F64) -> Int {
  start + ((F64(end - start) * progress).round().to_int() else panic("progress is a fraction"))
}
