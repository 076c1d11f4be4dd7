part of motion

spec fn has_all_of(moves: [Move], layout: Layout) -> Bool {
  every seat in layout.seats {
    seat is none or any move in moves { move.source == seat }
  }
}

spec fn is_lit_by_who_is_there(segment: Segment, call: Call) -> Bool {
  any a in segment.moves {
    any b in segment.moves {
      make_a_whole(a, b)
        and call.has_picture(a.source, segment.span)
        and call.has_picture(b.source, segment.span)
    }
  }
}

// The piece has each of the segment's tiles that's there, and those at rest are as they were.
spec fn is_piece_of(piece: Segment, segment: Segment, call: Call) -> Bool {
  has_everyone = every feed in call.feeds {
    if feed.span.overlaps(piece.span) and has_move(segment.moves, feed.source) {
      has_move(piece.moves, feed.source)
    }
  }

  has_everyone
    and if are_at_rest_and_apart(segment.moves) {
      every move in piece.moves { segment.moves.has(move) }
    }
}
