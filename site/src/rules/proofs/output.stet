part of output

// The segment's first `count` moves are in the map.
spec fn is_filed(segment: Segment, count: Int, by_source: Map<Source, List<TileSpan>>) -> Bool {
  every layer, move in segment.moves {
    layer >= count
      or (by_source.get(move.source) is some(spans)
        and has_layer(spans, move.source, segment, layer))
  }
}

proof fn only_who_is_there_is_written(tiles: [TileTrack], all: [Segment], call: Call) {
  require adds_nothing(tiles, all)
    and every segment in all { motion.shows_only_who_is_there(segment, call) }
  claim every tile in tiles {
    every span in tile.spans {
      every at in span.from_ms..span.to_ms { call.is_there(tile.source(), at) }
    }
  }
}

proof fn holds_are_written_apart(tiles: [TileTrack], all: [Segment], end: Time) {
  require adds_nothing(tiles, all) and motion.fill(all, 0, end)
  require every segment in all {
    if segment.is_settled { motion.are_at_rest_and_apart(segment.moves) }
  }

  claim are_held_apart(tiles)
}

proof fn light_is_written(tiles: [TileTrack], all: [Segment]) {
  require leaves_nothing_out(tiles, all)
  claim every segment in all {
    if motion.is_lit(segment.moves) {
      every at in segment.span.from..segment.span.to { is_lit(tiles, at) }
    }
  }
}

proof fn unpinned_moments_are_lit(call: Call, pace: Pace, pins: Pins, length: Time) {
  require call.is_consistent()
  claim if track.build(call, pace, pins, length: length) returns clips {
    if motion.segments(call, clips, pace.glide) returns all {
      every feed in call.feeds {
        every at in feed.span.from..feed.span.to {
          pins.list.any(pin => pin.span.has(at))
            or any segment in all { segment.span.has(at) and motion.is_lit(segment.moves) }
        }
      }
    }
  }

  if track.build(call, pace, pins, length: length) returns clips {
    if motion.segments(call, clips, pace.glide) returns all {
      prove every segment in all {
        every clip in clips {
          if segment.is_settled
              and clip.span.covers(segment.span)
              and motion.draws(segment, clip.layout, call)
              and clip.layout.has_picture(call, clip.span) {
            motion.is_lit(segment.moves)
          }
        }
      }

      prove every feed in call.feeds {
        every clip in clips {
          clip.origin is :pinned
            or not feed.span.overlaps(clip.span)
            or clip.layout.has_picture(call, clip.span)
        }
      }
    }
  }
}
