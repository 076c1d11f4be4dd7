part of output

// The segment's first `count` moves are in the map.
spec fn is_filed(segment: Segment, count: Int, by_source: Map<Source, List<TileSpan>>) -> Bool {
  every layer, move in segment.moves {
    layer >= count
      or (by_source.get(move.source) is some(spans)
        and has_layer(spans, move.source, segment, layer))
  }
}

proof fn only_who_is_there_is_written(tiles: [TileTrack], all: [Segment], call: Call) {
  require adds_nothing(tiles, all)
    and every segment in all { motion.shows_only_who_is_there(segment, call) }
  claim every tile in tiles {
    every span in tile.spans {
      every at in span.from_ms..span.to_ms { call.is_there(tile.source(), at) }
    }
  }
}

proof fn holds_are_written_apart(tiles: [TileTrack], all: [Segment], end: Time) {
  require adds_nothing(tiles, all) and motion.fill(all, 0, end)
  require every segment in all {
    if segment.is_settled { motion.are_at_rest_and_apart(segment.moves) }
  }

  claim are_held_apart(tiles)
}

proof fn light_is_written(tiles: [TileTrack], all: [Segment]) {
  require leaves_nothing_out(tiles, all)
  claim every segment in all {
    if motion.is_lit(segment.moves) {
      every at in segment.span.from..segment.span.to { is_lit(tiles, at) }
    }
  }
}

proof fn unpinned_moments_are_lit(call: Call, pace: Pace, pins: Pins, length: Time) {
  require call.is_consistent()
  claim if track.build(call, pace, pins, length: length) returns clips {
    if motion.segments(call, clips, pace.glide) returns all {
      every feed in call.feeds {
        every at in feed.span.from..feed.span.to {
          pins.list.any(pin => pin.span.has(at))
            or any segment in all { segment.span.has(at) and motion.is_lit(segment.moves) }
        }
      }
    }
  }

  if track.build(call, pace, pins, length: length) returns clips {
    if motion.segments(call, clips, pace.glide) returns all {
      prove every segment in all {
        every clip in clips {
          if segment.is_settled
              and clip.span.covers(segment.span)
              and motion.draws(segment, clip.layout, call)
              and clip.layout.has_picture(call, clip.span) {
            motion.is_lit(segment.moves)
          }
        }
      }

      prove every feed in call.feeds {
        every clip in clips {
          clip.origin is :pinned
            or not feed.span.overlaps(clip.span)
            or clip.layout.has_picture(call, clip.span)
        }
      }
    }
  }
}

spec fn are_written(written: [KeptRange], kept: Kept) -> Bool {
  written.size == kept.ranges.size and every i, range in kept.ranges {
    written[i].from_ms == range.from
      and written[i].to_ms == range.to()
      and written[i].source_ms == range.source.from
  }
}

proof fn only_who_was_recorded_is_written(
  tiles: [TileTrack],
  kept: [KeptRange],
  video: Video,
  recorded: Call,
) {
  require are_written(kept, video.kept) and has_same_pictures(video.call, recorded, video.kept)
  require every feed in video.call.feeds { feed.span.to <= video.kept.length() }
  require every tile in tiles {
    every span in tile.spans {
      every at in span.from_ms..span.to_ms { video.call.is_there(tile.source(), at) }
    }
  }

  claim every tile in tiles {
    every span in tile.spans {
      every at in span.from_ms..span.to_ms {
        any range in kept {
          range.has(at) and recorded.is_there(tile.source(), range.source_of(at))
        }
      }
    }
  }

  has_no_gap(video.kept)
}

proof fn only_who_was_logged_is_written(
  tiles: [TileTrack],
  kept: [KeptRange],
  recorded: Call,
  entries: [Entry],
) {
  require log.are_logged(recorded.feeds, entries, start_of(entries))
  require every tile in tiles {
    every span in tile.spans {
      every at in span.from_ms..span.to_ms {
        any range in kept {
          range.has(at) and recorded.is_there(tile.source(), range.source_of(at))
        }
      }
    }
  }

  claim every tile in tiles {
    every span in tile.spans {
      every at in span.from_ms..span.to_ms {
        any range in kept {
          range.has(at)
            and may_appear(entries, tile.source(), start_of(entries) + range.source_of(at))
        }
      }
    }
  }

  prove every source: Source {
    every at: Int {
      not recorded.is_there(source, at) or may_appear(entries, source, start_of(entries) + at)
    }
  }
}

// `shown` is `saved` in the finished video's time.
proof fn recorded_moments_are_lit(
  tiles: [TileTrack],
  kept: [KeptRange],
  video: Video,
  recorded: Call,
  saved: Pins,
  shown: Pins,
) {
  require are_written(kept, video.kept) and has_same_pictures(video.call, recorded, video.kept)
  require every pin in shown.list {
    any whole in saved.list { video.kept.finished_span(whole.span) == pin.span }
  }

  require every feed in video.call.feeds {
    every at in feed.span.from..feed.span.to {
      is_lit(tiles, at) or any pin in shown.list { pin.span.has(at) }
    }
  }

  claim every feed in recorded.feeds {
    every range in kept {
      every at in range.from_ms..range.to_ms {
        not feed.span.has(range.source_of(at))
          or is_lit(tiles, at)
          or any pin in saved.list { pin.span.has(range.source_of(at)) }
      }
    }
  }

  prove every feed in recorded.feeds {
    every range in video.kept.ranges {
      every at in range.from..range.to() {
        not feed.span.has(range.source_of(at)) or video.call.is_there(feed.source, at)
      }
    }
  }
}
