part of finished

spec fn has_picture(feeds: [Feed], source: Source, at: Int) -> Bool {
  any feed in feeds { feed.source == source and feed.span.has(at) }
}

// There's kept time between any two feeds of one source.
spec fn stay_apart(feeds: [Feed], kept: Kept) -> Bool {
  every j in 0..feeds.size {
    every i in 0..j {
      feeds[i].source != feeds[j].source
        or kept.finished_time(feeds[i].span.to) < kept.finished_time(feeds[j].span.from)
    }
  }
}

// Feeds never touch, so a source that's there at every moment of a span has one feed for all of it.
proof fn is_one_feed(call: Call, source: Source, span: Span) {
  require never_touch(call.feeds) and every at in span.from..span.to { call.is_there(source, at) }
  claim call.has_picture(source, span)

  prove every feed in call.feeds {
    feed.source != source or not call.is_there(source, feed.span.to)
  }
}

proof fn stays_consistent(call: Call, recorded: Call, kept: Kept) {
  require has_same_pictures(call, recorded, kept) and call.people == recorded.people
  require every feed in call.feeds { feed.span.to <= kept.length() }
  claim if never_touch(call.feeds) and recorded.is_consistent() { call.is_consistent() }

  if never_touch(call.feeds) and recorded.is_consistent() {
    has_no_gap(kept)
    prove every feed in call.feeds {
      every at in feed.span.from..feed.span.to {
        call.is_there(feed.source, at)
          and call.people.has(feed.source.person)
          and call.is_there(face(feed.source.person), at)
      }
    }

    prove every feed in call.feeds { call.has_picture(face(feed.source.person), feed.span) } by {
      is_one_feed(call, face(feed.source.person), feed.span)
    }
  }
}

// Someone who never speaks in the recording never has the floor in the finished video.
proof fn silent_guests_stay_off(call: Call, recorded: Call, pace: Pace) {
  require call.guests == recorded.guests and every speech in call.speech {
    any said in recorded.speech { said.person == speech.person }
  }

  claim every layout: Layout {
    not track.spares_the_team(layout, call, pace)
      or has_no_silent_guest_beside_team(layout, recorded)
  }

  turns.only_speakers_have_the_floor(call, pace)
  prove every layout: Layout {
    every guest in recorded.guests {
      layout.shows(face(guest)) == layout.sources().has(face(guest))
    }
  }
}
