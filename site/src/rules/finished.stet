// The finished video: the call and the pins as if the trimmed time had never happened, and the
// track that's built for them.
import ./call { Call, Feed, Share, Source, Speech, face }
import ./kept { Kept, has_no_gap, keeps_order }
import ./layout { Layout }
import ./log { never_touch }
import ./pace { Pace }
import ./pins { Pins }
import ./span { Span, Time }
import ./track { Clip }
import ./trims { Trims }
import ./turns

part proofs/finished

// The call and the clips are in the finished video's time.
pub data Video { kept: Kept, call: Call, clips: List<Clip> }

// A demo lasts until everyone has left and its last pin is over.
pub fn recorded_length(call: Call, pins: Pins) -> Time {
  max(call.length(), pins.list.last()?.span.to else 0)
}

pub fn video_of(recorded: Call, pace: Pace, pins: Pins, trims: Trims) -> Video {
  // Every untrimmed moment of the demo is kept, and no other, and the track is just that long.
  claim every at: Time {
    result.kept.has(at) == (at < recorded_length(recorded, pins) and not trims.has(at))
  }

  claim track.is_unbroken(result.clips) and track.end_of(result.clips) == result.kept.length()
  claim has_same_pictures(result.call, recorded, result.kept)

  // An automatic layout is short only if one of its tiles has no picture just after it.
  claim if never_touch(recorded.feeds) {
    every clip in result.clips {
      clip.origin is not :automatic(_)
        or clip.span.length() >= pace.minimum
        or any source in clip.layout.sources() { not result.call.is_there(source, clip.span.to) }
    }
  }

  // A guest whose face is beside the team in an automatic layout says more than an interjection in
  // the finished video.
  claim result.call.guests == recorded.guests and every clip in result.clips {
    clip.origin is not :automatic(_) or track.spares_the_team(clip.layout, result.call, pace)
  }

  // So, by the recording, no such layout has the face of a guest who never speaks beside the team.
  claim every clip in result.clips {
    clip.origin is not :automatic(_) or has_no_silent_guest_beside_team(clip.layout, recorded)
  }

  // Nor does a guest who does speak stay on screen for long before or after.
  claim every clip in result.clips {
    clip.origin is not :automatic(_) or track.keeps_guests_near_their_turns(clip, result.call, pace)
  }

  // The kept parts of each pin are one clip, with its tiles and seats.
  claim every pin in pins.list {
    if result.kept.finished_span(pin.span) is some(span) {
      result.clips.has(Clip {
        span,
        layout: pin.layout.spelled_as(recorded.people),
        origin: :pinned,
      })
    }
  }

  claim if trims.list.is_empty() {
    every pin in pins.list { result.kept.finished_span(pin.span) == pin.span }
  }

  kept = Kept(trims, recorded_length(recorded, pins))
  call = call_of(recorded, kept)
  proof silent_guests_stay_off(call, recorded, pace)

  // A pin is saved with the names that the log had at the time, whose capitals may have changed.
  shown = pins.spelled_as(recorded.people).in_finished_time(kept)
  Video { clips: track.build(call, pace, shown, length: kept.length()), kept, call }
}

spec fn has_no_silent_guest_beside_team(layout: Layout, recorded: Call) -> Bool {
  every guest in recorded.guests {
    not layout.shows(face(guest))
      or (any speech in recorded.speech { speech.person == guest })
      or every source in layout.sources() { recorded.guests.has(source.person) }
  }
}

// Each source has a picture in the finished video just where it had one in the recording.
pub spec fn has_same_pictures(finished: Call, recorded: Call, kept: Kept) -> Bool {
  every source: Source {
    every range in kept.ranges {
      every at in range.from..range.to() {
        finished.is_there(source, at) == recorded.is_there(source, range.source_of(at))
      }
    }
  }
}

// The clips in the recording's time, where each trim divides the one that it falls in.
pub fn Video.recorded_clips(self) -> List<Clip> {
  @clips.flat_map(clip => @kept.recorded_spans(clip.span).map(span => Clip { ..clip, span }))
}

// Someone whose every moment is trimmed is still one of the people, with no feed.
pub fn call_of(recorded: Call, kept: Kept) -> Call {
  claim has_same_pictures(result, recorded, kept)
  claim result.length() <= kept.length() and result.guests == recorded.guests
  claim every speech in result.speech {
    any said in recorded.speech { said.person == speech.person }
  }

  claim if never_touch(recorded.feeds) { never_touch(result.feeds) }
  claim if never_touch(recorded.feeds) and recorded.is_consistent() { result.is_consistent() }

  call = Call {
    people: recorded.people,
    feeds: feeds_of(recorded.feeds, kept),
    speech: recorded.speech.filter_map(it => Speech {
      ..it,
      span: try kept.finished_span(it.span),
    }),
    shares: bridged_shares(recorded.shares, kept)
      .filter_map(it => Share { ..it, span: try kept.finished_span(it.span) }),
    guests: recorded.guests,
  }

  proof stays_consistent(call, recorded, kept)
  call
}

fn feeds_of(recorded: [Feed], kept: Kept) -> List<Feed> {
  claim if never_touch(recorded) { never_touch(result) }
  claim every feed in result { feed.span.to <= kept.length() }
  claim every source: Source {
    every range in kept.ranges {
      every at in range.from..range.to() {
        has_picture(result, source, at) == has_picture(recorded, source, range.source_of(at))
      }
    }
  }

  bridged_feeds(recorded, kept)
    .filter_map(it => Feed { ..it, span: try kept.finished_span(it.span) })
}

// Someone who leaves and returns within one trim is never away.
fn bridged_feeds(feeds: [Feed], kept: Kept) -> List<Feed> {
  claim if never_touch(feeds) { stay_apart(result, kept) }
  claim every source: Source {
    every at: Time {
      not kept.has(at) or has_picture(result, source, at) == has_picture(feeds, source, at)
    }
  }

  var bridged = List<Feed>()
  proof keeps_order(kept)
  for done, feed in feeds {
    // Every gap that's left has kept time in it, so it's still a gap in the finished video.
    invariant if never_touch(feeds) { stay_apart(bridged, kept) }
    invariant not never_touch(feeds) or every earlier in bridged {
      every i in done..feeds.size {
        earlier.source != feeds[i].source or earlier.span.to < feeds[i].span.from
      }
    }

    // Only trimmed moments have been filled in.
    invariant every source: Source {
      every at: Time {
        not kept.has(at)
          or has_picture(bridged, source, at) == has_picture(feeds[..done], source, at)
      }
    }

    if edit bridged.last_where(other => other.source == feed.source) is some(last)
        and is_gap_trimmed(last.span, feed.span, kept) {
      last.span = Span { from: last.span.from, to: feed.span.to }
    } else {
      bridged.push(feed)
    }
  }

  bridged
}

// The director may change the layout wherever a share starts or ends, so one that resumes at a seam
// has to be whole again. The parts of one line's share are next to each other.
fn bridged_shares(shares: [Share], kept: Kept) -> List<Share> {
  var bridged = List<Share>()
  for share in shares {
    if edit bridged.last() is some(last)
        and last.person == share.person
        and is_gap_trimmed(last.span, share.span, kept) {
      last.span = Span { from: last.span.from, to: share.span.to }
    } else {
      bridged.push(share)
    }
  }

  bridged
}

fn is_gap_trimmed(earlier: Span, later: Span, kept: Kept) -> Bool {
  claim if result {
    every at in earlier.to..later.from { not kept.has(at) }
  }

  earlier.to < later.from and kept.finished_time(earlier.to) == kept.finished_time(later.from)
}
