// The finished video: the call and the pins as if the trimmed time had never happened, and the
// track that's built for them.
import ./call { Call, Feed, Share, Speech }
import ./kept { Kept }
import ./pace { Pace }
import ./pins { Pins }
import ./span { Span, Time }
import ./track { Clip }
import ./trims { Trims }

// The call and the clips are in the finished video's time.
pub data Video { kept: Kept, call: Call, clips: List<Clip> }

// A demo lasts until everyone has left and its last pin is over.
pub fn recorded_length(call: Call, pins: Pins) -> Time {
  max(call.length(), pins.list.last()?.span.to else 0)
}

pub fn video_of(recorded: Call, pace: Pace, pins: Pins, trims: Trims) -> Video {
  kept = Kept(trims, recorded_length(recorded, pins))
  call = call_of(recorded, kept)

  // A pin is saved with the names that the log had at the time, whose capitals may have changed.
  shown = pins.spelled_as(recorded.people).in_finished_time(kept)
  Video { clips: track.build(call, pace, shown, length: kept.length()), kept, call }
}

// The clips in the recording's time, where each trim divides the one that it falls in.
pub fn Video.recorded_clips(self) -> List<Clip> {
  @clips.flat_map(clip => @kept.recorded_spans(clip.span).map(span => Clip { ..clip, span }))
}

// Someone whose every moment is trimmed is still one of the people, with no feed.
fn call_of(recorded: Call, kept: Kept) -> Call {
  Call {
    people: recorded.people,
    feeds: bridged_feeds(recorded.feeds, kept)
      .filter_map(it => Feed { ..it, span: try kept.finished_span(it.span) }),
    speech: recorded.speech.filter_map(it => Speech {
      ..it,
      span: try kept.finished_span(it.span),
    }),
    shares: bridged_shares(recorded.shares, kept)
      .filter_map(it => Share { ..it, span: try kept.finished_span(it.span) }),
  }
}

// Someone who leaves and returns within one trim is never away.
fn bridged_feeds(feeds: [Feed], kept: Kept) -> List<Feed> {
  var bridged = List<Feed>()
  for feed in feeds {
    if edit bridged.last_where(other => other.source == feed.source) is some(last)
        and is_gap_trimmed(last.span, feed.span, kept) {
      last.span = Span { from: last.span.from, to: feed.span.to }
    } else {
      bridged.push(feed)
    }
  }

  bridged
}

// The director may change the layout wherever a share starts or ends, so one that resumes at a seam
// has to be whole again. The parts of one line's share are next to each other.
fn bridged_shares(shares: [Share], kept: Kept) -> List<Share> {
  var bridged = List<Share>()
  for share in shares {
    if edit bridged.last() is some(last)
        and last.person == share.person
        and is_gap_trimmed(last.span, share.span, kept) {
      last.span = Span { from: last.span.from, to: share.span.to }
    } else {
      bridged.push(share)
    }
  }

  bridged
}

fn is_gap_trimmed(earlier: Span, later: Span, kept: Kept) -> Bool {
  earlier.to < later.from and kept.finished_time(earlier.to) == kept.finished_time(later.from)
}
