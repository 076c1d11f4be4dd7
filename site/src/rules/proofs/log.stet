part of log

spec fn is_sound(call: Call, entries: [Entry]) -> Bool {
  are_logged(call.feeds, entries, 0) and call.is_consistent() and never_touch(call.feeds)
}

// The call has each stay that the first `count` entries begin.
spec fn has_stays(call: Call, entries: [Entry], count: Int) -> Bool {
  every index, entry in entries {
    every at in 0..max_time {
      if index < count and entry.verb is :joins and is_going_on(entry, entries[index + 1..], at) {
        call.is_there(face(entry.person), at)
      }
    }
  }
}

spec fn has_only_faces(call: Call) -> Bool {
  every feed in call.feeds { feed.source.kind is :face }
}

// The call has the speech and the shares of the ranges among the first `count` entries.
spec fn has_ranges(call: Call, entries: [Entry], count: Int) -> Bool {
  every index, entry in entries {
    every at in 0..max_time {
      if index < count
          and entry.until is not none
          and is_going_on(entry, entries[index + 1..], at)
          and call.is_there(face(entry.person), at) {
        (entry.verb is not :speaks or is_heard(call, entry.person, at))
          and (entry.verb is not :shares
            or any share in call.shares { share.person == entry.person and share.span.has(at) })
      }
    }
  }
}

spec fn adds_only_screens(call: Call, before: Call) -> Bool {
  call == Call { ..before, feeds: call.feeds }
    and call.is_consistent()
    and never_touch(call.feeds)
    and has_all_of(call, before.feeds)
    and every feed in call.feeds {
      every at in feed.span.from..feed.span.to {
        before.is_there(feed.source, at) or any share in before.shares {
          feed.source == screen(share.person) and share.span.has(at)
        }
      }
    }
}

spec fn shares_are_logged(call: Call, entries: [Entry]) -> Bool {
  every share in call.shares {
    call.has_picture(face(share.person), share.span)
      and every at in share.span.from..share.span.to {
        presence.is_doing(entries, share.person, :shares, at)
      }
  }
}

spec fn has_all_of(call: Call, feeds: [Feed]) -> Bool {
  every feed in feeds { call.has_picture(feed.source, feed.span) }
}

spec fn is_recorded_part(kept: Feed, feed: Feed, recording: Span) -> Bool {
  kept.source == feed.source
    and recording.from + kept.span.from == max(feed.span.from, recording.from)
    and recording.from + kept.span.to == min(feed.span.to, recording.to)
}

proof fn the_recording_is_as_logged(kept: Call, whole: Call, entries: [Entry], recording: Span) {
  require recording_of(entries) == recording and recording.from == start_of(entries)
  require are_logged(whole.feeds, entries, 0) and has_stays(whole, entries, entries.size)
  require every part in kept.feeds {
    any feed in whole.feeds { is_recorded_part(part, feed, recording) }
  }

  require every feed in whole.feeds {
    if feed.span.overlaps(recording) {
      any part in kept.feeds { is_recorded_part(part, feed, recording) }
    }
  }

  claim is_as_logged(kept, entries)
}

proof fn the_recording_has_whole_ranges(
  kept: Call,
  whole: Call,
  without_screens: Call,
  entries: [Entry],
  recording: Span,
) {
  require recording_of(entries) == recording
  require has_stays(without_screens, entries, entries.size)
    and has_ranges(without_screens, entries, entries.size)
  require every share in without_screens.shares {
    whole.has_picture(screen(share.person), share.span)
  }

  require every feed in whole.feeds {
    if feed.span.overlaps(recording) {
      any part in kept.feeds { is_recorded_part(part, feed, recording) }
    }
  }

  require every person: Text {
    every at in recording.from..recording.to {
      if is_heard(without_screens, person, at) { is_heard(kept, person, at - recording.from) }
    }
  }

  claim has_whole_ranges(kept, entries)
}
