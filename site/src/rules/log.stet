// Turns a pasted log into a Call. A line that makes no sense is reported, and the rest still count.
import ./call { Call, Feed, Share, Speech, face, screen }
import ./log_entries { Problem, are_in_order }
import ./log_line { Entry }
import ./pace { Interjection }
import ./presence { is_going_on, may_appear, start_of }
import ./span { Span, Time, hour, max_time, second }
import ./timecode { ClockTime }

part proofs/log

// `loose_zero` is the clock time of 0:00, if an earlier line would change it.
pub data Reading {
  call: Call = Call {},
  problems: List<Problem> = [],
  loose_zero: ClockTime? = none,
}

// If a log ends just as something begins, the recording is taken to run on for this long.
const tail = 10 * second

// Speech that's stopped in less than `interjection` ends nobody else's.
pub fn read(text: Str, interjection: Interjection) -> Reading {
  claim is_as_logged(result.call, log_entries.of(text).0)
  claim has_whole_ranges(result.call, log_entries.of(text).0)
  claim result.call.is_consistent() and never_touch(result.call.feeds)
  claim warns_of_a_loose_zero(result.loose_zero, log_entries.of(text).0)

  (entries, problems) = log_entries.of(text)
  var reading = Reading { problems, loose_zero: loose_zero_of(entries) }
  span = recording_of(entries)
  if span is some(recording) {
    reading.add_stays(entries, interjection)
    reading.add_activities(entries, interjection)
    spec without_screens = reading.call
    reading.add_screens()
    spec whole = reading.call
    reading.call = within(reading.call, recording)
    proof the_recording_is_as_logged(reading.call, whole, entries, recording)
    proof the_recording_has_whole_ranges(reading.call, whole, without_screens, entries, recording)
  }

  if entries.last_where(entry => entry.verb is :recording_ends) is some(end)
      and end.at <= (span?.from else end.at) {
    reading.report(end.line, "The recording ends before it has started.")
  }

  reading.problems.sort_by(problem => problem.line)
  reading
}

// Nothing has a picture unless the log says that it's there, and everyone who's in the call has one
// for as long as it's recorded.
pub spec fn is_as_logged(call: Call, entries: [Entry]) -> Bool {
  are_logged(call.feeds, entries, start_of(entries))
    and if recording_of(entries) is some(recording) {
      every index, entry in entries {
        every at in recording.from..recording.to {
          if entry.verb is :joins and is_going_on(entry, entries[index + 1..], at) {
            call.is_there(face(entry.person), at - start_of(entries))
          }
        }
      }
    }
}

// Speech or a share that has a range counts at each recorded moment of it at which its person is in
// the call, until their own line stops it.
spec fn has_whole_ranges(call: Call, entries: [Entry]) -> Bool {
  if recording_of(entries) is some(recording) {
    every index, entry in entries {
      every at in recording.from..recording.to {
        if entry.until is not none
            and is_going_on(entry, entries[index + 1..], at)
            and may_appear(entries, face(entry.person), at) {
          (entry.verb is not :speaks or is_heard(call, entry.person, at - recording.from))
            and (entry.verb is not :shares
              or call.is_there(screen(entry.person), at - recording.from))
        }
      }
    }
  }
}

spec fn is_heard(call: Call, person: Text, at: Int) -> Bool {
  any speech in call.speech {
    speech.person == person and speech.span.from <= at < speech.span.to
  }
}

pub spec fn are_logged(feeds: [Feed], entries: [Entry], start: Int) -> Bool {
  every feed in feeds {
    every at in start + feed.span.from..start + feed.span.to {
      may_appear(entries, feed.source, at)
    }
  }
}

// Unless a line fixes it, 0:00 is either the log's own zero or is warned of, at its true time.
spec fn warns_of_a_loose_zero(zero: ClockTime?, entries: [Entry]) -> Bool {
  is_fixed = any entry in entries { entry.verb is :recording_starts }
  says_am_or_pm = any entry in entries { entry.has_am_or_pm }
  if is_fixed or (start_of(entries) == 0 and not says_am_or_pm) { return zero is none }
  zero is some(told) and told.at == start_of(entries) and told.has_am_or_pm == says_am_or_pm
}

// So the end of a feed, which may cut a layout short, always means that its source has gone.
pub spec fn never_touch(feeds: [Feed]) -> Bool {
  every j in 0..feeds.size {
    every i in 0..j {
      feeds[i].source != feeds[j].source or feeds[i].span.to < feeds[j].span.from
    }
  }
}

fn Reading.report(edit self, line: Size, message: Str) { @problems.push(Problem { line, message }) }

// A log that says AM or PM, or begins an hour or more after zero, has clock times. It's counted
// from its first event, unless it says when the recording starts.
fn loose_zero_of(entries: [Entry]) -> ClockTime? {
  if entries.any(entry => entry.verb is :recording_starts) { return none }
  first = (try entries.first()).at
  has_am_or_pm = entries.any(entry => entry.has_am_or_pm)
  if first >= hour or has_am_or_pm { ClockTime { at: first, has_am_or_pm } } else { none }
}

// The part of the log's clock that was recorded.
fn recording_of(entries: [Entry]) -> Span? {
  claim if result is some(recording) { recording.from == start_of(entries) }

  // It runs past all that's logged, unless a line ends it and no later line starts it again.
  spec reached = result?.to else start_of(entries)
  spec is_ended = any index, end in entries {
    end.verb is :recording_ends
      and end.at <= reached
      and every next in entries[index + 1..] { next.verb is not :recording_starts }
  }

  claim is_ended or every entry in entries { (entry.until else entry.at) <= reached }

  start = entries.first_where(entry => entry.verb is :recording_starts)?.at
  last = entries.last_where(entry => entry.verb is :recording_starts | :recording_ends)
  end: Time? = if last?.verb == :recording_ends { last?.at } else { none }
  Span.between(
    start else loose_zero_of(entries)?.at else 0,
    end else try entries.map(last_moment).max(),
  )
}

fn last_moment(entry: Entry) -> Time {
  is_ending = entry.verb is :leaves | :stops_speaking | :stops_sharing
  entry.until else if is_ending { entry.at } else { min(entry.at + tail, max_time) }
}

fn Reading.add_stays(edit self, entries: [Entry], interjection: Interjection) {
  proved require @call.feeds.is_empty() and are_in_order(entries)
  claim is_sound(@call, entries) and has_stays(@call, entries, entries.size)
  claim has_only_faces(@call) and @call.shares == old @call.shares

  for index, entry in entries {
    invariant is_sound(@call, entries) and has_stays(@call, entries, index)
    invariant every feed in @call.feeds {
      every i in index..entries.size { feed.span.from <= entries[i].at }
    }

    if entry.verb is not :joins { continue }
    span = span_of(entry, entries[index + 1..], interjection) else continue
    if not @call.people.has(entry.person) { @call.people.push(entry.person) }
    @add_feed(Feed { source: face(entry.person), span })
  }
}

// Speech and shares count only while their person is in the call, so the stays have to come first.
fn Reading.add_activities(edit self, entries: [Entry], interjection: Interjection) {
  proved require @call.shares.is_empty() and are_in_order(entries)
  claim @call.feeds == old @call.feeds and @call.people == old @call.people
  claim shares_are_logged(@call, entries) and has_ranges(@call, entries, entries.size)

  for index, entry in entries {
    match entry.verb {
      :speaks => for span in @while_present(entry, entries[index + 1..], interjection) {
        @call.speech.push(Speech { person: entry.person, span })
      }
      :shares => for span in @while_present(entry, entries[index + 1..], interjection) {
        @call.shares.push(Share { person: entry.person, span })
      }
      :leaves | :stops_speaking | :stops_sharing => {
        is_present = @stays_of(entry.person).any(stay => stay.from <= entry.at <= stay.to)
        if not is_present { @report_absence(entry) }
      }
      :joins | :recording_starts | :recording_ends => {}
    }
  }
}

// Feeds have to be added in order of time, and a share that resumes is listed with its line.
fn Reading.add_screens(edit self) {
  proved require never_touch(@call.feeds) and @call.is_consistent() and has_only_faces(@call)
  proved require every share in @call.shares { @call.has_picture(face(share.person), share.span) }
  claim adds_only_screens(@call, old @call)
  claim every share in @call.shares { @call.has_picture(screen(share.person), share.span) }

  in_order = @call.shares.sorted_by(it => it.span.from)
  for done, share in in_order {
    invariant every i in 0..done {
      @call.has_picture(screen(in_order[i].person), in_order[i].span)
    }

    invariant every feed in @call.feeds {
      feed.source.kind is :face
        or every i in done..in_order.size { feed.span.from <= in_order[i].span.from }
    }

    @add_feed(Feed { source: screen(share.person), span: share.span })
  }
}

// The parts of some speech or a share for which its person is in the call.
fn Reading.while_present(
  edit self,
  entry: Entry,
  later: [Entry],
  interjection: Interjection,
) -> List<Span> {
  proved require are_in_order(later)
  claim @call == old @call
  claim every span in result { @call.has_picture(face(entry.person), span) }
  claim if entry.verb is :shares {
    every span in result {
      every at in span.from..span.to { is_going_on(entry, later, at) }
    }
  }

  claim if entry.until is not none and entry.verb is :speaks | :shares {
    every at in 0..max_time {
      if is_going_on(entry, later, at) and @call.is_there(face(entry.person), at) {
        any span in result { span.has(at) }
      }
    }
  }

  span = span_of(entry, later, interjection) else return []
  parts = @stays_of(entry.person).filter_map(stay => stay.shared_with(span))
  is_present = parts.first()?.from == span.from
  if not is_present and not leaves_at_once(entry, later) { @report_absence(entry) }

  // Only a range says that this was still going on when the person arrived, or came back.
  if entry.until is not none { return parts }
  if is_present { [parts[0]] } else { [] }
}

fn leaves_at_once(entry: Entry, later: [Entry]) -> Bool {
  same_time = later[..later.partition_point(next => next.at <= entry.at)]
  same_time.any(next => next.person == entry.person and next.verb is :leaves)
}

fn Reading.report_absence(edit self, entry: Entry) {
  @report(entry.line, "{entry.person} isn’t in the call at this time. Is a “joins” line missing?")
}

fn Reading.stays_of(self, person: Str) -> List<Span> {
  @call.feeds.filter(feed => feed.source == face(person)).map(feed => feed.span)
}

// Feeds of one source that touch become one.
fn Reading.add_feed(edit self, feed: Feed) {
  proved require never_touch(@call.feeds)
  claim never_touch(@call.feeds)
    and has_all_of(@call, old @call.feeds)
    and @call == Call { ..old @call, feeds: @call.feeds }
  claim every now in @call.feeds {
    every at in now.span.from..now.span.to {
      (old @call).is_there(now.source, at) or (now.source == feed.source and feed.span.has(at))
    }
  }

  claim if every other in old @call.feeds {
    other.source != feed.source or other.span.from <= feed.span.from
  } {
    @call.has_picture(feed.source, feed.span)
  }

  claim if (old @call).is_consistent()
      and @call.people.has(feed.source.person)
      and (feed.source.kind is :face
        or (old @call).has_picture(face(feed.source.person), feed.span)) {
    @call.is_consistent()
  }

  if edit @call.feeds.last_where(other => other.source == feed.source) is some(last)
      and feed.span.from <= last.span.to {
    last.span = Span { from: last.span.from, to: max(last.span.to, feed.span.to) }
  } else {
    @call.feeds.push(feed)
  }
}

// How long something lasts: to the end of its range, or until a later line puts a stop to it.
fn span_of(entry: Entry, later: [Entry], interjection: Interjection) -> Span? {
  proved require are_in_order(later)
  claim if entry.verb is :joins | :shares or (entry.verb is :speaks and entry.until is not none) {
    every at in 0..max_time {
      (result is some(span) and span.has(at)) == is_going_on(entry, later, at)
    }
  }

  // Speech that's under the limit, and has an end of its own, never cuts short anyone else's.
  claim every at in 0..max_time {
    if is_going_on(entry, later, at) and not (result is some(span) and span.has(at)) {
      any index, next in later {
        next.verb is :speaks
          and next.until is none
          and next.at <= at
          and (next.person == entry.person
            or not stops_within(next, later[index + 1..], interjection))
      }
    }
  }

  limit = entry.until else handover(entry, later, interjection) else max_time
  for next in later {
    if next.at >= limit { break }
    if next.person == entry.person and stops(next.verb, entry.verb, entry.until is not none) {
      return Span.between(entry.at, next.at)
    }
  }

  Span.between(entry.at, limit)
}

// The speaker's next line about speaking is a stop, less than `limit` later.
spec fn stops_within(entry: Entry, later: [Entry], limit: Int) -> Bool {
  any index, stop in later {
    stop.person == entry.person
      and stop.verb is :stops_speaking
      and stop.at - entry.at < limit
      and every between in later[..index] {
        between.person != entry.person or between.verb is not :speaks | :stops_speaking
      }
  }
}

table stops(later: log_line.Verb, earlier: log_line.Verb, has_range: Bool) -> Bool {
  :leaves         | :joins  | _     => true
  :leaves         | _       | false => true
  :stops_speaking | :speaks | _     => true
  :stops_sharing  | :shares | _     => true
  _               | _       | _     => false
}

// Speech with no range and no "stops speaking" lasts until the next such line, as in a log of who
// the active speaker is. Someone else's interjection isn't such a line.
fn handover(entry: Entry, later: [Entry], interjection: Interjection) -> Time? {
  if entry.verb is not :speaks or own_stop(entry, later) is not none { return none }
  for index, next in later {
    if next.verb is not :speaks or next.until is not none { continue }
    is_brief = own_stop(next, later[index + 1..]) is some(stop) and stop - next.at < interjection
    if next.person == entry.person or not is_brief { return next.at }
  }

  none
}

// When the speaker stops, if that's their next line about speaking.
fn own_stop(entry: Entry, later: [Entry]) -> Time? {
  own_next = try later.first_where(next => {
    next.person == entry.person and next.verb is :speaks | :stops_speaking
  })

  if own_next.verb is :stops_speaking { own_next.at } else { none }
}

// Keeps what was recorded, and counts its times from the start of the recording.
fn within(call: Call, recording: Span) -> Call {
  claim if call.is_consistent() { result.is_consistent() }
  claim if never_touch(call.feeds) { never_touch(result.feeds) }
  claim every kept in result.feeds {
    any feed in call.feeds { is_recorded_part(kept, feed, recording) }
  }

  claim every feed in call.feeds {
    if feed.span.overlaps(recording) {
      any kept in result.feeds { is_recorded_part(kept, feed, recording) }
    }
  }

  claim every person: Text {
    every at in recording.from..recording.to {
      if is_heard(call, person, at) { is_heard(result, person, at - recording.from) }
    }
  }

  feeds = call.feeds.filter_map(feed => Feed { ..feed, span: try recorded(feed.span, recording) })
  prove every kept in feeds {
    any feed in call.feeds { is_recorded_part(kept, feed, recording) }
  }

  prove every feed in call.feeds {
    if feed.span.overlaps(recording) {
      any kept in feeds { is_recorded_part(kept, feed, recording) }
    }
  }

  prove if call.is_consistent() {
    every kept in feeds {
      any stay in feeds {
        stay.source == face(kept.source.person) and stay.span.covers(kept.span)
      }
    }
  }

  speech = call.speech.filter_map(it => Speech { ..it, span: try recorded(it.span, recording) })
  Call {
    people: call.people.filter(person => feeds.any(feed => feed.source.person == person)),
    speech: speech.sorted_by(it => it.span.from),
    shares: call.shares.filter_map(it => Share { ..it, span: try recorded(it.span, recording) }),
    feeds,
  }
}

fn recorded(span: Span, recording: Span) -> Span? {
  shared = try span.shared_with(recording)
  Span { from: shared.from - recording.from, to: shared.to - recording.from }
}
