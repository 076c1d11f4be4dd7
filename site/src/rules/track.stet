// Builds the track of layouts around the pins. The director proposes, and this file keeps the
// rules.
import ./call { Call, Feed, Source }
import ./director { Director, Reason }
import ./layout { Layout }
import ./pace { Pace }
import ./pins { Pin, Pins }
import ./seating
import ./span { Span, Time, max_time }
import ./stand_ins
import ./turns

pub type Origin =
  | automatic(Reason)
  | pinned
  | borrowed(has_stand_ins: Bool)  // It's too short to be automatic, so it has a pin's seats.
  | vacant                         // Nobody is in the call.

pub data Clip { span: Span, layout: Layout, origin: Origin }

// The sources that have no picture for some of the clip: a pin's, or a gap's that got no stand-in.
pub fn Clip.absent(self, call: Call) -> List<Source> {
  @layout.sources().filter(source => not call.has_picture(source, @span))
}

// Whether a seat shows nothing for some of the clip.
pub fn Clip.has_empty_seat(self, call: Call) -> Bool {
  @layout.seats.has(none) or not @absent(call).is_empty()
}

pub fn Clip.shows_team(self, call: Call) -> Bool {
  @layout.sources().any(source => not call.is_guest(source.person))
}

fn clip_of(pin: Pin) -> Clip { Clip { span: pin.span, layout: pin.layout, origin: :pinned } }

fn vacant(span: Span) -> Clip { Clip { span, layout: Layout(:even, []), origin: :vacant } }

// The track lasts at least `length`, since a trim can end a video while nobody is in the call.
pub fn build(call: Call, pace: Pace, pins: Pins, length: Time = 0) -> List<Clip> {
  // The clips follow one another from the start, until everyone has left.
  claim is_unbroken(result)
  claim every feed in call.feeds { feed.span.to <= end_of(result) }
  claim end_of(result) == max(length, max(call.length(), pins.list.last()?.span.to else 0))

  // Whatever the log and the settings, each pinned range is there exactly as it was pinned.
  claim every pin in pins.list {
    result.has(Clip { span: pin.span, layout: pin.layout, origin: :pinned })
  }

  claim every clip in result { keeps_the_rules(clip, call, pace, pins.list) }

  // Outside the pins, there's a picture whenever anyone is in the call.
  claim if call.is_consistent() {
    every clip in result { clip.origin is :pinned or not is_blacked_out(clip, call) }
  }

  claim has_familiar_seats(result)

  director = Director(call, pace)
  var clips = List<Clip>()
  for index, pin in pins.list {
    invariant is_unbroken(clips) and has_familiar_seats(clips)
    invariant end_of(clips) == if index == 0 { 0 } else { pins.list[index - 1].span.to }
    invariant every clip in clips { keeps_the_rules(clip, call, pace, pins.list) }

    // No clip so far is black, unless it's pinned.
    invariant not call.is_consistent()
      or every clip in clips { clip.origin is :pinned or not is_blacked_out(clip, call) }

    while end_of(clips) < pin.span.from {
      invariant every i in 0..index { clips.has(clip_of(pins.list[i])) }

      clips.push(clip_before(pins.list, index, clips, director, call, pace))
    }

    clips.push(clip_of(pin))
  }

  while end_of(clips) < call.length() {
    invariant every pin in pins.list { clips.has(clip_of(pin)) }
    invariant every clip in clips { keeps_the_rules(clip, call, pace, pins.list) }

    // The same goes for those after the last pin.
    invariant not call.is_consistent()
      or every clip in clips { clip.origin is :pinned or not is_blacked_out(clip, call) }

    clips.push(next_clip(clips, director, call, pace, next_pin: none))
  }

  if Span.between(end_of(clips), length) is some(rest) { clips.push(vacant(rest)) }
  clips
}

pub fn end_of(clips: [Clip]) -> Time { clips.last()?.span.to else 0 }

pub spec fn is_unbroken(clips: [Clip]) -> Bool {
  every i in 0..clips.size {
    clips[i].span.from == if i == 0 { 0 } else { clips[i - 1].span.to }
  }
}

spec fn has_familiar_seats(clips: [Clip]) -> Bool {
  every index, clip in clips { is_familiar(clip, clips[..index]) }
}

spec fn is_familiar(clip: Clip, earlier: [Clip]) -> Bool {
  opaque

  clip.origin is not :automatic(_) or seating.keeps_seats(clip.layout, earlier.map(it => it.layout))
}

spec fn is_blacked_out(clip: Clip, call: Call) -> Bool {
  is_anyone_there = any feed in call.feeds { feed.span.overlaps(clip.span) }
  is_anyone_there
    and every source in clip.layout.sources() { not call.has_picture(source, clip.span) }
}

spec fn keeps_the_rules(clip: Clip, call: Call, pace: Pace, pins: [Pin]) -> Bool {
  (span, sources) = (clip.span, clip.layout.sources())
  is_long_enough = span.to - span.from >= pace.minimum
  match clip.origin {
    :automatic(_) => {
      is_cut_short = any feed in call.feeds { sources.has(feed.source) and feed.span.to == span.to }
      is_all_there = not clip.layout.seats.has(none)
        and every source in sources { call.has_picture(source, span) }
      sources.size > 0
        and is_all_there
        and (is_long_enough or is_cut_short)
        and spares_the_team(clip.layout, call, pace)
        and keeps_guests_near_their_turns(clip, call, pace)
    }
    :pinned => any pin in pins { pin.span == span and pin.layout == clip.layout }
    :borrowed(_) => not is_long_enough and any pin in pins {
      (pin.span.to == span.from or pin.span.from == span.to)
        and stand_ins.is_borrowed_from(clip.layout, pin.layout, call, span)
        and stand_ins.are_in_turn(clip.layout, pin.layout, call, span)
        and stand_ins.wastes_no_seat(clip.layout, pin.layout, call, span)
    }
    :vacant => sources.size == 0 and every feed in call.feeds { not feed.span.overlaps(span) }
  }
}

// A guest whose face is beside any of the team, or their screens, has the floor at some time.
pub spec fn spares_the_team(layout: Layout, call: Call, pace: Pace) -> Bool {
  every guest in layout.sources() {
    every other in layout.sources() {
      not call.is_guests_face(guest)
        or call.is_guest(other.person)
        or turns.ever_has_floor(guest.person, call, pace)
    }
  }
}

// Unless the team was away as the clip began, it has a guest's face only around their turns.
pub spec fn keeps_guests_near_their_turns(clip: Clip, call: Call, pace: Pace) -> Bool {
  is_team_away = every feed in call.feeds {
    call.is_guest(feed.source.person) or not feed.span.has(clip.span.from)
  }

  is_team_away or every source in clip.layout.sources() {
    not call.is_guests_face(source) or every at in clip.span.from..clip.span.to {
      turns.is_near_a_turn(turns.that_count(call, pace), source.person, at, pace)
    }
  }
}

// The next clip, when the pin at `index` lies ahead of it.
fn clip_before(
  pins: [Pin],
  index: Size,
  clips: [Clip],
  director: Director,
  call: Call,
  pace: Pace,
) -> Clip {
  proved require director.is_for(call, pace)
  require index < pins.size and end_of(clips) < pins[index].span.from
  claim result.span.from == end_of(clips) and result.span.to <= pins[index].span.from
  claim keeps_the_rules(result, call, pace, pins) and is_familiar(result, clips)
  claim if call.is_consistent() { not is_blacked_out(result, call) }

  limit = pins[index].span.from
  clip = next_clip(clips, director, call, pace, next_pin: limit)
  if clip.span.to <= limit { return clip }

  span = Span { from: clip.span.from, to: limit }
  if clip.origin is :vacant or span.length() >= pace.minimum { return Clip { ..clip, span } }
  lender = if index > 0 and should_run_on(pins[index - 1], pins[index], span, call) {
    index - 1
  } else {
    index
  }

  layout = stand_ins.fill(pins[lender].layout, call, span)
  Clip { span, layout, origin: :borrowed(has_stand_ins: layout != pins[lender].layout) }
}

// The pin before a gap runs on through it, unless the next one would leave fewer of its seats
// empty.
fn should_run_on(before: Pin, after: Pin, gap: Span, call: Call) -> Bool {
  before.span.to == gap.from
    and percent_filled(before, gap, call) >= percent_filled(after, gap, call)
}

fn percent_filled(pin: Pin, span: Span, call: Call) -> Int {
  sources = pin.layout.sources()
  100 * sources.count(source => call.has_picture(source, span)) / max(sources.size, 1)
}

// The clip may run on into the next pin.
fn next_clip(clips: [Clip], director: Director, call: Call, pace: Pace, next_pin: Time?) -> Clip {
  proved require director.is_for(call, pace)
  require end_of(clips) < max_time
  claim result.span.from == end_of(clips) and keeps_the_rules(result, call, pace, [])
  claim not is_blacked_out(result, call) and is_familiar(result, clips)

  from = end_of(clips)
  feeds = call.feeds_at(from)
  if feeds.is_empty() { return vacant(Span { from, to: next_arrival(call, from) }) }

  shot = director.shot_at(from)
  layout = seating.settle(limited_to(feeds, shot.layout, call), clips.map(clip => clip.layout))
  prove seating.keeps_seats(layout, clips.map(it => it.layout))
  prove spares_the_team(layout, call, pace)
  prove every source in layout.sources() { director.guests.is_welcome(source, from) }
  lost = first_to_end(feeds, layout).span.to
  change = director.next_change(
    layout,
    earliest: from + pace.minimum,
    latest: min(lost, next_pin else lost),
    next_pin: next_pin,
  )
  to = min(change else lost, director.guests.deadline(layout, from) else lost)
  prove to == lost or from + pace.minimum <= to
  clip = Clip { span: Span { from, to }, layout, origin: :automatic(shot.reason) }
  prove is_familiar(clip, clips)
  prove keeps_guests_near_their_turns(clip, call, pace)
  clip
}

fn next_arrival(call: Call, after: Time) -> Time {
  call.feeds.filter(feed => feed.span.from > after).map(feed => feed.span.from).min() else max_time
}

fn limited_to(feeds: [Feed], proposed: Layout, call: Call) -> Layout {
  claim every source in result.sources() {
    any feed in feeds { feed.source == source }
  }

  claim result.is_empty() == feeds.is_empty()
  claim every source in result.sources() {
    proposed.shows(source)
      or not call.is_guest(source.person)
      or every feed in feeds { call.is_guest(feed.source.person) }
  }

  present = feeds.map(feed => feed.source)
  kept = proposed.sources().filter(source => present.has(source))
  if not kept.is_empty() { return Layout(proposed.style, kept) }
  team = present.filter(source => not call.is_guest(source.person))
  Layout(proposed.style, if team.is_empty() { present } else { team })
}

fn first_to_end(feeds: [Feed], layout: Layout) -> Feed {
  shown = feeds.filter(feed => layout.shows(feed.source))
  shown.min_by(feed => feed.span.to) else panic("the layout shows one of the feeds")
}
