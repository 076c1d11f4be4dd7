// Chooses a layout for each scene, and when to change to it. That's mostly a matter of taste, since
// track.stet keeps the rules that must always hold. But its rules on guests rest on the claim in
// `shot_at`, and on the limit in guest_seats.stet.
import ./call { Call, Source, face }
import ./guest_seats { GuestSeats }
import ./layout { Layout }
import ./pace { Pace }
import ./scenes { Scene }
import ./span { Time }
import ./turns

// What's going on as a layout begins. explanations.stet puts it into words.
pub type Reason =
  | monologue
  | remark
  | conversation
  | discussion
  | quiet
  | presenting
  | questions
  | silent_demo

pub data Shot { layout: Layout, reason: Reason }

// It hears of speech only through the scenes and the turns that count, so `call` has none.
// `moments` are the times at which another layout might be wanted, in order.
pub type Director {
  call: Call,
  pace: Pace,
  scenes: List<Scene>,
  pub readonly guests: GuestSeats,
  moments: List<Time>,
}

// It has that call's guests and team, and hears only those who have the floor there.
pub spec fn Director.is_for(self, call: Call, pace: Pace) -> Bool {
  @call.guests == call.guests
    and @pace == pace
    and @guests.is_for(call, pace)
    and every person: Text {
      not scenes.has_speaker(@scenes, person) or turns.ever_has_floor(person, call, pace)
    }
}

pub fn Director.new(call: Call, pace: Pace) -> Director {
  claim result.is_for(call, pace)

  director = Director {
    call: call.without_speech(),
    pace,
    scenes: scenes.of(call, pace),
    guests: GuestSeats(call, pace),
    moments: [],
  }

  Director { ..director, moments: director.occasions().sorted() }
}

// A guest who comes or goes while only listening is no occasion for a change.
fn Director.occasions(self) -> List<Time> {
  comings_and_goings = @call.feeds.flat_map(feed => {
    [feed.span.from, feed.span.to].filter(at => not @guests.gives_up_seat(feed.source, at, @scenes))
  })

  @scenes.map(scene => scene.span.from)
    + @call.shares.flat_map(share => [share.span.from, share.span.to])
    + comings_and_goings
}

// Two calls that differ only in their interjections get the same layouts and changes proposed.
pub proof fn interjections_are_ignored(a: Call, b: Call, pace: Pace) {
  require a.people == b.people
    and a.feeds == b.feeds
    and a.shares == b.shares
    and a.guests == b.guests
  claim if Director(a, pace) returns first {
    if Director(b, pace) returns other {
      if turns.that_count(a, pace) == turns.that_count(b, pace) { first == other }
    }
  }
}

// The best layout to begin at this time.
pub fn Director.shot_at(self, at: Time) -> Shot {
  // While any of the team is there, each face is one of theirs or a welcome speaker's.
  claim if @guests.is_team_there(at) {
    every source in result.layout.sources() {
      source.kind is :screen
        or (scenes.has_speaker(@scenes, source.person) and @guests.is_welcome(source, at))
        or any feed in @guests.team.feeds { feed.source == source }
    }
  }

  ahead = scenes.ahead(@scenes, at, @pace)
  speakers = @faces_at(at).filter(it => {
    ahead.any(scene => scene.speakers.has(it.person)) and @guests.is_welcome(it, at)
  })

  prove every speaker in speakers { scenes.has_speaker(@scenes, speaker.person) }
  screen = scenes.screen_at(@call, at)
  reason = reason_for(screen, speakers, is_long: ahead.any(it => it.is_long))
  slides: List<Source> = if screen is some(shared) { [shared] } else { [] }
  everyone = @everyone_at(at, speakers)
  layout = match reason {
    :monologue | :conversation => Layout(:even, speakers)
    :discussion | :quiet => Layout(:even, everyone)
    :remark | :questions => Layout(:featured, slides + everyone)
    :presenting | :silent_demo => Layout(:featured, slides + speakers)
  }

  Shot { layout, reason }
}

fn reason_for(screen: Source?, speakers: [Source], is_long: Bool) -> Reason {
  if screen is some(shared) {
    if speakers.is_empty() { return :silent_demo }
    return if speakers == [face(shared.person)] { :presenting } else { :questions }
  }

  match speakers.size {
    0 => :quiet
    1 => if is_long { :monologue } else { :remark }
    2 => :conversation
    else => :discussion
  }
}

fn Director.faces_at(self, at: Time) -> List<Source> {
  @call.feeds_at(at).map(feed => feed.source).filter(source => source.kind is :face)
}

// The speakers come first, so they have seats however large the call is. A listener who's about to
// leave is left out, since that would force another change.
fn Director.everyone_at(self, at: Time, speakers: List<Source>) -> List<Source> {
  claim if @guests.is_team_there(at) {
    every source in result {
      speakers.has(source) or any feed in @guests.team.feeds { feed.source == source }
    }
  }

  audience = @guests.audience_at(at)
  soon = min(at + @pace.minimum, audience.length())
  present = audience.feeds_at(at).filter(feed => feed.source.kind is :face)
  staying = present.filter(feed => feed.span.to >= soon)
  speakers + (if staying.is_empty() { present } else { staying }).map(feed => feed.source)
}

// The first time from `earliest` up to `latest` at which it's worth leaving the layout.
pub fn Director.next_change(
  self,
  layout: Layout,
  earliest: Int,
  latest: Int,
  next_pin: Time?,
) -> Time? {
  claim if result is some(at) { earliest <= at <= latest }

  first = try Time.of(earliest)
  candidates: List<Time> = [first] + @moments.filter(at => at > first)
  candidates.first_where(at => {
    at <= latest
      and (next_pin is not some(pin) or @has_room(at, until: pin))
      and @is_worth_changing(layout, at)
  })
}

// Whether a layout that began at this time could be over by `until`, either because it has had the
// minimum time, or because someone in it leaves or its share ends.
fn Director.has_room(self, at: Time, until: Time) -> Bool {
  at + @pace.minimum <= until
    or @call.feeds_at(at)
      .any(feed => feed.span.to <= until and @shot_at(at).layout.shows(feed.source))
}

// A layout that shows the wrong things has to go. Any other change has to last.
fn Director.is_worth_changing(self, layout: Layout, at: Time) -> Bool {
  if @shot_at(at).layout.is_like(layout) { return false }

  // Guests who stay on after the demo have no scene.
  scene =
    @scenes.first_where(it => it.span.has(at)) else return at + @pace.minimum <= @call.length()
  if scene.screen is some(screen) and not layout.shows(screen) { return true }
  if @misplaced(layout, scene, at).any(it => @can_change_for(it.person, scene, at)) { return true }
  at + @pace.minimum <= scene.span.to and not @guests.would_delay_team(at)
}

// The speakers whom the layout misses, and the guests in it who should give up their seats.
fn Director.misplaced(self, layout: Layout, scene: Scene, at: Time) -> List<Source> {
  missed = @faces_at(at).filter(it => scene.speakers.has(it.person) and not layout.shows(it))
  missed + layout.sources().filter(source => @guests.gives_up_seat(source, at, @scenes))
}

// The slides don't wait for a scene's latecomer or guest to come on or go off.
fn Director.can_change_for(self, person: Str, scene: Scene, at: Time) -> Bool {
  not (scene.is_divided_around(person) and @would_delay_slides(at))
}

// Whether another screen would be shared before a layout that began at this time could end.
fn Director.would_delay_slides(self, at: Time) -> Bool {
  current = scenes.screen_at(@call, at)
  scenes.ahead(@scenes, at, @pace).any(scene => {
    scene.screen is not none
      and scene.screen != current
      and not @has_room(at, until: scene.span.from)
  })
}
