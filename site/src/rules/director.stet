// Chooses a layout for each scene, and when to change to it. These are matters of taste. The rules
// that must always hold are kept by track.stet, whatever is chosen here.
import ./call { Call, Source, face }
import ./layout { Layout }
import ./pace { Pace }
import ./scenes { Scene }
import ./span { Time }
import ./turns { Turn }

// What's going on as a layout begins. explanations.stet puts it into words.
pub type Reason =
  | monologue
  | remark
  | conversation
  | discussion
  | quiet
  | presenting
  | questions
  | silent_demo

pub data Shot { layout: Layout, reason: Reason }

// It hears of speech only through the scenes and the turns that count, so `call` has none.
// `moments` are the times at which another layout might be wanted, in order.
pub type Director {
  call: Call,
  team: Call,
  pace: Pace,
  scenes: List<Scene>,
  spoken: List<Turn>,
  moments: List<Time>,
}

// It has that call's guests and team, and hears only those who have the floor there.
pub spec fn Director.is_for(self, call: Call, pace: Pace) -> Bool {
  @call.guests == call.guests
    and @pace == pace
    and @spoken == turns.that_count(call, pace)
    and (every feed in call.feeds { call.is_guest(feed.source.person) or @team.feeds.has(feed) })
    and (every feed in @team.feeds {
      call.feeds.has(feed) and not call.is_guest(feed.source.person)
    })
    and every person: Text {
      not scenes.has_speaker(@scenes, person) or turns.ever_has_floor(person, call, pace)
    }
}

pub fn Director.new(call: Call, pace: Pace) -> Director {
  claim result.is_for(call, pace)

  all = scenes.of(call, pace)
  silent = call.without_speech()
  director = Director {
    team: silent.team(),
    call: silent,
    pace,
    scenes: all,
    spoken: turns.that_count(call, pace),
    moments: [],
  }

  Director { ..director, moments: director.occasions().sorted() }
}

// A guest who comes or goes while only listening is no occasion for a change.
fn Director.occasions(self) -> List<Time> {
  comings_and_goings = @call.feeds.flat_map(feed => {
    [feed.span.from, feed.span.to].filter(at => not @gives_up_seat(feed.source, at))
  })

  @scenes.map(scene => scene.span.from)
    + @call.shares.flat_map(share => [share.span.from, share.span.to])
    + comings_and_goings
}

// Two calls that differ only in their interjections get the same layouts and changes proposed.
pub proof fn interjections_are_ignored(a: Call, b: Call, pace: Pace) {
  require a.people == b.people
    and a.feeds == b.feeds
    and a.shares == b.shares
    and a.guests == b.guests
  claim if Director(a, pace) returns first {
    if Director(b, pace) returns other {
      if turns.that_count(a, pace) == turns.that_count(b, pace) { first == other }
    }
  }
}

// The best layout to begin at this time.
pub fn Director.shot_at(self, at: Time) -> Shot {
  // While any of the team is there, each face is one of theirs or a speaker's.
  claim if @is_team_there(at) {
    every source in result.layout.sources() {
      source.kind is :screen
        or (scenes.has_speaker(@scenes, source.person) and @is_welcome(source, at))
        or any feed in @team.feeds { feed.source == source }
    }
  }

  ahead = @scenes_ahead(at)
  speakers = @faces_at(at).filter(it => {
    ahead.any(scene => scene.speakers.has(it.person)) and @is_welcome(it, at)
  })

  prove every speaker in speakers { scenes.has_speaker(@scenes, speaker.person) }
  screen = scenes.screen_at(@call, at)
  reason = reason_for(screen, speakers, is_long: ahead.any(it => it.is_long))
  slides: List<Source> = if screen is some(shared) { [shared] } else { [] }
  everyone = @everyone_at(at, speakers)
  layout = match reason {
    :monologue | :conversation => Layout(:even, speakers)
    :discussion | :quiet => Layout(:even, everyone)
    :remark | :questions => Layout(:featured, slides + everyone)
    :presenting | :silent_demo => Layout(:featured, slides + speakers)
  }

  Shot { layout, reason }
}

// The scenes that a layout would have to last through if it began at this time.
fn Director.scenes_ahead(self, at: Time) -> List<Scene> {
  @scenes.filter(scene => at < scene.span.to and scene.span.from < at + @pace.minimum)
}

fn reason_for(screen: Source?, speakers: [Source], is_long: Bool) -> Reason {
  if screen is some(shared) {
    if speakers.is_empty() { return :silent_demo }
    return if speakers == [face(shared.person)] { :presenting } else { :questions }
  }

  match speakers.size {
    0 => :quiet
    1 => if is_long { :monologue } else { :remark }
    2 => :conversation
    else => :discussion
  }
}

fn Director.faces_at(self, at: Time) -> List<Source> {
  @call.feeds_at(at).map(feed => feed.source).filter(source => source.kind is :face)
}

fn Director.is_team_there(self, at: Time) -> Bool { @team.feeds.any(feed => feed.span.has(at)) }

// Whether it's the face of a guest who's only listening, while there's a team to show.
fn Director.gives_up_seat(self, source: Source, at: Time) -> Bool {
  @call.is_guests_face(source)
    and @is_team_there(at)
    and not @scenes_ahead(at).any(scene => scene.speakers.has(source.person))
}

// When a layout that begins at this time has to stop showing a guest's face. There's no such time
// for any other source, or if the team is away.
fn Director.welcome_ends(self, source: Source, at: Time) -> Int? {
  claim (result is none) == not (@call.is_guests_face(source) and @is_team_there(at))
  claim if result is some(end) {
    every moment in at..end { turns.is_near_a_turn(@spoken, source.person, moment, @pace) }
  }

  if not (@call.is_guests_face(source) and @is_team_there(at)) { return none }

  // That allows for a pause, a layout that begins as it ends, and a wait for a pin.
  reach = scenes.pause + 2 * @pace.minimum
  var end: Int = at
  for turn in @spoken {
    if turn.person == source.person and turn.span.from - reach <= end {
      end = max(end, turn.span.to + reach)
    }
  }

  end
}

// Whether a layout that begins at this time may show the source for the minimum time.
pub fn Director.is_welcome(self, source: Source, at: Time) -> Bool {
  claim result or (@call.is_guests_face(source) and @is_team_there(at))

  @welcome_ends(source, at) is not some(end) or at + @pace.minimum <= end
}

// The first time at which a guest in a layout that begins at this time would outstay their turns.
pub fn Director.deadline(self, layout: Layout, at: Time) -> Int? {
  claim if result is some(end) and every source in layout.sources() { @is_welcome(source, at) } {
    at + @pace.minimum <= end
  }

  claim every source in layout.sources() {
    if @call.is_guests_face(source) and @is_team_there(at) {
      result is some(end)
        and every moment in at..end { turns.is_near_a_turn(@spoken, source.person, moment, @pace) }
    }
  }

  layout.sources().filter_map(source => @welcome_ends(source, at)).min()
}

// The speakers come first, so they have seats however large the call is. A listener who's about to
// leave is left out, since that would force another change. So is a guest who's listening, unless
// there's none of the team to show.
fn Director.everyone_at(self, at: Time, speakers: List<Source>) -> List<Source> {
  claim if @is_team_there(at) {
    every source in result {
      speakers.has(source) or any feed in @team.feeds { feed.source == source }
    }
  }

  audience: read Call = if @is_team_there(at) { @team } else { @call }
  soon = min(at + @pace.minimum, audience.length())
  present = audience.feeds_at(at).filter(feed => feed.source.kind is :face)
  staying = present.filter(feed => feed.span.to >= soon)
  speakers + (if staying.is_empty() { present } else { staying }).map(feed => feed.source)
}

// The first time from `earliest` up to `latest` at which it's worth leaving the layout.
pub fn Director.next_change(
  self,
  layout: Layout,
  earliest: Int,
  latest: Int,
  next_pin: Time?,
) -> Time? {
  claim if result is some(at) { earliest <= at <= latest }

  first = try Time.of(earliest)
  candidates: List<Time> = [first] + @moments.filter(at => at > first)
  candidates.first_where(at => {
    at <= latest
      and (next_pin is not some(pin) or @has_room(at, until: pin))
      and @is_worth_changing(layout, at)
  })
}

// Whether a layout that began at this time could be over by `until`, either because it has had the
// minimum time, or because someone in it leaves or its share ends.
fn Director.has_room(self, at: Time, until: Time) -> Bool {
  at + @pace.minimum <= until
    or @call.feeds_at(at)
      .any(feed => feed.span.to <= until and @shot_at(at).layout.shows(feed.source))
}

// A layout that misses the screen or a speaker has to go, and so does one with a guest in the
// team's way, though the slides don't wait for latecomers or guests. Otherwise it has to last.
fn Director.is_worth_changing(self, layout: Layout, at: Time) -> Bool {
  if @shot_at(at).layout.is_like(layout) { return false }

  // Guests who stay on after the demo have no scene.
  scene =
    @scenes.first_where(it => it.span.has(at)) else return at + @pace.minimum <= @call.length()
  misses_screen = scene.screen is some(screen) and not layout.shows(screen)
  missed = @faces_at(at).filter(it => scene.speakers.has(it.person) and not layout.shows(it))
  in_the_way = layout.sources().filter(source => @gives_up_seat(source, at))
  misses_screen
    or (missed + in_the_way).any(
      it => not scene.is_divided_around(it.person) or not @would_delay_slides(at)
    )
    or (at + @pace.minimum <= scene.span.to and not @would_delay_team(at))
}

// Whether another screen would be shared before a layout that began at this time could end.
fn Director.would_delay_slides(self, at: Time) -> Bool {
  current = scenes.screen_at(@call, at)
  @scenes_ahead(at).any(scene => {
    scene.screen is not none
      and scene.screen != current
      and not @has_room(at, until: scene.span.from)
  })
}

// Whether the team would arrive before a layout of guests that began at this time could end.
fn Director.would_delay_team(self, at: Time) -> Bool {
  not @is_team_there(at) and @team.feeds.any(feed => at < feed.span.from < at + @pace.minimum)
}
