// Whether a guest's face is shown. While none of the team is there, guests are shown as anybody
// would be. Otherwise they're shown in the scenes that they speak in, which scene_parts.stet cuts
// to fit their turns, and two kinds of rule keep them off for the rest.
//
// The director's taste decides when a guest usually comes and goes, and is only tested.
// - `audience_at` leaves guests out of the listeners of a layout that's beginning.
// - `gives_up_seat` makes it worth ending a layout whose guest is now only listening.
// - `would_delay_team` holds back a change among guests when the team is about to arrive.
//
// The limit keeps a guest near their own turns, however the scenes fall, and is proved.
// - `is_welcome` says whether a layout may begin with a guest who speaks in its scenes.
// - `deadline` is when track.stet ends that layout, if nothing has ended it sooner.
import ./call { Call, Source }
import ./layout { Layout }
import ./pace { Pace }
import ./scenes { Scene }
import ./span { Time }
import ./turns { Turn }

// It hears of speech only through the turns that count, so `call` has none.
pub type GuestSeats { call: Call, pub readonly team: Call, spoken: List<Turn>, pace: Pace }

// It has that call's guests, team and turns.
pub spec fn GuestSeats.is_for(self, call: Call, pace: Pace) -> Bool {
  @call.guests == call.guests
    and @pace == pace
    and @spoken == turns.that_count(call, pace)
    and (every feed in call.feeds { call.is_guest(feed.source.person) or @team.feeds.has(feed) })
    and every feed in @team.feeds {
      call.feeds.has(feed) and not call.is_guest(feed.source.person)
    }
}

pub fn GuestSeats.new(call: Call, pace: Pace) -> GuestSeats {
  silent = call.without_speech()
  GuestSeats { team: silent.team(), call: silent, spoken: turns.that_count(call, pace), pace }
}

pub fn GuestSeats.is_team_there(self, at: Time) -> Bool {
  @team.feeds.any(feed => feed.span.has(at))
}

// Whether it's a guest's face, at a time when there's a team to show.
fn GuestSeats.competes_with_team(self, source: Source, at: Time) -> Bool {
  @call.is_guests_face(source) and @is_team_there(at)
}

// The director's taste.

// Those who may be shown though they're only listening.
pub fn GuestSeats.audience_at(self, at: Time) -> read Call {
  if @is_team_there(at) { @team } else { @call }
}

// Whether it's the face of a guest who wouldn't speak in a layout that began at this time.
pub fn GuestSeats.gives_up_seat(self, source: Source, at: Time, all: [Scene]) -> Bool {
  @competes_with_team(source, at)
    and not scenes.ahead(all, at, @pace).any(scene => scene.speakers.has(source.person))
}

// Whether the team would arrive before a layout of guests that began at this time could end.
pub fn GuestSeats.would_delay_team(self, at: Time) -> Bool {
  not @is_team_there(at) and @team.feeds.any(feed => at < feed.span.from < at + @pace.minimum)
}

// The limit.

// Whether a layout that begins at this time may show the source for the minimum time.
pub fn GuestSeats.is_welcome(self, source: Source, at: Time) -> Bool {
  claim result or (@call.is_guests_face(source) and @is_team_there(at))

  @welcome_ends(source, at) is not some(end) or at + @pace.minimum <= end
}

// The first time at which a guest in a layout that begins at this time would outstay their turns.
pub fn GuestSeats.deadline(self, layout: Layout, at: Time) -> Int? {
  claim if result is some(end) and every source in layout.sources() { @is_welcome(source, at) } {
    at + @pace.minimum <= end
  }

  claim every source in layout.sources() {
    if @call.is_guests_face(source) and @is_team_there(at) {
      result is some(end)
        and every moment in at..end { turns.is_near_a_turn(@spoken, source.person, moment, @pace) }
    }
  }

  layout.sources().filter_map(source => @welcome_ends(source, at)).min()
}

// When a layout that begins at this time has to stop showing a guest's face. There's no such time
// for any other source, or if the team is away.
fn GuestSeats.welcome_ends(self, source: Source, at: Time) -> Int? {
  claim (result is none) == not (@call.is_guests_face(source) and @is_team_there(at))
  claim if result is some(end) {
    every moment in at..end { turns.is_near_a_turn(@spoken, source.person, moment, @pace) }
  }

  if not @competes_with_team(source, at) { return none }

  // That allows for a pause, a layout that begins as it ends, and a wait for a pin.
  reach = scenes.pause + 2 * @pace.minimum
  var end: Int = at
  for turn in @spoken {
    if turn.person == source.person and turn.span.from - reach <= end {
      end = max(end, turn.span.to + reach)
    }
  }

  end
}
