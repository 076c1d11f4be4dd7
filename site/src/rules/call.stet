// What happened in a call: who was there, who spoke and who shared a screen.
import unicode
import ./span { Span, Time }

pub type Kind = face | screen

// Something that a tile can show.
pub data Source { person: Text, kind: Kind }

pub fn face(person: Str) -> Source { Source { person, kind: :face } }

pub fn screen(person: Str) -> Source { Source { person, kind: :screen } }

pub fn Source.label(self) -> Text {
  match @kind {
    :face => @person
    :screen => "{@person}’s screen"
  }
}

// "ana" and "Ana" are one person. A name that isn't among `people` stays as it is.
pub fn Source.spelled_as(self, people: [Text]) -> Source {
  claim result.kind == @kind and unicode.name_key(result.person) == unicode.name_key(@person)
  claim people.has(result.person)
    or every person in people { unicode.name_key(person) != unicode.name_key(@person) }

  folded = unicode.name_key(@person)
  Source { ..self, person: people.first_where(it => unicode.name_key(it) == folded) else @person }
}

// A stretch in which a source has a picture: from joining to leaving, or the length of a share.
pub data Feed { source: Source, span: Span }

pub data Speech { person: Text, span: Span }

// One line's share, during one stay. A screen's feed runs on through shares that overlap, so it
// can't say which is the newest.
pub data Share { person: Text, span: Span }

// `people` is in the order in which they first joined, and `shares` in that of their lines' times.
// `guests` are those of the people whom the organizer has marked, since a log doesn't say.
pub data Call {
  people: List<Text> = [],
  feeds: List<Feed> = [],
  speech: List<Speech> = [],
  shares: List<Share> = [],
  guests: List<Text> = [],
}

pub fn Call.is_guest(self, person: Str) -> Bool { @guests.has(person) }

pub fn Call.is_guests_face(self, source: Source) -> Bool {
  source.kind is :face and @is_guest(source.person)
}

// A call lasts until the last person has left it.
pub fn Call.length(self) -> Time {
  claim every feed in @feeds { feed.span.to <= result }
  claim result == 0 or any feed in @feeds { feed.span.to == result }

  var length: Time = 0
  for feed in @feeds { length = max(length, feed.span.to) }

  length
}

pub fn Call.without_speech(self) -> Call {
  Call { people: @people, feeds: @feeds, shares: @shares, guests: @guests }
}

// Who would be there, and what they'd share, if none of the guests had come.
pub fn Call.team(self) -> Call {
  Call {
    people: @people.filter(person => not @is_guest(person)),
    feeds: @feeds.filter(feed => not @is_guest(feed.source.person)),
    shares: @shares.filter(share => not @is_guest(share.person)),
  }
}

pub fn Call.feeds_at(self, at: Time) -> List<Feed> { @feeds.filter(feed => feed.span.has(at)) }

// Whether the source has a picture at that moment.
pub spec fn Call.is_there(self, source: Source, at: Int) -> Bool {
  any feed in @feeds {
    feed.source == source and feed.span.from <= at < feed.span.to
  }
}

// Whether the source has a picture for the whole span.
pub fn Call.has_picture(self, source: Source, span: Span) -> Bool {
  claim result == any feed in @feeds {
    feed.source == source and feed.span.from <= span.from and span.to <= feed.span.to
  }

  @feeds.any(feed => feed.source == source and feed.span.covers(span))
}

// Whether each feed is from one of `people`, while they're in the call. `log.read` proves it.
pub fn Call.is_consistent(self) -> Bool {
  @feeds.all(feed => {
    @people.has(feed.source.person) and @has_picture(face(feed.source.person), feed.span)
  })
}

// The moments at which someone joins or leaves, or a share starts or ends.
pub fn Call.comings_and_goings(self) -> List<Time> {
  spans = @feeds.map(feed => feed.span) + @shares.map(share => share.span)
  spans.flat_map(span => [span.from, span.to])
}
