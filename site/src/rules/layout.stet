// A layout says which sources are shown, and in which seats.
import json { Json }
import ./call { Call, Source }
import ./seats { Rect, Style, are_apart, arrange, is_in_frame, max_seats }
import ./span { Span }

pub data Tile { source: Source, rect: Rect }

// `seats` has the source that's in each seat, or none if it's empty.
pub type Layout { pub readonly style: Style, pub readonly seats: List<Source?> }
  where seats.size <= max_seats
  // Nobody is shown twice.
  claim every j in 0..@seats.size {
    every i in 0..j { @seats[i] is none or @seats[i] != @seats[j] }
  }

pub Layout is Json { seats as "sources" }

// Leaves out any repeats, and any sources for which there's no seat left.
pub fn Layout.new(style: Style, wanted: [Source]) -> Layout {
  claim every source in result.sources() { wanted.has(source) }
  claim result.is_empty() == wanted.is_empty()
  claim not result.seats.has(none)
  claim result.style == if result.seats.size > 1 { style } else { :even }
  claim if wanted.size <= max_seats and are_distinct(wanted) {
    result.seats.size == wanted.size and every i, source in wanted { result.seats[i] == source }
  }

  var sources = List<Source?>()
  for done, source in wanted {
    invariant if wanted.size <= max_seats and are_distinct(wanted) {
      sources.size == done and every i in 0..done { sources[i] == wanted[i] }
    }

    if sources.size < max_seats and not sources.has(source) { sources.push(source) }
  }

  // One tile looks the same in either style, and layouts that look the same should be equal.
  Layout { style: if sources.size > 1 { style } else { :even }, seats: sources }
}

pub spec fn are_distinct(sources: [Source]) -> Bool {
  every j in 0..sources.size {
    every i in 0..j { sources[i] != sources[j] }
  }
}

// Gives the seat at `index` to the source. Any other seat that it had is left empty.
pub fn Layout.give_seat(edit self, index: Size, source: Source) {
  require index < @seats.size
  claim @style == old @style and @seats.size == old @seats.size and @seats[index] == source
  claim every other in 0..@seats.size {
    was = (old @seats)[other]
    other == index or @seats[other] == if was == source { none } else { was }
  }

  for edit seat in @seats {
    if seat == source { seat = none }
  }

  @seats[index] = source
}

// Someone who has a seat under each of two spellings is still shown only once.
pub fn Layout.spelled_as(self, people: [Text]) -> Layout {
  claim result.style == @style and result.seats.size == @seats.size
  claim every index, seat in @seats {
    now = result.seats[index]
    now == seat or (seat is some(source) and now == source.spelled_as(people))
  }

  claim every seat in @seats {
    if seat is some(source) {
      if source.spelled_as(people) returns wanted { result.shows(wanted) }
    }
  }

  var layout = self
  for index, seat in @seats {
    invariant every i in index..@seats.size { layout.seats[i] == @seats[i] }
    invariant every i in 0..index {
      if @seats[i] is some(source) {
        if source.spelled_as(people) returns wanted { layout.shows(wanted) }
      }
    }

    respelled = (seat else continue).spelled_as(people)
    if not layout.shows(respelled) { layout.give_seat(index, respelled) }
  }

  layout
}

// In the order of their seats.
pub fn Layout.sources(self) -> List<Source> {
  claim every source: Source { result.has(source) == @shows(source) }
  claim if not @seats.has(none) {
    result.size == @seats.size and every i, source in result { @seats[i] == source }
  }

  @seats.filter_map(seat => seat)
}

pub fn Layout.shows(self, source: Source) -> Bool { @seats.any(seat => seat == source) }

pub fn Layout.is_empty(self) -> Bool { @seats.all(seat => seat is none) }

// Whether one of its tiles has a picture for the whole span.
pub fn Layout.has_picture(self, call: Call, span: Span) -> Bool {
  claim result == any source in @sources() { call.has_picture(source, span) }

  @seats.any(seat => seat is some(source) and call.has_picture(source, span))
}

// Whether the source has a seat, and that's where it is.
pub spec fn Layout.seats_at(self, source: Source, rect: Rect) -> Bool {
  any index, seat in @seats {
    seat == source and rect == seats.seat(@style, @seats.size, index)
  }
}

pub fn Layout.tiles(self) -> List<Tile> {
  claim every j in 0..result.size {
    every i in 0..j { are_apart(result[i].rect, result[j].rect) }
  }

  // There's one tile for each seat that's taken, and it's in that seat.
  claim every seat in @seats {
    seat is none or any tile in result { tile.source == seat }
  }

  claim every tile in result { @seats_at(tile.source, tile.rect) and is_in_frame(tile.rect) }

  var tiles = List<Tile>()
  for index, rect in arrange(@style, @seats.size) {
    if @seats[index] is some(source) { tiles.push(Tile { source, rect }) }
  }

  tiles
}

pub fn Layout.rect_of(self, source: Source) -> Rect? {
  claim (result is none) == not @shows(source)
  claim if result is some(rect) { @seats_at(source, rect) and is_in_frame(rect) }

  @tiles().first_where(tile => tile.source == source)?.rect
}

// The source in the large seat, if there is one.
pub fn Layout.featured(self) -> Source? {
  if @style is :featured { try @seats.first() } else { none }
}

// Whether the two differ only in who has which of the seats that are the same size.
pub fn Layout.is_like(self, other: Layout) -> Bool {
  @featured() == other.featured()
    and @seats.size == other.seats.size
    and @sources().size == other.sources().size
    and @sources().all(source => other.shows(source))
}

pub table Shape   | label: Str {
  single          | "Single face"
  pair            | "Side by side"
  spotlight       | "Spotlight"
  grid            | "Grid"
  slides          | "Slides only"
  slides_and_face | "Slides + face"
  slides_and_grid | "Slides + grid"
}

// What a person would call this layout. It's none if the layout is empty.
pub fn Layout.shape(self) -> Shape? {
  first = try @sources().first()
  shape_of(@style, first.kind, @seats.size)
}

table shape_of(style: Style, first: call.Kind, count: Size) -> Shape {
  _         | :face   | 1 => :single
  _         | :screen | 1 => :slides
  :even     | _       | 2 => :pair
  :even     | _       | _ => :grid
  :featured | :face   | _ => :spotlight
  :featured | :screen | 2 => :slides_and_face
  :featured | :screen | _ => :slides_and_grid
}

pub fn Layout.name(self) -> Text { @shape()?.label else "Empty frame" }

pub fn Layout.cast(self) -> Text { @sources().map(source => source.label()).join(", ") }

test "a layout is named for what it shows" {
  (ana, ben, slides) = (call.face("Ana"), call.face("Ben"), call.screen("Ben"))
  expect Layout(:featured, [ana, ana]) == Layout(:even, [ana])
  expect Layout(:featured, [ana, slides]).name() == "Spotlight"
  expect Layout(:featured, [slides, ana, ben]).name() == "Slides + grid"
  expect Layout(:featured, [slides, ana]).cast() == "Ben’s screen, Ana"
  expect Layout(:even, []).name() == "Empty frame"
}

test "someone who changes seats leaves an empty one, and nobody else moves" {
  (ana, ben) = (call.face("Ana"), call.face("Ben"))
  var layout = Layout(:featured, [call.screen("Ben"), ana, ben])
  before = layout.tiles()
  layout.give_seat(0, ana)
  expect layout.tiles() == [Tile { source: ana, rect: before[0].rect }, before[2]]
  expect layout.name() == "Spotlight" and layout.cast() == "Ana, Ben"
  expect json.try_decode<Layout>(json.encode(layout)) == layout
}

test "a layout that was saved with every seat taken still opens" {
  saved = `{"style":"even","sources":[{"person":"Ana","kind":"face"}]}`
  expect json.try_decode<Layout>(saved) == Layout(:even, [call.face("Ana")])
}

test "a layout takes the log's spellings, and still has nobody twice" {
  tiles = [call.screen("ana"), call.face("ANA"), call.face("Ana"), call.face("ben")]
  expect Layout(:featured, tiles).spelled_as(["Ana", "Cy"]).cast() == "Ana’s screen, ANA, Ana, ben"
}
