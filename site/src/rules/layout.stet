// A layout says which sources are shown, and in which seats.
import json { Json }
import ./call { Source }
import ./seats { Rect, Style, are_apart, max_seats }

pub data Tile { source: Source, rect: Rect }

// `sources` is in the order of the seats.
pub type Layout { pub readonly style: Style, pub readonly sources: List<Source> }
  where sources.size <= max_seats
  // Nobody is shown twice.
  claim every j in 0..@sources.size {
    every i in 0..j { @sources[i] != @sources[j] }
  }

pub Layout is Json

// Leaves out any repeats, and any sources for which there's no seat left.
pub fn Layout.new(style: Style, wanted: [Source]) -> Layout {
  claim every source in result.sources { wanted.has(source) }
  claim result.sources.is_empty() == wanted.is_empty()

  var sources = List<Source>()
  for source in wanted {
    if sources.size < max_seats and not sources.has(source) { sources.push(source) }
  }

  // One tile looks the same in either style, and layouts that look the same should be equal.
  Layout { style: if sources.size > 1 { style } else { :even }, sources }
}

pub fn Layout.tiles(self) -> List<Tile> {
  claim every j in 0..result.size {
    every i in 0..j { are_apart(result[i].rect, result[j].rect) }
  }

  rects = seats.arrange(@style, @sources.size)
  List.filled_by(rects.size, index => Tile { source: @sources[index], rect: rects[index] })
}

pub fn Layout.rect_of(self, source: Source) -> Rect? {
  @tiles().first_where(tile => tile.source == source)?.rect
}

// The source in the large seat, if there is one.
pub fn Layout.featured(self) -> Source? {
  if @style is :featured { @sources.first() } else { none }
}

// Whether the two differ only in who has which of the seats that are the same size.
pub fn Layout.is_like(self, other: Layout) -> Bool {
  @featured() == other.featured()
    and @sources.size == other.sources.size
    and @sources.all(source => other.sources.has(source))
}

pub table Shape   | label: Str {
  single          | "Single face"
  pair            | "Side by side"
  spotlight       | "Spotlight"
  grid            | "Grid"
  slides          | "Slides only"
  slides_and_face | "Slides + face"
  slides_and_grid | "Slides + grid"
}

// What a person would call this layout. It's none if the layout is empty.
pub fn Layout.shape(self) -> Shape? {
  first = try @sources.first()
  shape_of(@style, first.kind, @sources.size)
}

table shape_of(style: Style, first: call.Kind, count: Size) -> Shape {
  _         | :face   | 1 => :single
  _         | :screen | 1 => :slides
  :even     | _       | 2 => :pair
  :even     | _       | _ => :grid
  :featured | :face   | _ => :spotlight
  :featured | :screen | 2 => :slides_and_face
  :featured | :screen | _ => :slides_and_grid
}

pub fn Layout.name(self) -> Text { @shape()?.label else "Empty frame" }

pub fn Layout.cast(self) -> Text { @sources.map(source => source.label()).join(", ") }

test "a layout is named for what it shows" {
  (ana, ben, slides) = (call.face("Ana"), call.face("Ben"), call.screen("Ben"))
  expect Layout(:featured, [ana, ana]) == Layout(:even, [ana])
  expect Layout(:featured, [ana, slides]).name() == "Spotlight"
  expect Layout(:featured, [slides, ana, ben]).name() == "Slides + grid"
  expect Layout(:featured, [slides, ana]).cast() == "Ben’s screen, Ana"
  expect Layout(:even, []).name() == "Empty frame"
}
