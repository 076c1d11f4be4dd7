// Keeps people in familiar places from one layout to the next.
import ./call { Source }
import ./layout { Layout }
import ./seats { Rect }

// Losing one's own seat costs more than any moves across the frame could.
const cost_of_losing_seat = 1_000_000_000

// `seat` is the one that the source last had in this same arrangement of seats, and `place` is
// where it last was in any.
type Memory { seat: Rect?, place: Rect? }

// Rearranges the layout to suit those before it. Whatever is in the large seat stays there.
pub fn settle(layout: Layout, earlier: [Layout]) -> Layout {
  claim every source in result.sources() { layout.shows(source) }
  claim result.is_empty() == layout.is_empty()
  claim not result.seats.has(none)

  var sources = layout.sources()
  rects = seats.arrange(layout.style, sources.size)
  var memories = sources.map(source => recall(source, layout, earlier))
  first = if layout.featured() is none { 0 } else { 1 }

  // Each swap lowers the total cost, so this ends.
  while better_swap(memories, rects, first) is some((a, b)) {
    sources.swap(a, b)
    memories.swap(a, b)
  }

  Layout(layout.style, sources)
}

// Having the large seat or the whole frame says nothing about where someone usually sits.
fn recall(source: Source, layout: Layout, earlier: [Layout]) -> Memory {
  alike: read Layout? =
    earlier.last_where(it => it.style == layout.style and it.seats.size == layout.seats.size)
  among_others: read Layout? =
    earlier.last_where(it => it.seats.size > 1 and it.shows(source) and it.featured() != source)
  Memory { seat: alike?.rect_of(source), place: among_others?.rect_of(source) }
}

fn better_swap(memories: [Memory], rects: [Rect], first: Size) -> (Size, Size)? {
  for b in first..rects.size {
    for a in first..b {
      now = cost(memories[a], rects[a]) + cost(memories[b], rects[b])
      if cost(memories[a], rects[b]) + cost(memories[b], rects[a]) < now { return (a, b) }
    }
  }

  none
}

// Distances are squared, which keeps people in order, so their paths seldom cross.
fn cost(memory: Memory, rect: Rect) -> Int {
  if memory.seat is some(own) and own.width == rect.width {
    return if own == rect { 0 } else { cost_of_losing_seat }
  }

  place = memory.place else return 0
  across = rect.x + rect.width / 2 - (place.x + place.width / 2)
  down = rect.y + rect.height / 2 - (place.y + place.height / 2)
  across * across + down * down
}
