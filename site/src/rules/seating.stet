// Keeps people in familiar places from one layout to the next.
import ./call { Source }
import ./layout { Layout, are_distinct }
import ./seats { Rect }

part proofs/seating

// Losing one's own seat costs more than any moves across the frame could.
const cost_of_losing_seat = 1_000_000_000

// `seat` is the one that the source last had in this same arrangement of seats, and `place` is
// where it last was in any.
type Memory { seat: Rect?, place: Rect? }

// Rearranges the layout to suit those before it. Whatever is in the large seat stays there.
pub fn settle(layout: Layout, earlier: [Layout]) -> Layout {
  claim every source in result.sources() { layout.shows(source) }
  claim result.is_empty() == layout.is_empty()
  claim not result.seats.has(none)
  claim if not layout.seats.has(none) {
    every source in layout.sources() { result.shows(source) }
  }

  claim if not layout.seats.has(none) and layout.seats.size > 1 {
    result.featured() == layout.featured()
  }

  claim if not layout.seats.has(none) { keeps_seats(result, earlier) }

  var sources = layout.sources()
  rects = seats.arrange(layout.style, sources.size)
  var memories = sources.map(source => recall(source, layout, earlier))
  first = if layout.featured() is none { 0 } else { 1 }

  // Each swap lowers the total cost, so this ends.
  while better_swap(memories, rects, first) is some((a, b)) {
    invariant sources.size == rects.size and memories.size == rects.size
    invariant every source: Source { sources.has(source) == layout.shows(source) }
    invariant if not layout.seats.has(none) {
      are_distinct(sources) and (first == 0 or sources[0] == layout.featured())
    }

    invariant every i, source in sources { remembers(memories[i], source, layout, earlier) }

    sources.swap(a, b)
    memories.swap(a, b)
  }

  settled = Layout(layout.style, sources)
  prove if not layout.seats.has(none) {
    settled.seats.size == layout.seats.size
      and every i, source in sources { settled.seats[i] == source and settled.shows(source) }
  }

  prove every source in layout.sources() { sources.has(source) }

  prove if not layout.seats.has(none) and layout.seats.size > 1 {
    keeps_seats(settled, earlier)
  } by {
    seats_are_kept(settled, layout, earlier, sources, memories, rects, first)
  }

  settled
}

// Whoever had a seat the last time that the frame was divided in this way has it again, unless it's
// the large seat that they're moving into or out of.
pub spec fn keeps_seats(layout: Layout, earlier: [Layout]) -> Bool {
  every index, last in earlier {
    if is_last_alike(index, earlier, layout) {
      every was, seat in last.seats {
        every now, same in layout.seats {
          seat is none
            or seat != same
            or was == now
            or (layout.style is :featured and min(was, now) == 0)
        }
      }
    }
  }
}

spec fn is_last_alike(index: Int, earlier: [Layout], layout: Layout) -> Bool {
  every at, other in earlier {
    at < index
      or (at == index) == (other.style == layout.style and other.seats.size == layout.seats.size)
  }
}

// Having the large seat or the whole frame says nothing about where someone usually sits.
fn recall(source: Source, layout: Layout, earlier: [Layout]) -> Memory {
  claim remembers(result, source, layout, earlier)

  alike: read Layout? =
    earlier.last_where(it => it.style == layout.style and it.seats.size == layout.seats.size)
  among_others: read Layout? =
    earlier.last_where(it => it.seats.size > 1 and it.shows(source) and it.featured() != source)
  Memory { seat: alike?.rect_of(source), place: among_others?.rect_of(source) }
}

fn better_swap(memories: [Memory], rects: [Rect], first: Size) -> (Size, Size)? {
  require memories.size == rects.size
  claim if result is some((a, b)) { first <= a < b < rects.size }

  // Once no swap helps, everyone whose own seat is among these has it.
  claim if result is none
      and are_alike(rects, first)
      and every memory in memories { is_in_frame(memory.place) } {
    every b in first..rects.size {
      every a in first..b { is_content(memories, rects, a, b) }
    }
  }

  for b in first..rects.size {
    for a in first..b {
      now = cost(memories[a], rects[a]) + cost(memories[b], rects[b])
      if cost(memories[a], rects[b]) + cost(memories[b], rects[a]) < now { return (a, b) }
    }
  }

  none
}

// Distances are squared, which keeps people in order, so their paths seldom cross.
fn cost(memory: Memory, rect: Rect) -> Int {
  claim if memory.seat is some(own) and own.width == rect.width {
    result == if own == rect { 0 } else { cost_of_losing_seat }
  } else if is_in_frame(memory.place) and is_in_frame(rect) {
    0 <= result < cost_of_losing_seat
  }

  if memory.seat is some(own) and own.width == rect.width {
    return if own == rect { 0 } else { cost_of_losing_seat }
  }

  place = memory.place else return 0
  across = rect.x + rect.width / 2 - (place.x + place.width / 2)
  down = rect.y + rect.height / 2 - (place.y + place.height / 2)
  across * across + down * down
}
