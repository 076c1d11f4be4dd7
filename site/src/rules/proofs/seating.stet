part of seating

spec fn remembers(memory: Memory, source: Source, layout: Layout, earlier: [Layout]) -> Bool {
  is_in_frame(memory.place) and every index, last in earlier {
    if is_last_alike(index, earlier, layout) {
      if memory.seat is some(rect) { last.seats_at(source, rect) } else { not last.shows(source) }
    }
  }
}

spec fn is_in_frame(place: Rect?) -> Bool {
  if place is some(rect) { seats.is_in_frame(rect) }
}

// The seats from `first` on are all of one size.
spec fn are_alike(rects: [Rect], first: Size) -> Bool {
  every j in first..rects.size {
    is_in_frame(rects[j])
      and every i in first..j { rects[i] != rects[j] and rects[i].width == rects[j].width }
  }
}

spec fn is_content(memories: [Memory], rects: [Rect], a: Size, b: Size) -> Bool {
  require a < b < rects.size and memories.size == rects.size

  memories[a].seat == memories[b].seat
    or (memories[a].seat != rects[b] and memories[b].seat != rects[a])
}

proof fn seats_are_kept(
  settled: Layout,
  layout: Layout,
  earlier: [Layout],
  sources: [Source],
  memories: [Memory],
  rects: [Rect],
  first: Size,
) {
  require settled.style == layout.style and first == if layout.style is :featured { 1 } else { 0 }
  require settled.seats.size == rects.size and layout.seats.size == rects.size
  require sources.size == rects.size and memories.size == rects.size
  require every i, rect in rects { rect == seats.seat(layout.style, rects.size, i) }
  require every i, source in sources {
    settled.seats[i] == source and remembers(memories[i], source, layout, earlier)
  }

  require every b in first..rects.size {
    every a in first..b { is_content(memories, rects, a, b) }
  }

  require every b in 0..rects.size {
    every a in 0..b { rects[a] != rects[b] }
  }

  claim keeps_seats(settled, earlier)

  prove every index, last in earlier {
    every was in first..rects.size {
      every now in first..rects.size {
        if is_last_alike(index, earlier, layout)
            and last.seats.get(was) == some(some(sources[now])) {
          was == now
        }
      }
    }
  }
}
