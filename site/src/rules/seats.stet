// Where tiles go in the frame. Every seat is 16:9 in whole pixels, so no video needs cropping.

pub const frame_width = 1920
pub const frame_height = 1080

// With more tiles than this, faces would be too small to recognize.
pub const max_seats = 16

const gap = 18

pub data Rect { x: Int, y: Int, width: Int, height: Int }

// Seats are all the same size, or else the first is large and the others are beside it.
pub type Style = even | featured

type Count = Int where 0 <= it <= max_seats
type Columns = Int where 1 <= it <= 4

// A seat is 16 units wide and 9 high, so one of 120 fills the frame.
type Unit = Int where 1 <= it <= 120

pub fn are_apart(a: Rect, b: Rect) -> Bool {
  a.x + a.width <= b.x or b.x + b.width <= a.x or a.y + a.height <= b.y or b.y + b.height <= a.y
}

pub spec fn is_in_frame(rect: Rect) -> Bool {
  0 <= rect.x < rect.x + rect.width <= frame_width
    and 0 <= rect.y < rect.y + rect.height <= frame_height
}

pub fn arrange(style: Style, count: Count) -> List<Rect> {
  claim result.size == count
  claim every index in 0..count { result[index] == seat(style, count, index) }
  claim every j in 0..result.size {
    every i in 0..j { are_apart(result[i], result[j]) }
  }

  claim every seat in result { is_in_frame(seat) }
  claim every seat in result { seat.width * 9 == seat.height * 16 }

  // All but the large one are the same size.
  claim every index, seat in result {
    (seat.width == result[count - 1].width) == (index > 0 or style is :even or count == 1)
  }

  List.filled_by(count, index => seat(style, count, index))
}

pub fn seat(style: Style, count: Count, index: Count) -> Rect {
  if style is :even or count <= 1 {
    (columns, unit) = even_grid(count)
    return Grid { left: (frame_width - width_of(columns, unit)) / 2, count, columns, unit }.cell(
      index
    )
  }

  (large, columns, unit) = featured_grid(count)
  left = (frame_width - large * 16 - gap - width_of(columns, unit)) / 2
  if index == 0 {
    return Grid { left, count: 1, columns: 1, unit: large }.cell(0)
  }

  Grid { left: left + large * 16 + gap, count: count - 1, columns, unit }.cell(index - 1)
}

table even_grid(count: Count) -> (Columns, Unit) {
  0..=1 => (1, 120)
  2     => (2, 58)
  3..=4 => (2, 56)
  5..=6 => (3, 38)
  7..=9 => (3, 37)
  else  => (4, 27)
}

// The size of the large seat, and then the grid that's beside it.
table featured_grid(count: Count) -> (Unit, Columns, Unit) {
  0..=4   => (88, 1, 28)
  5..=9   => (72, 2, 21)
  10..=13 => (78, 2, 17)
  else    => (71, 3, 14)
}

fn width_of(columns: Int, unit: Unit) -> Int { columns * (unit * 16 + gap) - gap }

type Grid { left: Int, count: Count, columns: Columns, unit: Unit }

// The grid is centered from top to bottom, and a last row that isn't full is centered under the
// rest.
fn Grid.cell(self, index: Count) -> Rect {
  (width, height) = (@unit * 16, @unit * 9)
  (row, column) = (index / @columns, index % @columns)
  top = (frame_height + gap - @count.ceil_div(@columns) * (height + gap)) / 2
  missing = max(0, (row + 1) * @columns - @count)
  Rect {
    x: @left + (2 * column + missing) * (width + gap) / 2,
    y: top + row * (height + gap),
    width,
    height,
  }
}

expect arrange(each(Style.even, Style.featured), 1)
  == [Rect { x: 0, y: 0, width: 1920, height: 1080 }]

expect arrange(:even, 3).map(it => (it.x, it.y)) == [(55, 27), (969, 27), (512, 549)]

expect arrange(:featured, 4).map(it => (it.x, it.y))
  == [(23, 144), (1449, 144), (1449, 414), (1449, 684)]
