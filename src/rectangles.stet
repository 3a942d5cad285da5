// A rectangle of a grid's squares, which are numbered from 0 in reading order.

// Rows and columns count from 0 here, and all four edges are included.
pub type Rectangle { width: Size, top: Size, bottom: Size, left: Size, right: Size }
  claim @top <= @bottom and @left <= @right < @width

// `width` is the grid's, and the corners may come in either order.
pub fn Rectangle.new(width: Size, corner: Size, opposite: Size) -> Rectangle {
  require width > 0

  (top, bottom) = in_order(corner / width, opposite / width)
  (left, right) = in_order(corner % width, opposite % width)
  Rectangle { width, top, bottom, left, right }
}

fn in_order(a: Int, b: Int) -> (Int, Int) { (min(a, b), max(a, b)) }

pub fn Rectangle.has(self, square: Size) -> Bool {
  @top <= square / @width <= @bottom and @left <= square % @width <= @right
}

// Returns the rectangle's first square in a row, and the square after its last.
fn Rectangle.span(self, row: Int) -> (Int, Int) {
  (row * @width + @left, row * @width + @right + 1)
}

// Tries the squares in reading order.
pub fn Rectangle.first_where(self, is_wanted: fn(Size) -> Bool) -> Size? {
  claim match result {
    some(found) => @has(found) and is_wanted(found)
    none => every square: Size { not (@has(square) and is_wanted(square)) }
  }

  for row in @top..@bottom + 1 {
    (start, end) = @span(row)
    for square in start..end {
      if is_wanted(square) { return square }
    }
  }

  none
}

// `items` has one for each square of the grid.
pub fn Rectangle.fill<T: Plain>(self, edit items: [T], item: T) {
  claim every square, had in old items {
    identical(items[square], if @has(square) { item } else { had })
  }

  for row in @top..@bottom + 1 {
    (start, end) = @span(row)
    for square in start..end { items[square] = item }
  }
}

// The square's row and its column both lie between those of the corners, inclusive.
pub spec fn is_covered(width: Int, corner: Int, opposite: Int, square: Int) -> Bool {
  width > 0
    and is_between(square / width, corner / width, opposite / width)
    and is_between(square % width, corner % width, opposite % width)
}

spec fn is_between(number: Int, a: Int, b: Int) -> Bool { a <= number <= b or b <= number <= a }
