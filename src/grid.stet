// The squares of a yard, and what's on the ground in each.
import ./rectangles { Rectangle }
import ./yard { Amount }

pub table Ground | symbol: Char | description: Str {
  paving         | '.'          | "paving"
  obstacle       | '#'          | "an obstacle"
  exit           | '='          | "an exit"
  drain          | '@'          | "a drain"
}

// Squares are numbered from 0 in reading order.
pub type Grid { pub readonly width: Size, pub readonly ground: List<Ground> }
  claim @width > 0 and @ground.size % @width == 0

pub fn Grid.new(width: Size, take ground: List<Ground>) -> Grid {
  require width > 0 and ground.size % width == 0
  claim result.width == width and result.ground == old ground

  Grid { width, ground }
}

// Rows and columns count from 1, at the top left.
pub fn Grid.square_at(self, row: Amount, column: Amount) -> Size? {
  claim (result is none) == not (1 <= row <= @ground.size / @width and 1 <= column <= @width)
  claim if result is some(square) {
    square < @ground.size and @position_of(square) == (row, column)
  }

  if not (1 <= row <= @ground.size / @width and 1 <= column <= @width) { return none }
  (row - 1) * @width + column - 1
}

// Returns the row and the column.
pub fn Grid.position_of(self, square: Size) -> (Int, Int) {
  claim 1 <= result.1 <= @width and (result.0 - 1) * @width + result.1 - 1 == square

  (square / @width + 1, square % @width + 1)
}

pub fn Grid.block(edit self, area: Rectangle) { area.fill(edit @ground, Ground.obstacle) }

// This is how a map looks once something is parked on it.
pub spec fn Grid.only_adds_obstacles_to(self, map: Grid) -> Bool {
  @width == map.width
    and @ground.size == map.ground.size
    and every square, ground in @ground { ground == map.ground[square] or ground is :obstacle }
}
