// A courtyard: its ground, the snow on it, and the piles that can take more.
import ./rectangles { Rectangle, is_covered }
import ./routes { Route }

// The flow solver counts in 32 bits, and needs room to double a price.
pub const max_amount = 1_000_000_000

// Whole units of snow, or the cost of moving one of them.
pub type Amount = Int where 0 <= it <= max_amount

pub table Ground | symbol: Char | description: Str {
  paving         | '.'          | "paving"
  obstacle       | '#'          | "an obstacle"
  exit           | '='          | "an exit"
  drain          | '@'          | "a drain"
}

// `room` is the pile's remaining capacity, and `holds` is the snow that's already in it.
pub data Pile { letter: Char, square: Size, room: Amount, holds: Amount = 0 }
  where room + holds <= max_amount

// The room that the pile would have if all its snow melted.
pub fn Pile.capacity(self) -> Amount { @room + @holds }

pub type Refusal =
  | pile_on(Ground)
  | square_taken(Char)
  | letter_taken(Char)
  | snow_on_obstacle
  | too_deep
  | snow_to_clear(row: Int, column: Int)

// Squares are numbered from 0 in reading order. Piles are in the order of their letters.
// `drawn` is the ground as the map has it, which all the falls share. `ground` is the same, but
// with an obstacle wherever something is parked at this fall. `snow` includes the fall's own
// `depth`, which is 0 today.
pub type Yard {
  pub readonly width: Size,
  pub readonly drawn: Frozen<List<Ground>>,
  pub readonly ground: List<Ground>,
  pub readonly depth: Amount = 0,
  pub readonly snow: List<Amount>,
  pub readonly piles: List<Pile> = [],
}
  claim @width > 0 and @ground.size % @width == 0 and @snow.size == @ground.size
  claim @drawn.size == @ground.size
  claim every square, ground in @ground { ground == @drawn.value[square] or ground is :obstacle }
  claim every square, units in @snow { units == 0 or @ground[square] is not :obstacle }
  claim every square, units in @snow { units >= @fallen_on(square) }
  // No pile sits on an exit or a drain.
  claim every pile in @piles { @ground.get(pile.square) is some(:paving) }
  // The map tells piles apart by their letters, and has room for one on each square.
  claim every at, pile in @piles {
    every other in @piles[..at] { other.letter < pile.letter and other.square != pile.square }
  }

// A fall's own depth misses the obstacles, what's parked and the piles' squares.
pub spec fn Yard.fallen_on(self, square: Int) -> Int {
  is_missed = @ground.get(square) is some(:obstacle) or @piles.any(pile => pile.square == square)
  if is_missed { 0 } else { @depth }
}

// The rest of a square's snow, which a digit or a snow line gave it.
pub spec fn Yard.entered_on(self, square: Int) -> Int {
  (@snow.get(square) else 0) - @fallen_on(square)
}

pub fn Yard.new(width: Size, take ground: List<Ground>) -> Yard {
  require width > 0 and ground.size % width == 0
  claim result.width == width and result.drawn.value == old ground and result.ground == old ground
  claim result.piles.is_empty() and result.snow.all(units => units == 0)

  Yard { width, drawn: Frozen.of(ground), snow: List.filled(ground.size, 0), ground }
}

// Rows and columns count from 1, at the top left.
pub fn Yard.square_at(self, row: Amount, column: Amount) -> Size? {
  claim (result is none) == not (1 <= row <= @ground.size / @width and 1 <= column <= @width)
  claim if result is some(square) {
    square < @ground.size and @position_of(square) == (row, column)
  }

  if not (1 <= row <= @ground.size / @width and 1 <= column <= @width) { return none }
  (row - 1) * @width + column - 1
}

// Returns the row and the column.
pub fn Yard.position_of(self, square: Size) -> (Int, Int) {
  claim 1 <= result.1 <= @width and (result.0 - 1) * @width + result.1 - 1 == square

  (square / @width + 1, square % @width + 1)
}

// The squares that have snow, in reading order.
pub fn Yard.patch_squares(self) -> List<Int> {
  claim result == range_list(0, @snow.size).filter(square => (@snow.get(square) else 0) > 0)
  claim result.sum(square => Int(@snow.get(square) else 0)) == @snow.sum()

  var squares = List<Int>()
  for square, units in @snow {
    if units > 0 { squares.push(square) }
  }

  squares
}

// The same yard with nothing parked and only a fresh fall on it, which misses the obstacles and the
// piles' squares.
pub fn Yard.with_fall(self, depth: Amount) -> Yard {
  claim result.width == @width and result.drawn == @drawn and result.piles == @piles
  claim result.ground == @drawn.value and result.depth == depth
  claim every square, units in result.snow {
    if result.ground[square] is :obstacle or @piles.any(pile => pile.square == square) {
      units == 0
    } else {
      units == depth
    }
  }

  var snow = @drawn.value.map(ground => if ground is :obstacle { Amount(0) } else { depth })
  for pile in @piles { snow[pile.square] = 0 }

  Yard { width: @width, drawn: @drawn, ground: @drawn.value, depth, snow, piles: @piles }
}

pub fn Yard.add_snow(edit self, square: Size, units: Amount) {
  require square < @ground.size
  claim if succeeds { @snow.sum() == (old @snow).sum() + units }

  // The snow lands on its own square, and only an obstacle or the limit can refuse it.
  claim fails == (@ground[square] is :obstacle or (old @snow)[square] + units > max_amount)
  claim every at, had in old @snow {
    @snow[at] == if succeeds and at == square { had + units } else { had }
  }

  claim identical(self, Yard { ..old self, snow: @snow })

  if @ground[square] is :obstacle { fail Refusal.snow_on_obstacle }
  @snow[square] = Amount.of(@snow[square] + units) else fail Refusal.too_deep
}

pub fn Yard.add_pile(edit self, pile: Pile) {
  require pile.square < @ground.size

  // A pile with its own letter is accepted on any free paving, and the other piles stay.
  claim succeeds
    == (@ground[pile.square] is :paving
      and (old @piles).all(other => other.letter != pile.letter and other.square != pile.square))
  claim if succeeds { is_permutation(@piles, old @piles + [pile]) } else { @piles == old @piles }
  claim identical(self, Yard { ..old self, piles: @piles })

  ground = @ground[pile.square]
  if ground is not :paving { fail Refusal.pile_on(ground) }
  for other in @piles {
    if other.letter == pile.letter { fail Refusal.letter_taken(other.letter) }
    if other.square == pile.square { fail Refusal.square_taken(other.letter) }
  }

  @piles.insert(@piles.count(other => other.letter < pile.letter), pile)
}

// Turns the rectangle with these opposite corners into obstacles, which the fall's depth misses.
pub fn Yard.park(edit self, corner: Size, opposite: Size) {
  require corner < @ground.size and opposite < @ground.size

  // Only a pile or entered snow can refuse it, and it changes just the squares that it covers.
  claim fails
    == (@piles.any(pile => is_covered(@width, corner, opposite, pile.square))
      or any square in 0..@snow.size {
        is_covered(@width, corner, opposite, square) and (old self).entered_on(square) > 0
      })

  claim every square in 0..@snow.size { @entered_on(square) == (old self).entered_on(square) }
  claim every square, had in old @ground {
    if succeeds and is_covered(@width, corner, opposite, square) {
      @ground[square] is :obstacle and @snow[square] == 0
    } else {
      @ground[square] == had and @snow[square] == (old @snow)[square]
    }
  }

  claim identical(self, Yard { ..old self, ground: @ground, snow: @snow })

  // No push can cross what's parked, and it's gone at the next fall.
  claim every route: Route {
    every from: Int {
      every to: Int {
        if succeeds and route.leads(self, from, to) {
          every square in route.squares { not is_covered(@width, corner, opposite, square) }
        }
      }
    }
  }

  claim every depth: Amount { @with_fall(depth) == (old self).with_fall(depth) }

  area = Rectangle(@width, corner, opposite)
  if @piles.first_where(pile => area.has(pile.square)) is some(pile) {
    fail Refusal.square_taken(pile.letter)
  }

  if area.first_where(square => @has_entered_snow(square)) is some(square) {
    (row, column) = @position_of(square)
    fail Refusal.snow_to_clear(row, column)
  }

  area.fill(edit @ground, Ground.obstacle)
  area.fill(edit @snow, 0)
}

// An obstacle has no snow, and any other square without a pile has just the fall's depth until more
// is entered there. This is wrong for a pile's square, which the depth misses.
fn Yard.has_entered_snow(self, square: Size) -> Bool {
  claim if @piles.all(pile => pile.square != square) { result == (@entered_on(square) > 0) }

  @snow[square] > @depth
}

pub fn Refusal.message(self) -> Text {
  match self {
    :pile_on(ground) => "a pile can't sit on {ground.description}"
    :square_taken(letter) => "pile {letter} is already on that square"
    :letter_taken(letter) => "there's already a pile {letter}"
    :snow_on_obstacle => "snow can't lie on an obstacle"
    :too_deep => "a square can't hold more than {max_amount} units"
    :snow_to_clear(row, column) =>
      "row {row}, column {column} has snow to clear, so nothing can be parked there"
  }
}
