// What covers a yard at one fall: its snow, and whatever is parked then.
import ./grid { Grid }
import ./rectangles { Rectangle, is_covered }
import ./routes { Route }
import ./yard { Amount, Refusal, Yard, max_amount }

// `grid` is the yard's map, with an obstacle wherever something is parked. `snow` includes the
// fall's own `depth`, which is 0 today.
pub type Cover {
  pub readonly grid: Grid,
  pub readonly depth: Amount,
  pub readonly snow: List<Amount>,
}
  claim @snow.size == @grid.ground.size
  claim every square, units in @snow { units == 0 or @grid.ground[square] is not :obstacle }

// The cover has this yard's map, nothing parked on its piles, and all of its own depth.
pub spec fn Cover.lies_on(self, courtyard: Yard) -> Bool {
  @grid.only_adds_obstacles_to(courtyard.map)
    and every pile in courtyard.piles { @grid.ground.get(pile.square) is some(:paving) }
    and every square, units in @snow { units >= @fallen_on(courtyard, square) }
}

// A fall's own depth misses the obstacles, what's parked and the piles' squares.
pub spec fn Cover.fallen_on(self, courtyard: Yard, square: Int) -> Int {
  is_missed = @grid.ground.get(square) is some(:obstacle)
    or courtyard.piles.any(pile => pile.square == square)
  if is_missed { 0 } else { @depth }
}

// The rest of a square's snow, which a digit or a snow line gave it.
pub spec fn Cover.entered_on(self, courtyard: Yard, square: Int) -> Int {
  (@snow.get(square) else 0) - @fallen_on(courtyard, square)
}

// A fresh fall, with nothing parked.
pub fn Cover.new(courtyard: Yard, depth: Amount) -> Cover {
  claim result.lies_on(courtyard) and result.grid == courtyard.map and result.depth == depth
  claim every square, units in result.snow { units == result.fallen_on(courtyard, square) }

  var snow = courtyard.map.ground.map(ground => if ground is :obstacle { Amount(0) } else { depth })
  for pile in courtyard.piles { snow[pile.square] = 0 }

  Cover { grid: courtyard.map, depth, snow }
}

// The squares that have snow, in reading order.
pub fn Cover.patch_squares(self) -> List<Int> {
  claim result == range_list(0, @snow.size).filter(square => (@snow.get(square) else 0) > 0)
  claim result.sum(square => Int(@snow.get(square) else 0)) == @snow.sum()

  var squares = List<Int>()
  for square, units in @snow {
    if units > 0 { squares.push(square) }
  }

  squares
}

pub fn Cover.add_snow(edit self, square: Size, units: Amount) {
  require square < @snow.size
  claim if succeeds { @snow.sum() == (old @snow).sum() + units }

  // The snow lands on its own square, and only an obstacle or the limit can refuse it.
  claim fails == (@grid.ground[square] is :obstacle or (old @snow)[square] + units > max_amount)
  claim every at, had in old @snow {
    @snow[at] == if succeeds and at == square { had + units } else { had }
  }

  claim identical(self, Cover { ..old self, snow: @snow })

  if @grid.ground[square] is :obstacle { fail Refusal.snow_on_obstacle }
  @snow[square] = Amount.of(@snow[square] + units) else fail Refusal.too_deep
}

// Turns the rectangle with these opposite corners into obstacles, which the fall's depth misses.
pub fn Cover.park(edit self, courtyard: Yard, corner: Size, opposite: Size) {
  require corner < @snow.size and opposite < @snow.size
  proved require @lies_on(courtyard)
  claim @lies_on(courtyard) and @depth == old @depth

  // Only a pile or entered snow can refuse it, and it changes just the squares that it covers.
  spec width = courtyard.map.width
  claim fails
    == (courtyard.piles.any(pile => is_covered(width, corner, opposite, pile.square))
      or any square in 0..@snow.size {
        is_covered(width, corner, opposite, square) and (old self).entered_on(courtyard, square) > 0
      })

  claim every square in 0..@snow.size {
    @entered_on(courtyard, square) == (old self).entered_on(courtyard, square)
  }

  claim every square, had in old @grid.ground {
    if succeeds and is_covered(width, corner, opposite, square) {
      @grid.ground[square] is :obstacle and @snow[square] == 0
    } else {
      @grid.ground[square] == had and @snow[square] == (old @snow)[square]
    }
  }

  // No push can cross what's parked.
  claim every route: Route {
    every from: Int {
      every to: Int {
        if succeeds and route.leads(@grid, from, to) {
          every square in route.squares { not is_covered(width, corner, opposite, square) }
        }
      }
    }
  }

  area = Rectangle(@grid.width, corner, opposite)
  if courtyard.piles.first_where(pile => area.has(pile.square)) is some(pile) {
    fail Refusal.square_taken(pile.letter)
  }

  if area.first_where(square => @has_entered_snow(square)) is some(square) {
    (row, column) = @grid.position_of(square)
    fail Refusal.snow_to_clear(row, column)
  }

  @grid.block(area)
  area.fill(edit @snow, 0)
}

// An obstacle has no snow, and any other square has just the fall's depth until more is entered
// there. The exception is a pile's square, which the depth misses, so rule those out first.
fn Cover.has_entered_snow(self, square: Size) -> Bool {
  claim every courtyard: Yard {
    if courtyard.piles.all(pile => pile.square != square) {
      result == (@entered_on(courtyard, square) > 0)
    }
  }

  @snow[square] > @depth
}
