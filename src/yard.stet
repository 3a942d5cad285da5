// What all the falls share: a courtyard's map and its piles. One fall's part is in cover.stet.
import ./grid { Grid, Ground }

// Both solvers keep their costs in 32 bits, and need room to double a price.
pub const max_amount = 1_000_000_000

// Whole units of snow, or the cost of moving one of them.
pub type Amount = Int where 0 <= it <= max_amount

// `room` is the pile's remaining capacity, and `holds` is the snow that's already in it.
pub data Pile { letter: Char, square: Size, room: Amount, holds: Amount = 0 }
  where room + holds <= max_amount

// The room that the pile would have if all its snow melted.
pub fn Pile.capacity(self) -> Amount { @room + @holds }

// The map has nothing parked on it. Piles are in the order of their letters.
pub type Yard { pub readonly map: Grid, pub readonly piles: List<Pile> = [] }
  // No pile sits on an exit or a drain.
  claim every pile in @piles { @map.ground.get(pile.square) is some(:paving) }
  // The map tells piles apart by their letters, and has room for one on each square.
  claim every at, pile in @piles {
    every other in @piles[..at] { other.letter < pile.letter and other.square != pile.square }
  }

pub fn Yard.new(take map: Grid) -> Yard {
  claim result.map == old map and result.piles.is_empty()

  Yard { map }
}

// `today` is the map with what's been parked on it so far.
pub fn Yard.add_pile(edit self, pile: Pile, today: Grid) {
  require pile.square < today.ground.size
  proved require today.only_adds_obstacles_to(@map)

  // A pile with its own letter is accepted on any free paving, and the other piles stay.
  claim succeeds
    == (today.ground[pile.square] is :paving
      and (old @piles).all(other => other.letter != pile.letter and other.square != pile.square))
  claim if succeeds { is_permutation(@piles, old @piles + [pile]) } else { @piles == old @piles }
  claim identical(self, Yard { ..old self, piles: @piles })

  ground = today.ground[pile.square]
  if ground is not :paving { fail Refusal.pile_on(ground) }
  for other in @piles {
    if other.letter == pile.letter { fail Refusal.letter_taken(other.letter) }
    if other.square == pile.square { fail Refusal.square_taken(other.letter) }
  }

  @piles.insert(@piles.count(other => other.letter < pile.letter), pile)
}

// Why a pile, some snow or a parked rectangle can't be added.
pub type Refusal =
  | pile_on(Ground)
  | square_taken(Char)
  | letter_taken(Char)
  | snow_on_obstacle
  | too_deep
  | snow_to_clear(row: Int, column: Int)

pub fn Refusal.message(self) -> Text {
  match self {
    :pile_on(ground) => "a pile can't sit on {ground.description}"
    :square_taken(letter) => "pile {letter} is already on that square"
    :letter_taken(letter) => "there's already a pile {letter}"
    :snow_on_obstacle => "snow can't lie on an obstacle"
    :too_deep => "a square can't hold more than {max_amount} units"
    :snow_to_clear(row, column) =>
      "row {row}, column {column} has snow to clear, so nothing can be parked there"
  }
}
