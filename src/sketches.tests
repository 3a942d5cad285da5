// Random yards, described without the program's own types or code, so that tests can judge it.
import random

// Rows and columns count from 1, as they do in a yard file.
pub data Spot { row: Int, column: Int }
pub data SketchPile { letter: Char, spot: Spot, room: Int, holds: Int = 0 }

// `ground` and `snow` have every spot, in reading order. The piles are in letter order.
pub data Sketch {
  width: Int,
  ground: Map<Spot, Char>,
  snow: Map<Spot, Int>,
  piles: List<SketchPile>,
  truck_price: Int,
}

pub fn random_sketch(seed: u64, longest_side: Size, most_snow: Size) -> Sketch {
  var rng = random.new(seed)
  sketch_of_size(seed +% 1, 1 + rng.below(longest_side), 1 + rng.below(longest_side), most_snow)
}

// Each yard draws its own share of obstacles and of snow, so some are open and some are mazes, and
// its own room and price, so the truck may take none of the snow or all of it.
pub fn sketch_of_size(seed: u64, width: Size, height: Size, most_snow: Size) -> Sketch {
  var rng = random.new(seed)
  percent_blocked = rng.below(45)
  percent_snowy = rng.below(101)

  var ground = Map<Spot, Char>(), snow = Map<Spot, Int>()
  for row in 1..=height {
    for column in 1..=width {
      spot = Spot { row, column }
      is_blocked = rng.below(100) < percent_blocked
      ground[spot] = if is_blocked { '#' } else { "=@........".char_list()[rng.below(10)] }
      snow[spot] = if is_blocked or rng.below(100) >= percent_snowy {
        0
      } else {
        1 + rng.below(most_snow)
      }
    }
  }

  var paving = ground.keys().filter(spot => ground.get(spot) == '.')
  var letters = "ABCDEFGHIJKLMNOPQRSTUVWXYZ".char_list()
  rng.shuffle(edit paving)
  rng.shuffle(edit letters)
  pile_count = rng.below(min(paving.size, letters.size) + 1)
  most_room = min(3 * snow.values().sum() / (pile_count + 1) + 1, 1_000_000_000)
  piles = List.filled_by(pile_count, at => SketchPile {
    letter: letters[at],
    spot: paving[at],
    room: rng.below(most_room + 1),
  })

  truck_price = rng.below([4, width + height, 1_000_000_001][rng.below(3)])
  Sketch { width, ground, snow, piles: piles.sorted_by(pile => pile.letter), truck_price }
}

// The yard file. Snow that doesn't fit in the map gets a line of its own, and the piles are in
// reading order, which isn't the order of their letters.
pub fn Sketch.file(self) -> Text {
  var map = "", statements = ""
  for spot, symbol in @ground {
    units = @snow_at(spot)
    digit = if symbol == '.' { min(units, 9) } else { 0 }
    map.add(if digit > 0 { "{digit}" } else { "{symbol}" })
    if spot.column == @width { map.add("\n") }

    place = "at {spot.row} {spot.column}"
    if units > digit { statements.add("snow {units - digit} {place}\n") }
    if @pile_at(spot) is some(pile) {
      holds = if pile.holds > 0 { " holds {pile.holds}" } else { "" }
      statements.add("pile {pile.letter} {place} room {pile.room}{holds}\n")
    }
  }

  "{map}{statements}truck {@truck_price}\n"
}

// `yard` has this fall's snow and price, and `lines` is its part of the yard file.
pub data SketchFall { thaw: Int, yard: Sketch, lines: Text }

// Today, and then at least one fall.
pub fn random_falls(seed: u64, longest_side: Size, most_snow: Size) -> List<SketchFall> {
  var rng = random.new(seed +% 2), today = random_sketch(seed, longest_side, most_snow)
  for edit pile in today.piles {
    pile.holds = rng.below(min(most_snow, 1_000_000_000 - pile.room) + 1)
  }

  var falls: List<SketchFall> = [SketchFall { thaw: 0, yard: today, lines: today.file() }]
  for before in 0..1 + rng.below(5) {
    falls.push(next_fall(edit rng, falls[before].yard, most_snow))
  }

  falls
}

fn next_fall(edit rng: random.Rng, take before: Sketch, most_snow: Size) -> SketchFall {
  depth = rng.below(most_snow / 2 + 1)
  thaw = rng.below(2) * rng.below(most_snow + 1)
  var yard = before
  var lines = if thaw > 0 { "fall {depth} after thaw {thaw}\n" } else { "fall {depth}\n" }
  if rng.below(2) == 0 {
    yard.truck_price = rng.below(20)
    lines.add("truck {yard.truck_price}\n")
  }

  for spot, symbol in yard.ground {
    if symbol == '#' { continue }
    drift = if rng.below(8) == 0 { rng.below(most_snow / 2 + 1) } else { 0 }
    if drift > 0 { lines.add("snow {drift} at {spot.row} {spot.column}\n") }
    yard.snow[spot] = if yard.pile_at(spot) is none { depth + drift } else { drift }
  }

  SketchFall { thaw, yard, lines }
}

// The same falls, each with its own rectangles parked on it, and no snow entered under them. Any
// that would cover a pile is left out.
pub fn with_parking(take falls: List<SketchFall>, seed: u64) -> List<SketchFall> {
  var rng = random.new(seed +% 3)
  for at, edit fall in falls {
    drawn = fall.yard.ground
    spots = drawn.keys()
    var parked = "", lines = fall.lines.lines().map(line => "{line}\n")
    for _ in 0..rng.below(8) {
      (from, to) = (spots[rng.below(spots.size)], spots[rng.below(spots.size)])
      covered = spots.filter(spot => spot.is_within(from, to))
      if covered.any(spot => fall.yard.pile_at(spot) is not none) { continue }
      parked.add("parked from {from.row} {from.column} to {to.row} {to.column}\n")
      for spot in covered {
        fall.yard.ground[spot] = '#'
        fall.yard.snow[spot] = 0
        lines.retain(line => not line.ends_with(" at {spot.row} {spot.column}\n"))
      }
    }

    // Some of today's snow is in the map, so that's drawn again.
    entered = if at == 0 { Sketch { ..fall.yard, ground: drawn }.file() } else { lines.join("") }
    fall.lines = entered + parked
  }

  falls
}

pub fn Spot.is_within(self, corner: Spot, opposite: Spot) -> Bool {
  is_between(@row, corner.row, opposite.row) and is_between(@column, corner.column, opposite.column)
}

fn is_between(number: Int, a: Int, b: Int) -> Bool { a <= number <= b or b <= number <= a }

pub fn Sketch.snow_at(self, spot: Spot) -> Int { @snow.get(spot) else panic("off the map") }

pub fn Sketch.pile_at(self, spot: Spot) -> SketchPile? {
  @piles.first_where(pile => pile.spot == spot)
}

// The fewest steps to `goal`, for each spot that can reach it. Each ring is the open spots beside
// the ring before it that no earlier ring has.
pub fn Sketch.steps_to(self, goal: Spot) -> Map<Spot, Int> {
  var steps = Map<Spot, Int>(), ring: List<Spot> = [goal], count = 0
  while not ring.is_empty() {
    var next = List<Spot>()
    for spot in ring {
      if steps.has(spot) or (@ground.get(spot) else '#') == '#' { continue }
      steps[spot] = count
      for (down, right) in [(-1, 0), (1, 0), (0, -1), (0, 1)] {
        next.push(Spot { row: spot.row + down, column: spot.column + right })
      }
    }

    ring = next
    count += 1
  }

  steps
}
