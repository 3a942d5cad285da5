// Random yard files, described without the program's own types or code, so that tests can judge it.
import random

// Rows and columns count from 1, as they do in a yard file.
pub data Spot { row: Int, column: Int }
pub data SketchPile { letter: Char, spot: Spot, room: Int, holds: Int = 0 }
pub data Parking { from: Spot, to: Spot }

// What a file says. `ground` has every spot, in reading order. The piles are in letter order, and
// the first fall is today's.
pub data Sketch {
  width: Int,
  ground: Map<Spot, Char>,
  piles: List<SketchPile>,
  falls: List<SketchFall>,
}

// `entered` is the snow that digits and snow lines give, in reading order. `truck_price` is none if
// the price stays as it was.
pub data SketchFall {
  thaw: Int = 0,
  depth: Int = 0,
  entered: Map<Spot, Int>,
  truck_price: Int?,
  parked: List<Parking> = [],
}

// How the yard looks at one fall. `ground` and `snow` have every spot, in reading order, and what's
// parked is an obstacle.
pub data Scene { ground: Map<Spot, Char>, snow: Map<Spot, Int>, truck_price: Int }

// A single day.
pub fn random_sketch(seed: u64, longest_side: Size, most_snow: Size) -> Sketch {
  var rng = random.new(seed)
  sketch_of_size(seed +% 1, 1 + rng.below(longest_side), 1 + rng.below(longest_side), most_snow)
}

// Each yard draws its own share of obstacles and of snow, so some are open and some are mazes, and
// its own room and price, so the truck may take none of the snow or all of it.
pub fn sketch_of_size(seed: u64, width: Size, height: Size, most_snow: Size) -> Sketch {
  var rng = random.new(seed)
  percent_blocked = rng.below(45)
  percent_snowy = rng.below(101)

  var ground = Map<Spot, Char>(), snow = Map<Spot, Int>()
  for row in 1..=height {
    for column in 1..=width {
      spot = Spot { row, column }
      is_blocked = rng.below(100) < percent_blocked
      ground[spot] = if is_blocked { '#' } else { "=@........".char_list()[rng.below(10)] }
      snow[spot] = if is_blocked or rng.below(100) >= percent_snowy {
        0
      } else {
        1 + rng.below(most_snow)
      }
    }
  }

  var paving = ground.keys().filter(spot => ground.get(spot) == '.')
  var letters = "ABCDEFGHIJKLMNOPQRSTUVWXYZ".char_list()
  rng.shuffle(edit paving)
  rng.shuffle(edit letters)
  pile_count = rng.below(min(paving.size, letters.size) + 1)
  most_room = min(3 * snow.values().sum() / (pile_count + 1) + 1, 1_000_000_000)
  piles = List.filled_by(pile_count, at => SketchPile {
    letter: letters[at],
    spot: paving[at],
    room: rng.below(most_room + 1),
  })

  truck_price = rng.below([4, width + height, 1_000_000_001][rng.below(3)])
  today = SketchFall { entered: snow, truck_price }
  Sketch { width, ground, piles: piles.sorted_by(pile => pile.letter), falls: [today] }
}

// Today, and then at least one fall.
pub fn random_winter_sketch(seed: u64, longest_side: Size, most_snow: Size) -> Sketch {
  var rng = random.new(seed +% 2), sketch = random_sketch(seed, longest_side, most_snow)
  for edit pile in sketch.piles {
    pile.holds = rng.below(min(most_snow, 1_000_000_000 - pile.room) + 1)
  }

  for _ in 0..1 + rng.below(5) {
    sketch.falls.push(random_fall(edit rng, sketch.ground, most_snow))
  }

  sketch
}

fn random_fall(edit rng: random.Rng, ground: Map<Spot, Char>, most_snow: Size) -> SketchFall {
  depth = rng.below(most_snow / 2 + 1)
  thaw = rng.below(2) * rng.below(most_snow + 1)
  truck_price: Int? = if rng.below(2) == 0 { rng.below(20) } else { none }

  var entered = Map<Spot, Int>()
  for spot, symbol in ground {
    if symbol != '#' and rng.below(8) == 0 { entered[spot] = rng.below(most_snow / 2 + 1) }
  }

  SketchFall { thaw, depth, entered, truck_price }
}

// Gives each fall its own rectangles, with no snow entered under them. Any that would cover a pile
// is left out.
pub fn with_parking(take sketch: Sketch, seed: u64) -> Sketch {
  var rng = random.new(seed +% 3)
  spots = sketch.ground.keys()
  for edit fall in sketch.falls {
    for _ in 0..rng.below(8) {
      parking = Parking { from: spots[rng.below(spots.size)], to: spots[rng.below(spots.size)] }
      if sketch.piles.any(pile => parking.covers(pile.spot)) { continue }
      fall.parked.push(parking)
      fall.entered.retain((spot, _) => not parking.covers(spot))
    }
  }

  sketch
}

pub fn Sketch.file(self) -> Text {
  var text = ""
  for at, fall in @falls {
    text.add(if at == 0 { @opening_lines() } else { fall.lines() })
    for parking in fall.parked { text.add(parking.line()) }
  }

  text
}

// The map, the piles, and today's snow and price. Snow that doesn't fit in the map gets a line of
// its own, and the piles are in reading order, which isn't the order of their letters.
fn Sketch.opening_lines(self) -> Text {
  today = @falls[0]
  var map = "", statements = ""
  for spot, symbol in @ground {
    units = today.entered.get(spot) else 0
    digit = if symbol == '.' { min(units, 9) } else { 0 }
    map.add(if digit > 0 { "{digit}" } else { "{symbol}" })
    if spot.column == @width { map.add("\n") }

    if units > digit { statements.add(snow_line(units - digit, spot)) }
    if @pile_at(spot) is some(pile) {
      holds = if pile.holds > 0 { " holds {pile.holds}" } else { "" }
      statements.add("pile {pile.letter} at {spot.row} {spot.column} room {pile.room}{holds}\n")
    }
  }

  "{map}{statements}truck {@price_at(0)}\n"
}

fn SketchFall.lines(self) -> Text {
  var lines = if @thaw > 0 { "fall {@depth} after thaw {@thaw}\n" } else { "fall {@depth}\n" }
  if @truck_price is some(price) { lines.add("truck {price}\n") }
  for spot, units in @entered {
    if units > 0 { lines.add(snow_line(units, spot)) }
  }

  lines
}

pub fn snow_line(units: Int, spot: Spot) -> Text { "snow {units} at {spot.row} {spot.column}\n" }

pub fn Parking.line(self) -> Text {
  "parked from {@from.row} {@from.column} to {@to.row} {@to.column}\n"
}

pub fn Parking.covers(self, spot: Spot) -> Bool {
  is_between(spot.row, @from.row, @to.row) and is_between(spot.column, @from.column, @to.column)
}

fn is_between(number: Int, a: Int, b: Int) -> Bool { a <= number <= b or b <= number <= a }

pub fn Sketch.pile_at(self, spot: Spot) -> SketchPile? {
  @piles.first_where(pile => pile.spot == spot)
}

fn Sketch.price_at(self, at: Size) -> Int { @falls[at].truck_price else @price_at(at - 1) }

pub fn Sketch.scene_at(self, at: Size) -> Scene {
  fall = @falls[at]
  var scene = Scene { ground: Map(), snow: Map(), truck_price: @price_at(at) }
  for spot, drawn in @ground {
    symbol = if fall.parked.any(parking => parking.covers(spot)) { '#' } else { drawn }
    fallen = if symbol == '#' or @pile_at(spot) is not none { 0 } else { fall.depth }
    scene.ground[spot] = symbol
    scene.snow[spot] = fallen + (fall.entered.get(spot) else 0)
  }

  scene
}

pub fn Scene.snow_at(self, spot: Spot) -> Int { @snow.get(spot) else panic("off the map") }

// The fewest steps to `goal`, for each spot that can reach it. Each ring is the open spots beside
// the ring before it that no earlier ring has.
pub fn Scene.steps_to(self, goal: Spot) -> Map<Spot, Int> {
  var steps = Map<Spot, Int>(), ring: List<Spot> = [goal], count = 0
  while not ring.is_empty() {
    var next = List<Spot>()
    for spot in ring {
      if steps.has(spot) or (@ground.get(spot) else '#') == '#' { continue }
      steps[spot] = count
      for (down, right) in [(-1, 0), (1, 0), (0, -1), (0, 1)] {
        next.push(Spot { row: spot.row + down, column: spot.column + right })
      }
    }

    ring = next
    count += 1
  }

  steps
}
