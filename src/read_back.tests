// Reads a printed report as a caretaker would, and holds it against the yard that it's for. Nothing
// here calls the program's code.
import ./sketches { Scene, Sketch, Spot }

// Where snow goes: a pile's capital letter, or this.
const truck = '^'

data Move { from: Spot, to: Char, units: Int }

// For each pile's letter, the steps from each spot that can reach it.
type Distances = Map<Char, Map<Spot, Int>>

// The map and the list give one valid plan for `sketch`, and the tables have that plan's numbers
// beside those of the nearest-pile rule.
pub fn expect_true_report(sketch: Sketch, report: Str) {
  parts = report.split_text("\n\n").list()
  scene = sketch.scene_at(0)
  distances = distances_in(sketch, scene)
  new_moves = read_moves(sketch, scene, distances, parts)
  expect_piles_used_well(sketch, scene, distances, new_moves)

  room = Map.of(sketch.piles, pile => (pile.letter, pile.room))
  old_moves = nearest_pile_moves(scene, distances, room)
  expect cells(parts[parts.size - 2]) == units_rows(sketch, scene, old_moves, new_moves)
  expect cells(parts[parts.size - 1])
    == cost_rows(costs(scene, distances, old_moves), costs(scene, distances, new_moves))
}

// In the last table of units, each plan piles or hauls just this much, and counts it as all the
// snow.
pub fn expect_all_snow(units: Int, report: Str) {
  parts = report.split_text("\n\n").list()
  rows = cells(parts[parts.size - 2])
  cleared = rows.filter_map(row => match row.words().list() {
    ["Pile", _, _, before, after, ..] | ["Hauled", before, after] =>
      some((number(before), number(after)))
    else => none
  })

  expect cleared.sum(both => both.0) == units and cleared.sum(both => both.1) == units
  expect rows.last() == "All snow {units} {units}"
}

// A pile, as one plan takes it through the winter.
data Tally { letter: Char, room: Int, held: Int, piled: Int = 0, melted: Int = 0 }

fn Tally.thaw(edit self, units: Int) {
  lost = min(units, @held)
  @held -= lost
  @room += lost
  @melted += lost
}

fn Tally.add(edit self, units: Int) {
  @held += units
  @room -= units
  @piled += units
}

// The same for each fall's section, and the last section has their sums.
pub fn expect_true_winter_report(sketch: Sketch, report: Str) {
  falls = sketch.falls
  scenes = List.filled_by(falls.size, at => sketch.scene_at(at))
  distances = scenes.map(scene => distances_in(sketch, scene))
  start = sketch.piles.map(pile => Tally { letter: pile.letter, room: pile.room, held: pile.holds })
  var old_piles = copy start, new_piles = copy start
  var old_moves = List<List<Move>>(), new_moves = List<List<Move>>()

  var rest = report.strip_prefix("Today\n") else panic("today has no heading")
  for at, fall in falls {
    heading = if at + 1 < falls.size { "\n\nFall {at + 1}\n" } else { "\n\nWinter\n" }
    (section, some(later)) = rest.cut_text(heading) else panic("a heading is missing")
    rest = later
    new_moves.push(read_section(sketch, at, distances[at], section, edit new_piles))
    old_moves.push(nearest_pile_fall(fall.thaw, scenes[at], distances[at], edit old_piles))
  }

  for at, scene in scenes {
    for pile in start {
      if is_hauled_past(pile.letter, scene, distances[at], new_moves[at]) {
        expect one_more_overfills(pile, sketch, new_moves, at)
      }
    }
  }

  var rows: List<Text> = ["Units Room Old New Melted Left"]
  for at, pile in new_piles {
    before = "Pile {pile.letter} {start[at].room} {old_piles[at].piled}"
    rows.push("{before} {pile.piled} {pile.melted} {pile.room}")
  }

  old_hauled = old_moves.sum(moves => units_to(truck, moves))
  new_hauled = new_moves.sum(moves => units_to(truck, moves))
  snow = scenes.sum(scene => scene.snow.values().sum())
  rows += ["Hauled {old_hauled} {new_hauled}", "All snow {snow} {snow}", ""]
  rows += cost_rows(
    winter_costs(scenes, distances, old_moves),
    winter_costs(scenes, distances, new_moves),
  )
  expect cells(rest) == rows
}

fn read_section(
  sketch: Sketch,
  at: Size,
  distances: Distances,
  section: Str,
  edit piles: List<Tally>,
) -> List<Move> {
  parts = section.split_text("\n\n").list()
  scene = sketch.scene_at(at)
  moves = read_moves(sketch, scene, distances, parts)

  var rows: List<Text> = ["Units Room New Left"]
  for edit pile in piles {
    load = units_to(pile.letter, moves)
    pile.thaw(sketch.falls[at].thaw)
    expect load <= pile.room
    rows.push("Pile {pile.letter} {pile.room} {load} {pile.room - load}")
    pile.add(load)
  }

  rows += ["Hauled {units_to(truck, moves)}", "All snow {scene.snow.values().sum()}"]
  expect cells(parts[parts.size - 2]) == rows

  (pushing, hauling) = costs(scene, distances, moves)
  expect cells(parts[parts.size - 1])
    == ["Cost New", "Pushing {pushing}", "Hauling {hauling}", "Total {pushing + hauling}"]
  moves
}

fn nearest_pile_fall(
  thaw: Int,
  scene: Scene,
  distances: Distances,
  edit piles: List<Tally>,
) -> List<Move> {
  for edit pile in piles { pile.thaw(thaw) }

  moves = nearest_pile_moves(scene, distances, Map.of(piles, pile => (pile.letter, pile.room)))
  for edit pile in piles { pile.add(units_to(pile.letter, moves)) }

  moves
}

fn one_more_overfills(start: Tally, sketch: Sketch, moves: [List<Move>], extra_at: Int) -> Bool {
  var pile = copy start
  for at, fall in sketch.falls {
    pile.thaw(fall.thaw)
    pile.add(units_to(pile.letter, moves[at]))
    if at == extra_at { pile.add(1) }
    if pile.room < 0 { return true }
  }

  false
}

fn winter_costs(scenes: [Scene], distances: [Distances], moves: [List<Move>]) -> (i128, i128) {
  var total = (i128(0), i128(0))
  for at, scene in scenes {
    (pushing, hauling) = costs(scene, distances[at], moves[at])
    total = (total.0 + pushing, total.1 + hauling)
  }

  total
}

fn distances_in(sketch: Sketch, scene: Scene) -> Distances {
  Map.of(sketch.piles, pile => (pile.letter, scene.steps_to(pile.spot)))
}

// `parts` has the map, the legend, any list, and the two tables.
fn read_moves(sketch: Sketch, scene: Scene, distances: Distances, parts: [Str]) -> List<Move> {
  expect parts.size is 4 | 5
  notes = if parts.size == 5 { read_notes(parts[2]) } else { [] }
  moves = read_plan(sketch, scene, read_map(parts[0]), notes)
  expect_cleared(scene, distances, moves)
  moves
}

// Places each symbol by its row's number and by the ruler above it.
fn read_map(picture: Str) -> Map<Spot, Char> {
  lines = picture.lines()
  ruler = lines[0]
  first = ruler.find('1') else panic("there's no ruler")

  var symbols = Map<Spot, Char>()
  for line in lines[1..] {
    row = number(line[..first].trim())
    for at in first..line.size by 2 {
      spot = Spot { row, column: (at - first) / 2 + 1 }
      expect line[at - 1] == ' ' and not symbols.has(spot)
      if spot.column % 5 == 0 { expect ruler[..at + 1].ends_with(" {spot.column}") }
      symbols[spot] = Char(line[at])
    }
  }

  symbols
}

// Each line is like "Row 4, column 18: 3 to B, 1 hauled".
fn read_notes(list: Str) -> List<Move> {
  var moves = List<Move>()
  for line in list.lines() {
    (place, some(shares)) = line.cut(':') else panic("a note has no colon")
    ["Row", row, "column", column] = place.words().list() else panic("a note has no place")
    from = Spot { row: number(row.trim_suffix(",")), column: number(column) }
    expect moves.all(move => move.from != from)

    for share in shares.split(',') {
      moves.push(match share.words().list() {
        [units, "to", letter] if letter.size == 1 => Move {
          from,
          to: Char(letter[0]),
          units: number(units),
        }
        [units, "hauled"] => Move { from, to: truck, units: number(units) }
        else => panic("a note has no destination")
      })
    }
  }

  moves
}

// A patch is either lettered on the map or listed below it, and never both.
fn read_plan(sketch: Sketch, scene: Scene, symbols: Map<Spot, Char>, notes: [Move]) -> List<Move> {
  expect symbols.keys() == scene.ground.keys()

  var moves = copy notes
  for spot, symbol in symbols {
    units = scene.snow_at(spot)
    bare = sketch.pile_at(spot)?.letter else scene.ground.get(spot) else panic("off the map")
    listed = notes.count(move => move.from == spot)
    if bare != '.' or units == 0 {
      expect symbol == bare
    } else if symbol == '+' {
      expect listed > 1
    } else {
      expect symbol is 'a'..='z' | '^' and listed == 0
      moves.push(Move { from: spot, to: symbol.upper_ascii(), units })
    }
  }

  moves
}

fn expect_cleared(scene: Scene, distances: Distances, moves: [Move]) {
  var left = copy scene.snow
  for move in moves {
    expect move.units > 0 and left.has(move.from)
    expect move.to == truck or steps(distances, move.from, move.to) is not none
    left.get_or_insert(move.from, 0) -= move.units
  }

  expect left.all((_, units) => units == 0)
}

fn expect_piles_used_well(sketch: Sketch, scene: Scene, distances: Distances, moves: [Move]) {
  for pile in sketch.piles {
    load = units_to(pile.letter, moves)
    expect load <= pile.room
    expect load == pile.room or not is_hauled_past(pile.letter, scene, distances, moves)
  }
}

fn is_hauled_past(letter: Char, scene: Scene, distances: Distances, moves: [Move]) -> Bool {
  moves.any(move => {
    move.to == truck
      and steps(distances, move.from, letter) is some(push)
      and push <= scene.truck_price
  })
}

fn nearest_pile_moves(scene: Scene, distances: Distances, take room: Map<Char, Int>) -> List<Move> {
  var moves = List<Move>()
  for from, snow in scene.snow {
    var left = snow
    in_reach = room.keys().filter_map(to => steps(distances, from, to).map(push => (push, to)))
    for (_, to) in in_reach.sorted() {
      edit free = room.get_or_insert(to, 0)
      units = min(left, free)
      if units > 0 { moves.push(Move { from, to, units }) }
      free -= units
      left -= units
    }

    if left > 0 { moves.push(Move { from, to: truck, units: left }) }
  }

  moves
}

fn units_rows(sketch: Sketch, scene: Scene, old_moves: [Move], new_moves: [Move]) -> List<Text> {
  var rows: List<Text> = ["Units Room Old New Left"]
  for pile in sketch.piles {
    old_load = units_to(pile.letter, old_moves)
    new_load = units_to(pile.letter, new_moves)
    rows.push("Pile {pile.letter} {pile.room} {old_load} {new_load} {pile.room - new_load}")
  }

  snow = scene.snow.values().sum()
  rows.push("Hauled {units_to(truck, old_moves)} {units_to(truck, new_moves)}")
  rows.push("All snow {snow} {snow}")
  rows
}

fn cost_rows(old_costs: (i128, i128), new_costs: (i128, i128)) -> List<Text> {
  (old_pushing, old_hauling) = old_costs
  (new_pushing, new_hauling) = new_costs
  saved = old_pushing + old_hauling - new_pushing - new_hauling
  expect saved >= 0

  [
    "Cost Old New",
    "Pushing {old_pushing} {new_pushing}",
    "Hauling {old_hauling} {new_hauling}",
    "Total {old_pushing + old_hauling} {new_pushing + new_hauling}",
    "Saved {saved}",
  ]
}

// Returns the costs of pushing and of hauling.
fn costs(scene: Scene, distances: Distances, moves: [Move]) -> (i128, i128) {
  var pushing = i128(0)
  for move in moves {
    if steps(distances, move.from, move.to) is some(push) { pushing += i128(move.units) * push }
  }

  (pushing, i128(units_to(truck, moves)) * scene.truck_price)
}

fn steps(distances: Distances, from: Spot, to: Char) -> Int? { (try distances.get(to)).get(from) }

fn units_to(to: Char, moves: [Move]) -> Int {
  moves.sum(move => if move.to == to { move.units } else { 0 })
}

// A table's rows, with one space between the cells.
fn cells(rows: Str) -> List<Text> { rows.lines().map(row => row.words().list().join(" ")) }

fn number(digits: Str) -> Int { digits.to_int() else panic("that isn't a number") }
