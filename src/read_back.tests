// Reads a printed report as a caretaker would, and holds it against the yard that it's for. Nothing
// here calls the program's code.
import ./sketches { Scene, Sketch, Spot }

// Where snow goes: a pile's capital letter, or this.
const truck = '^'

data Move { from: Spot, to: Char, units: Int }

// `distances` has, for each pile's letter, the steps from each spot that can reach it.
data Fall { thaw: Int, scene: Scene, distances: Map<Char, Map<Spot, Int>> }

fn Fall.new(sketch: Sketch, at: Size) -> Fall {
  scene = sketch.scene_at(at)
  distances = Map.of(sketch.piles, pile => (pile.letter, scene.steps_to(pile.spot)))
  Fall { thaw: sketch.falls[at].thaw, scene, distances }
}

fn Fall.steps(self, from: Spot, to: Char) -> Int? { (try @distances.get(to)).get(from) }

// The maps and their lists give one valid plan for `sketch`, and the last tables have that plan's
// numbers beside those of the nearest-pile rule. In a winter, each fall has its own tables too.
pub fn expect_true_report(sketch: Sketch, report: Str) {
  falls = List.filled_by(sketch.falls.size, at => Fall(sketch, at))
  is_winter = falls.size > 1
  sections: List<Str> = if is_winter { cut_at_headings(report, falls.size) } else { [report] }

  start = sketch.piles.map(pile => Tally { letter: pile.letter, room: pile.room, held: pile.holds })
  var old_plan = Ledger("Old", start), new_plan = Ledger("New", start)
  var new_moves = List<List<Move>>()
  for at, fall in falls {
    old_plan.thaw(fall.thaw)
    old_plan.add(fall, nearest_pile_moves(fall, old_plan.piles))

    moves = read_moves(sketch, fall, sections[at])
    new_plan.thaw(fall.thaw)
    if is_winter {
      var alone = Ledger("New", new_plan.piles)
      alone.add(fall, moves)
      expect tables_in(sections[at]) == tables_for([alone], has_melted: false)
    }

    new_plan.add(fall, moves)
    new_moves.push(moves)
  }

  expect_truck_not_wasted(start, falls, new_moves)
  expect new_plan.cost() <= old_plan.cost()
  expect tables_in(sections[sections.size - 1])
    == tables_for([old_plan, new_plan], has_melted: is_winter)
}

// In the last table of units, each plan piles or hauls just this much, and counts it as all the
// snow.
pub fn expect_all_snow(units: Int, report: Str) {
  rows = tables_in(report)[0]
  cleared = rows.filter_map(row => match row.words().list() {
    ["Pile", _, _, before, after, ..] | ["Hauled", before, after] =>
      some((number(before), number(after)))
    else => none
  })

  expect cleared.sum(both => both.0) == units and cleared.sum(both => both.1) == units
  expect rows.last() == "All snow {units} {units}"
}

// Returns each fall's section, and then the winter's, which has only its two tables.
fn cut_at_headings(report: Str, fall_count: Size) -> List<Str> {
  var sections = List<Str>()
  var rest = report.strip_prefix("Today\n") else panic("today has no heading")
  for next in 1..=fall_count {
    heading = if next < fall_count { "\n\nFall {next}\n" } else { "\n\nWinter\n" }
    (section, some(later)) = rest.cut_text(heading) else panic("a heading is missing")
    sections.push(section)
    rest = later
  }

  expect paragraphs(rest).size == 2
  sections.push(rest)
  sections
}

// A section has the map, the legend, any list, and the two tables.
fn read_moves(sketch: Sketch, fall: Fall, section: Str) -> List<Move> {
  parts = paragraphs(section)
  expect parts.size is 4 | 5
  notes = if parts.size == 5 { read_notes(parts[2]) } else { [] }
  moves = read_plan(sketch, fall.scene, read_map(parts[0]), notes)
  expect_cleared(fall, moves)
  moves
}

// Places each symbol by its row's number and by the ruler above it.
fn read_map(picture: Str) -> Map<Spot, Char> {
  lines = picture.lines()
  ruler = lines[0]
  first = ruler.find('1') else panic("there's no ruler")

  var symbols = Map<Spot, Char>()
  for line in lines[1..] {
    row = number(line[..first].trim())
    for at in first..line.size by 2 {
      spot = Spot { row, column: (at - first) / 2 + 1 }
      expect line[at - 1] == ' ' and not symbols.has(spot)
      if spot.column % 5 == 0 { expect ruler[..at + 1].ends_with(" {spot.column}") }
      symbols[spot] = Char(line[at])
    }
  }

  symbols
}

// Each line is like "Row 4, column 18: 3 to B, 1 hauled".
fn read_notes(list: Str) -> List<Move> {
  var moves = List<Move>()
  for line in list.lines() {
    (place, some(shares)) = line.cut(':') else panic("a note has no colon")
    ["Row", row, "column", column] = place.words().list() else panic("a note has no place")
    from = Spot { row: number(row.trim_suffix(",")), column: number(column) }
    expect moves.all(move => move.from != from)

    for share in shares.split(',') {
      moves.push(match share.words().list() {
        [units, "to", letter] if letter.size == 1 => Move {
          from,
          to: Char(letter[0]),
          units: number(units),
        }
        [units, "hauled"] => Move { from, to: truck, units: number(units) }
        else => panic("a note has no destination")
      })
    }
  }

  moves
}

// A patch is either lettered on the map or listed below it, and never both.
fn read_plan(sketch: Sketch, scene: Scene, symbols: Map<Spot, Char>, notes: [Move]) -> List<Move> {
  expect symbols.keys() == scene.ground.keys()

  var moves = copy notes
  for spot, symbol in symbols {
    units = scene.snow_at(spot)
    bare = sketch.pile_at(spot)?.letter else scene.ground.get(spot) else panic("off the map")
    listed = notes.count(move => move.from == spot)
    if bare != '.' or units == 0 {
      expect symbol == bare
    } else if symbol == '+' {
      expect listed > 1
    } else {
      expect symbol is 'a'..='z' | '^' and listed == 0
      moves.push(Move { from: spot, to: symbol.upper_ascii(), units })
    }
  }

  moves
}

fn expect_cleared(fall: Fall, moves: [Move]) {
  var left = copy fall.scene.snow
  for move in moves {
    expect move.units > 0 and left.has(move.from)
    expect move.to == truck or fall.steps(move.from, move.to) is not none
    left.get_or_insert(move.from, 0) -= move.units
  }

  expect left.all((_, units) => units == 0)
}

// `moves` has a list for each fall.
fn expect_truck_not_wasted(start: [Tally], falls: [Fall], moves: [List<Move>]) {
  for at, fall in falls {
    for pile in start {
      if is_hauled_past(pile.letter, fall, moves[at]) {
        expect one_more_overfills(pile, falls, moves, at)
      }
    }
  }
}

fn is_hauled_past(letter: Char, fall: Fall, moves: [Move]) -> Bool {
  moves.any(move => {
    move.to == truck
      and fall.steps(move.from, letter) is some(push)
      and push <= fall.scene.truck_price
  })
}

fn one_more_overfills(start: Tally, falls: [Fall], moves: [List<Move>], extra_at: Int) -> Bool {
  var pile = copy start
  for at, fall in falls {
    pile.thaw(fall.thaw)
    pile.add(units_to(pile.letter, moves[at]))
    if at == extra_at { pile.add(1) }
    if pile.room < 0 { return true }
  }

  false
}

fn nearest_pile_moves(fall: Fall, piles: [Tally]) -> List<Move> {
  var moves = List<Move>(), room = Map.of(piles, pile => (pile.letter, pile.room))
  for from, snow in fall.scene.snow {
    var left = snow
    in_reach = room.keys().filter_map(to => fall.steps(from, to).map(push => (push, to)))
    for (_, to) in in_reach.sorted() {
      edit free = room.get_or_insert(to, 0)
      units = min(left, free)
      if units > 0 { moves.push(Move { from, to, units }) }
      free -= units
      left -= units
    }

    if left > 0 { moves.push(Move { from, to: truck, units: left }) }
  }

  moves
}

// A pile, as one plan takes it through the winter.
data Tally { letter: Char, room: Int, held: Int, piled: Int = 0, melted: Int = 0 }

fn Tally.thaw(edit self, units: Int) {
  lost = min(units, @held)
  @held -= lost
  @room += lost
  @melted += lost
}

fn Tally.add(edit self, units: Int) {
  @held += units
  @room -= units
  @piled += units
}

// What a plan has done since its piles stood as in `start`. `heading` is that of its columns.
data Ledger {
  heading: Text,
  start: List<Tally>,
  piles: List<Tally>,
  hauled: Int = 0,
  snow: Int = 0,
  pushing: i128 = 0,
  hauling: i128 = 0,
}

fn Ledger.new(heading: Str, piles: [Tally]) -> Ledger {
  start = piles.map(pile => Tally { ..pile, piled: 0, melted: 0 })
  Ledger { heading, start, piles: start }
}

fn Ledger.thaw(edit self, units: Int) {
  for edit pile in @piles { pile.thaw(units) }
}

fn Ledger.add(edit self, fall: Fall, moves: [Move]) {
  for edit pile in @piles {
    pile.add(units_to(pile.letter, moves))
    expect pile.room >= 0
  }

  for move in moves {
    if fall.steps(move.from, move.to) is some(push) { @pushing += i128(move.units) * push }
  }

  hauled = units_to(truck, moves)
  @hauled += hauled
  @hauling += i128(hauled) * fall.scene.truck_price
  @snow += fall.scene.snow.values().sum()
}

fn Ledger.cost(self) -> i128 { @pushing + @hauling }

// The rows that the two tables should have. The new plan is the last of `plans`.
fn tables_for(plans: [Ledger], has_melted: Bool) -> List<List<Text>> {
  [units_rows(plans, has_melted), cost_rows(plans)]
}

fn units_rows(plans: [Ledger], has_melted: Bool) -> List<Text> {
  new_plan = plans[plans.size - 1]
  headings = across(plans, plan => plan.heading)
  var rows: List<Text> = ["Units Room {headings} {if has_melted { "Melted Left" } else { "Left" }}"]
  for at, pile in new_plan.piles {
    piled = across(plans, plan => "{plan.piles[at].piled}")
    outcome = if has_melted { "{pile.melted} {pile.room}" } else { "{pile.room}" }
    rows.push("Pile {pile.letter} {new_plan.start[at].room} {piled} {outcome}")
  }

  rows.push("Hauled " + across(plans, plan => "{plan.hauled}"))
  rows.push("All snow " + across(plans, plan => "{plan.snow}"))
  rows
}

fn cost_rows(plans: [Ledger]) -> List<Text> {
  var rows: List<Text> = [
    "Cost " + across(plans, plan => plan.heading),
    "Pushing " + across(plans, plan => "{plan.pushing}"),
    "Hauling " + across(plans, plan => "{plan.hauling}"),
    "Total " + across(plans, plan => "{plan.cost()}"),
  ]
  if plans is [old_plan, new_plan] { rows.push("Saved {old_plan.cost() - new_plan.cost()}") }

  rows
}

fn across(plans: [Ledger], cell: fn(Ledger) -> Text) -> Text { plans.map(cell).join(" ") }

// The rows of the two tables that end a section.
fn tables_in(section: Str) -> List<List<Text>> { paragraphs(section).last_items(2).map(cells) }

fn paragraphs(text: Str) -> List<Str> { text.split_text("\n\n").list() }

fn units_to(to: Char, moves: [Move]) -> Int {
  moves.sum(move => if move.to == to { move.units } else { 0 })
}

// A table's rows, with one space between the cells.
fn cells(rows: Str) -> List<Text> { rows.lines().map(row => row.words().list().join(" ")) }

fn number(digits: Str) -> Int { digits.to_int() else panic("that isn't a number") }
