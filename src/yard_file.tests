import random
import ./sketches { random_sketch }

fn YardFile.today(self) -> read Fall { @falls[0] }

test "a file with every kind of line" {
  file = parse("""
    // Statements may come before the map.
    truck 30

    .3#  // the north wall
    =@9
    pile B at 1 1 room 40
    pile A at 2 3 room 0
    snow 12 at 2 1
    snow 100 at 1 2
    """)
  expect file.today().truck_price == 30 and file.today().cover.grid.width == 3
  expect file.today().cover.grid.ground == [:paving, :paving, :obstacle, :exit, :drain, :paving]
  expect file.today().cover.snow == [0, 103, 0, 12, 0, 9]
  expect file.yard.piles
    == [Pile { letter: 'A', square: 5, room: 0 }, Pile { letter: 'B', square: 0, room: 40 }]
}

test "a pile may already hold snow, up to the limit with its room" {
  file = parse(".3\npile A at 1 1 room 1 holds 999999999\ntruck 7")
  expect file.yard.piles == [Pile { letter: 'A', square: 0, room: 1, holds: 999_999_999 }]
  expect file.today().cover.snow == [0, 3]
}

test "a date or a ruled line that fits the map is a row, unless it's a comment" {
  expect parse("8.1.2027\n........\n========\ntruck 5").today().cover.grid.ground.size == 24
  expect parse("// 8.1.2027\n........\n// ========\ntruck 5") == parse("........\ntruck 5")
}

test "a file that was saved on Windows" {
  expect parse("\u{feff}12\r\n34\r\ntruck 5\r\n").today().cover.snow == [1, 2, 3, 4]
  expect parse("12 // converted twice\r\r\ntruck 5\r\r\n").today().cover.snow == [1, 2]
}

fn mistake_in(text: Str) -> Text {
  _ = parse(text) catch mistake { return mistake.message }
  "no mistake"
}

test "a comment that ends in a lone CR doesn't hide the next line's snow" {
  expect mistake_in("1.\ntruck 9  // a unit\rsnow 5 at 1 2\n")
    == "line 2: only LF or CR LF can end a line"
}

fn random_indent(edit rng: random.Rng) -> Text {
  indents = ["", " ", "  ", "\t", " \t", "\t ", "        "]
  indents[rng.below(indents.size)]
}

// `line` has no comment.
fn is_row(line: Str) -> Bool {
  not line.is_blank() and not line.bytes.any(c => c.is_letter())
}

// The same file with comments, blank lines and indentation, and with its lines ended by `endings`.
// The map stays in one piece, and its rows are indented alike.
fn annotated(file: Str, endings: [Str], seed: u64) -> Text {
  var rng = random.new(seed), text = ""
  comments = ["", "\t", "//", " // pyhä", " // 1/2 // 3", "// snow 5 at 1 1", "//.#", " // \\"]
  map_indent = random_indent(edit rng)
  for index, line in file.lines() {
    is_inside_map = index > 0 and is_row(line)
    for part in List.filled(if is_inside_map { 0 } else { rng.below(2) }, "") + [line] {
      indent = if is_row(part) { map_indent } else { random_indent(edit rng) }
      text.add(indent + part + comments[rng.below(comments.size)])
      text.add(endings[rng.below(endings.size)])
    }
  }

  text
}

test "comments, blank lines and indentation change nothing" (seed: u64) {
  plain = random_sketch(seed, 6, 20).file()
  expect parse(annotated(plain, ["\n", "\r\n"], seed)) == parse(plain)
}

// These are all of Unicode's other line breaks.
test "however its lines end, a file is read in full or refused" (seed: u64) {
  plain = random_sketch(seed, 3, 20).file()
  odd = each("\r", "\u{b}", "\u{c}", "\u{85}", "\u{2028}", "\u{2029}")
  file = parse(annotated(plain, ["\n", "\n", "\r\n", odd], seed)) catch _ { return }
  expect file == parse(plain)
}

// The same file, with other lines put in anywhere, and some lines indented unlike the rest.
fn scattered(file: Str, seed: u64) -> Text {
  var rng = random.new(seed), text = ""
  others = ["", " \t", "\r", "// the back yard", "  //.#", "snow 0 at 1 1"]
  usual = random_indent(edit rng)
  for line in file.lines() {
    while rng.below(5) == 0 { text.add("{others[rng.below(others.size)]}\n") }
    indent = if rng.below(4) == 0 { random_indent(edit rng) } else { usual }
    text.add("{indent}{line}\n")
  }

  text
}

// The line and the column at which an editor shows each of the map's symbols, in reading order.
fn places_in(file: Str, tab_width: Int) -> List<(Int, Int)> {
  var places = List<(Int, Int)>()
  for index, line in file.lines() {
    drawn = line.cut('/').0
    if not is_row(drawn) { continue }

    var column = 0
    for symbol in drawn.bytes {
      if not symbol.is_space() { places.push((index, column)) }
      column += if symbol == '\t' { tab_width - column % tab_width } else { 1 }
    }
  }

  places
}

test "each square is where its symbol was drawn, or the file is refused" (seed: u64) {
  text = scattered(random_sketch(seed, 4, 20).file(), seed)
  file = parse(text) catch _ { return }

  places = places_in(text, tab_width: each(4, 8))
  (top, left) = places[0]
  expect List.filled_by(
    file.today().cover.grid.ground.size,
    square => file.today().cover.grid.position_of(square),
  ) == places.map(((line, column)) => (line - top + 1, column - left + 1))
}

test "mistakes in the map" {
  expect mistake_in(each("", "truck 5")) == "there's no map"
  expect mistake_in("...\n\n..") == "line 3: this row is 2 wide, but the first is 3"
  expect mistake_in("12.\n\n  ..\ntruck 40\n") == "line 3: this row is 2 wide, but the first is 3"
  expect mistake_in(".ä.") == "line 1: 'ä' isn't one of . # = @ or a digit"
  expect mistake_in("...\nA..")
    == "line 2: expected truck, pile, snow, fall, parked or a row of the map"
}

data Faults { symbol: Bool, width: Bool, gap: Bool, indent: Bool }

test "the earliest faulty row is reported: its symbol, width, gap, then indent" (rows: [Faults?]) {
  var lines: List<Text> = ["pile with a mistake", " .."], messages = List<Text>()
  for row in rows {
    faults = row else Faults { symbol: false, width: false, gap: false, indent: false }
    if faults.gap { lines.push("") }

    var drawn = if faults.indent { "\t." } else { " ." }
    drawn.add(if faults.symbol { "?" } else { "." })
    if faults.width { drawn.add(".") }
    lines.push(drawn)

    for (is_present, message) in [
      (faults.symbol, "'?' isn't one of . # = @ or a digit"),
      (faults.width, "this row is 3 wide, but the first is 2"),
      (faults.gap, "the map's rows must follow one another, with no line between"),
      (
        faults.indent,
        "this row isn't indented like the first; draw ground outside the yard with #",
      ),
    ] {
      if is_present { messages.push("line {lines.size}: {message}") }
    }
  }

  messages.push("line 1: expected pile LETTER at ROW COLUMN room UNITS, and perhaps holds UNITS")
  expect mistake_in(lines.join("\n")) == messages[0]
}

test "a forbidden line break is reported before an earlier gap or slant" {
  map = each("..\n\n..", "..\n..\n ..")
  expect mistake_in("{map}\ntruck\r9") == "line 4: only LF or CR LF can end a line"
}

test "indentation must match character for character" {
  indents = ["", " ", "\t", " \t", "\t ", "        ", "\r", "\u{c}"]
  (first, second) = (each(indents), each(indents))
  mistake = mistake_in("{each("", "\u{feff}")}{first}12\n{second}34\ntruck 9")
  expect mistake.starts_with(if first == second { "no mistake" } else { "line 2: this row isn't" })
}

test "mistakes in the truck's price" {
  expect mistake_in("1") == "the truck needs a price, as in: truck 30"
  expect mistake_in("1\ntruck") == "line 2: expected truck PRICE"
  expect mistake_in("1\ntruck 1\ntruck 2") == "line 3: the truck already has a price"

  price = each("-1", "2.5", "ten", "1000000001", "99999999999999999999")
  expect mistake_in("1\ntruck {price}")
    == "line 2: expected a whole number from 0 to 1000000000, not {price}"
}

test "mistakes in piles and snow" {
  form = "expected pile LETTER at ROW COLUMN room UNITS, and perhaps holds UNITS"
  (line, message) = each(
    ("pile B at 1 3 room 5", "a pile can't sit on an exit"),
    ("pile B at 1 4 room 5", "a pile can't sit on a drain"),
    ("pile B at 1 5 room 5", "a pile can't sit on an obstacle"),
    ("pile B at 1 1 room 5", "pile A is already on that square"),
    ("pile A at 1 2 room 5", "there's already a pile A"),
    ("pile B at 2 1 room 5", "row 2, column 1 is off the map"),
    ("pile b at 1 2 room 5", "expected a letter from A to Z, not b"),
    ("pile BB at 1 2 room 5", "expected a letter from A to Z, not BB"),
    ("pile B 1 2 5", form),
    ("pile B at 1 2 room 5 holds", form),
    ("pile B at 1 2 room 5 holds -1", "expected a whole number from 0 to 1000000000, not -1"),
    ("pile B at 1 2 room 1 holds 1000000000", "room and holds add up to more than 1000000000"),
    ("snow 5 at 1 5", "snow can't lie on an obstacle"),
    ("snow 1000000000 at 1 2", "a square can't hold more than 1000000000 units"),
    ("snow 5 at 1 0", "row 1, column 0 is off the map"),
    ("snow 5", "expected snow UNITS at ROW COLUMN"),
  )
  expect mistake_in(".1=@#\npile A at 1 1 room 5\n{line}") == "line 3: {message}"
}

test "the map is today's wherever it stands, and a price lasts until the next" {
  file = parse("""
    truck 9
    pile A at 1 1 room 4
    snow 1 at 1 3
    fall 1000000000
    .3=
    fall 0 after thaw 1000000000
    snow 2 at 1 1
    truck 5
    fall 2
    """)
  expect file.falls.map(fall => fall.cover.snow)
    == [[0, 3, 1], [0, max_amount, max_amount], [2, 0, 0], [0, 2, 2]]
  expect file.falls.map(fall => fall.thaw) == [0, 0, max_amount, 0]
  expect file.falls.map(fall => fall.truck_price) == [9, 9, 5, 5]
}

test "mistakes in a winter" {
  form = "expected fall DEPTH or fall DEPTH after thaw UNITS"
  (line, message) = each(
    ("fall", form),
    ("fall 1 after thaw", form),
    ("fall 1 after thaw 2 3", form),
    ("fall -1", "expected a whole number from 0 to 1000000000, not -1"),
    (
      "fall 1 after thaw 1000000001",
      "expected a whole number from 0 to 1000000000, not 1000000001",
    ),
    ("pile A at 1 1 room 5 holds 1", "piles come before the first fall"),
    ("pile A", "piles come before the first fall"),
    ("snow 1000000000 at 1 1", "a square can't hold more than 1000000000 units"),
    ("snow 1 at 1 2", "snow can't lie on an obstacle"),
  )
  expect mistake_in(".#\nfall 1\n{line}") == "line 3: {message}"
  expect mistake_in(".\nfall 1\ntruck 9") == "the truck needs a price, as in: truck 30"
}

fn picture_of(grid: Grid) -> Text { grid.ground.map(ground => "{ground.symbol}").join("") }

test "parking belongs to the fall above it, and the depth that it keeps off isn't left for the next" {
  file = parse("""
    snow 5 at 1 4
    parked from 1 2 to 1 3
    3.=@#
    pile A at 1 1 room 4
    truck 9
    fall 1
    snow 6 at 1 2
    parked from 1 5 to 1 4
    parked from 1 3 to 1 4
    fall 2
    """)
  expect file.falls.map(fall => picture_of(fall.cover.grid)) == [".##@#", "..###", "..=@#"]
  expect file.falls.map(fall => fall.cover.snow)
    == [[3, 0, 0, 5, 0], [0, 7, 0, 0, 0], [0, 2, 2, 2, 0]]
}

test "mistakes in a parked line: its form, its first corner, its second, a pile, then snow" {
  form = "expected parked from ROW COLUMN to ROW COLUMN"
  number = "expected a whole number from 0 to 1000000000, not"
  (line, message) = each(
    ("parked", form),
    ("parked from x 1 to 9", form),
    ("parked from 1 1 to 1 1 1", form),
    ("parked from 1 1 until 1 1", form),
    ("parked from a b to c d", "{number} a"),
    ("parked from 9 -1 to c d", "{number} -1"),
    ("parked from 0 1 to c d", "row 0, column 1 is off the map"),
    ("parked from 1 1 to c d", "{number} c"),
    ("parked from 1 1 to 1 1000000001", "{number} 1000000001"),
    ("parked from 1 1 to 2 4", "row 2, column 4 is off the map"),
    ("parked from 1 1 to 2 3", "pile A is already on that square"),
    ("parked from 2 2 to 1 1", "pile B is already on that square"),
    ("parked from 2 2 to 1 2", "row 1, column 2 has snow to clear, so nothing can be parked there"),
  )
  start = "...\n...\npile B at 1 1 room 5\npile A at 2 3 room 5\n{each("truck 9", "fall 1")}"
  expect mistake_in("{start}\nsnow 1 at 1 2\n{line}") == "line 7: {message}"
}

test "a square that's been parked on takes no pile or snow, whatever is under it" {
  start = ".=@#\nparked from 1 1 to 1 4"
  place = "at 1 {each(1..5)}"
  expect mistake_in("{start}\npile A {place} room 5") == "line 3: a pile can't sit on an obstacle"
  expect mistake_in("{start}\nsnow {each(0, 1)} {place}") == "line 3: snow can't lie on an obstacle"
}

test "a winter has today and up to 200 falls" {
  longest = ".\ntruck 9\n" + "fall 0\n".repeat(200)
  expect parse(longest).falls.size == 201
  expect mistake_in(longest + each("fall 1", "fall 1 after thaw 1"))
    == "line 203: a winter has at most 200 falls"
}

test "a damaged file is refused, or has its piles on paving" (position: u8, symbol: Char?) {
  var symbols = each(
    ".3#\n=@9\ntruck 30 // each\npile A at 1 1 room 4\nsnow 12 at 2 1",
    ".3#\n=@9\ntruck 30\npile A at 1 1 room 4 holds 2\nfall 1 after thaw 3\ntruck 5\nfall 2",
    ".3#\n=@9\ntruck 30\nparked from 1 2 to 2 3\npile A at 1 1 room 4\nfall 1\nparked from 2 1 to 2 2",
  ).char_list()
  index = Int(position) % symbols.size
  if symbol is some(other) { symbols[index] = other } else { symbols.truncate(index) }

  file = parse(symbols.map(c => "{c}").join("")) catch _ { return }
  expect file.yard.piles.all(pile => file.today().cover.grid.ground[pile.square] is :paving)
}

test "a large yard with a snow line for every square loses none of them" {
  depths = List.filled_by(300 * 300, square => Amount(1000 + square))
  var text = "{".".repeat(300)}\n".repeat(300) + "truck 9\n"
  for square, units in depths {
    text.add("snow {units} at {square / 300 + 1} {square % 300 + 1}\n")
  }

  expect parse(text).today().cover.snow == depths
}

test "a large yard with a parked line for every other square blocks just those" {
  ground =
    List.filled_by(300 * 300, square => if square % 2 == 0 { Ground.obstacle } else { :paving })
  var text = "{".".repeat(300)}\n".repeat(300) + "truck 9\n"
  for square in 0..ground.size by 2 {
    place = "{square / 300 + 1} {square % 300 + 1}"
    text.add("parked from {place} to {place}\n")
  }

  expect parse(text).today().cover.grid.ground == ground
}
