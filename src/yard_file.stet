// Reads a yard file, which README.md describes.
import ./cover { Cover }
import ./grid { Grid, Ground }
import ./yard { Amount, Pile, Yard, max_amount }

const max_falls = 200  // not counting today

// `thaw` comes before the fall's snow.
pub data Fall { thaw: Amount, cover: Cover, truck_price: Amount }

// Today's snow is fall 0.
pub type YardFile { pub readonly yard: Yard, pub readonly falls: List<Fall> }
  claim @falls.size > 0 and every fall in @falls { fall.cover.lies_on(@yard) }

// A fall that's being read. It has a price once it has a truck line of its own.
type Draft { thaw: Amount, cover: Cover, price: Amount? = none }

// What's wrong with a file, in words for the person who wrote it.
pub data Mistake { message: Text }

// `text` is the line without its comment or the spaces around it.
type Line { number: Int, indentation: Str, text: Str }

fn Line.mistake(self, message: Str) -> Mistake { Mistake { message: "line {@number}: {message}" } }

// An editor may start a new line at any of these, but `lines` doesn't, so a comment would run on
// and hide that line.
fn is_other_line_break(symbol: Char) -> Bool {
  symbol is '\r' | '\u{b}' | '\u{c}' | '\u{85}' | '\u{2028}' | '\u{2029}'
}

pub fn parse(text: Str) -> YardFile {
  var rows = List<Line>(), statements = List<Line>()
  for index, whole in text.trim_prefix("\u{feff}").lines() {
    indentation = whole[..whole.size - whole.trim_start().size]
    line = Line { number: index + 1, indentation, text: whole.cut_text("//").0.trim() }
    if whole.trim().chars.any(is_other_line_break) {
      fail line.mistake("only LF or CR LF can end a line")
    }

    first = line.text.get(0) else continue
    if first.is_letter() { statements.push(line) } else { rows.push(line) }
  }

  (map, digits) = parse_map(rows)
  var courtyard = Yard(map)
  var drafts: List<Draft> = [Draft { thaw: 0, cover: todays_cover(courtyard, digits) }]
  for line in statements { line.apply(edit courtyard, edit drafts) }

  var truck_price = drafts[0].price
    else fail Mistake { message: "the truck needs a price, as in: truck 30" }
  var falls = List<Fall>()
  for draft in take drafts {
    truck_price = draft.price else truck_price
    falls.push(Fall { thaw: draft.thaw, cover: draft.cover, truck_price })
  }

  YardFile { yard: courtyard, falls }
}

spec fn all_lie_on(drafts: [Draft], courtyard: Yard) -> Bool {
  drafts.size > 0 and every draft in drafts { draft.cover.lies_on(courtyard) }
}

// A statement adds a pile, begins a fall, or adds to the last one.
fn Line.apply(self, edit courtyard: Yard, edit drafts: List<Draft>) {
  proved require all_lie_on(drafts, courtyard)
  claim all_lie_on(drafts, courtyard)

  // Nothing reaches back to an earlier fall, and a new fall starts with nothing parked or entered.
  claim every at, before in old drafts {
    if at < drafts.size - 1 { drafts[at] == before and courtyard == old courtyard }
  }

  claim every draft in drafts[(old drafts).size..] {
    draft.cover.grid == courtyard.map and every square in 0..draft.cover.snow.size {
      draft.cover.entered_on(courtyard, square) == 0
    }
  }

  // No line changes the map, or clears away what's been parked.
  claim courtyard.map == old courtyard.map
  claim drafts.size >= (old drafts).size and every at, before in old drafts {
    drafts[at].cover.grid.only_adds_obstacles_to(before.cover.grid)
  }

  // No line takes away any snow that's been entered.
  claim every at, before in old drafts {
    every square in 0..before.cover.snow.size {
      drafts[at].cover.entered_on(courtyard, square)
        >= before.cover.entered_on(old courtyard, square)
    }
  }

  last = drafts.size - 1
  match @text.words().list() {
    ["truck", amount] => {
      if drafts[last].price is not none { fail @mistake("the truck already has a price") }
      drafts[last].price = @amount(amount)
    }
    ["pile", ..] if last > 0 => fail @mistake("piles come before the first fall")
    ["pile", letter, "at", row, column, "room", room] => {
      @add_pile(edit courtyard, drafts[0].cover.grid, letter, row, column, room, holds: none)
    }
    ["pile", letter, "at", row, column, "room", room, "holds", holds] => {
      @add_pile(edit courtyard, drafts[0].cover.grid, letter, row, column, room, holds)
    }
    ["snow", amount, "at", row, column] => {
      units = @amount(amount)
      square = @square(courtyard, row, column)
      drafts[last].cover.add_snow(square, units) catch refusal { fail @mistake(refusal.message()) }
    }
    ["parked", "from", row, column, "to", other_row, other_column] => {
      corner = @square(courtyard, row, column)
      opposite = @square(courtyard, other_row, other_column)
      drafts[last].cover.park(courtyard, corner, opposite) catch refusal {
        fail @mistake(refusal.message())
      }
    }
    ["fall", depth] => @add_fall(courtyard, edit drafts, depth, thaw: none)
    ["fall", depth, "after", "thaw", thaw] => @add_fall(courtyard, edit drafts, depth, thaw)
    ["truck", ..] => fail @mistake("expected truck PRICE")
    ["pile", ..] =>
      fail @mistake("expected pile LETTER at ROW COLUMN room UNITS, and perhaps holds UNITS")
    ["snow", ..] => fail @mistake("expected snow UNITS at ROW COLUMN")
    ["parked", ..] => fail @mistake("expected parked from ROW COLUMN to ROW COLUMN")
    ["fall", ..] => fail @mistake("expected fall DEPTH or fall DEPTH after thaw UNITS")
    else => fail @mistake("expected truck, pile, snow, fall, parked or a row of the map")
  }
}

// Returns the map, and the snow that its digits give each square.
fn parse_map(rows: [Line]) -> (Grid, List<Amount>) {
  first = rows.first() else fail Mistake { message: "there's no map" }
  width = first.text.char_count()

  var squares = List<(Ground, Amount)>()
  for index, row in rows {
    for symbol in row.text.chars {
      square =
        parse_square(symbol) else fail row.mistake("'{symbol}' isn't one of . # = @ or a digit")
      squares.push(square)
    }

    if row.text.char_count() != width {
      fail row.mistake("this row is {row.text.char_count()} wide, but the first is {width}")
    }

    if row.number != first.number + index {
      fail row.mistake("the map's rows must follow one another, with no line between")
    }

    if row.indentation != first.indentation {
      fail row.mistake(
        "this row isn't indented like the first; draw ground outside the yard with #"
      )
    }
  }

  (Grid(width, squares.map(((ground, _)) => ground)), squares.map(((_, units)) => units))
}

fn todays_cover(courtyard: Yard, digits: [Amount]) -> Cover {
  var cover = Cover(courtyard, depth: 0)
  for square, units in digits {
    if units > 0 {
      cover.add_snow(square, units) catch _ { panic("bare paving takes a digit's snow") }
    }
  }

  cover
}

// Returns a square's ground and the snow on it.
fn parse_square(symbol: Char) -> (Ground, Amount)? {
  if symbol.to_digit(10) is some(units) { return (:paving, units) }
  (try Ground.all.first_where(ground => ground.symbol == symbol), 0)
}

fn Line.add_pile(
  self,
  edit courtyard: Yard,
  today: Grid,
  letter: Str,
  row: Str,
  column: Str,
  room: Str,
  holds: Str?,
) {
  proved require today.only_adds_obstacles_to(courtyard.map)

  name = @letter(letter)
  square = @square(courtyard, row, column)
  (free, held) = (@amount(room), @amount_or_zero(holds))
  if free + held > max_amount {
    fail @mistake("room and holds add up to more than {max_amount}")
  }

  pile = Pile { letter: name, square, room: free, holds: held }
  courtyard.add_pile(pile, today) catch refusal { fail @mistake(refusal.message()) }
}

fn Line.add_fall(self, courtyard: Yard, edit drafts: List<Draft>, depth: Str, thaw: Str?) {
  if drafts.size > max_falls { fail @mistake("a winter has at most {max_falls} falls") }

  cover = Cover(courtyard, @amount(depth))
  drafts.push(Draft { thaw: @amount_or_zero(thaw), cover })
}

fn Line.amount(self, word: Str) -> Amount {
  if word.parse_digits(10) is some(number) and Amount.of(number) is some(amount) { return amount }
  fail @mistake("expected a whole number from 0 to {max_amount}, not {word}")
}

// For a number that a line may leave out.
fn Line.amount_or_zero(self, word: Str?) -> Amount {
  if word is some(given) { @amount(given) } else { 0 }
}

fn Line.letter(self, word: Str) -> Char {
  if word.char_list() is [letter] and letter is 'A'..='Z' { return letter }
  fail @mistake("expected a letter from A to Z, not {word}")
}

fn Line.square(self, courtyard: Yard, row: Str, column: Str) -> Size {
  courtyard.map.square_at(@amount(row), @amount(column))
    else fail @mistake("row {row}, column {column} is off the map")
}
