// Reads a yard file, which README.md describes.
import ./yard { Amount, Ground, Pile, Yard, max_amount }

// `yard` has only this fall's snow on it, and `thaw` comes before that snow.
pub data Fall { thaw: Amount, yard: Yard, truck_price: Amount }

// Today's snow is fall 0. Every fall's yard has the piles as their lines gave them.
pub data YardFile { falls: List<Fall> }
  where falls.size > 0, falls.all(fall => fall.yard.piles == falls[0].yard.piles)

pub fn YardFile.today(self) -> read Fall { @falls[0] }

// What's wrong with a file, in words for the person who wrote it.
pub data Mistake { message: Text }

// `text` is the line without its comment or the spaces around it.
type Line { number: Int, indentation: Str, text: Str }

fn Line.mistake(self, message: Str) -> Mistake { Mistake { message: "line {@number}: {message}" } }

// An editor may start a new line at any of these, but `lines` doesn't, so a comment would run on
// and hide that line.
fn is_other_line_break(symbol: Char) -> Bool {
  symbol is '\r' | '\u{b}' | '\u{c}' | '\u{85}' | '\u{2028}' | '\u{2029}'
}

pub fn parse(text: Str) -> YardFile {
  var rows = List<Line>(), statements = List<Line>()
  for index, whole in text.trim_prefix("\u{feff}").lines() {
    indentation = whole[..whole.size - whole.trim_start().size]
    line = Line { number: index + 1, indentation, text: whole.cut_text("//").0.trim() }
    if whole.trim().chars.any(is_other_line_break) {
      fail line.mistake("only LF or CR LF can end a line")
    }

    first = line.text.get(0) else continue
    if first.is_letter() { statements.push(line) } else { rows.push(line) }
  }

  var courtyard = parse_map(rows)
  var price: Amount? = none
  for line in statements {
    match line.text.words().list() {
      ["truck", amount] => {
        if price is not none { fail line.mistake("the truck already has a price") }
        price = line.amount(amount)
      }
      ["pile", letter, "at", row, column, "room", room] => {
        line.add_pile(edit courtyard, letter, row, column, room, holds: "0")
      }
      ["pile", letter, "at", row, column, "room", room, "holds", holds] => {
        line.add_pile(edit courtyard, letter, row, column, room, holds)
      }
      ["snow", amount, "at", row, column] => {
        units = line.amount(amount)
        square = line.square(courtyard, row, column)
        courtyard.add_snow(square, units) catch refusal { fail line.mistake(refusal.message()) }
      }
      ["truck", ..] => fail line.mistake("expected truck PRICE")
      ["pile", ..] => fail line.mistake("expected pile LETTER at ROW COLUMN room UNITS")
      ["snow", ..] => fail line.mistake("expected snow UNITS at ROW COLUMN")
      else => fail line.mistake("expected truck, pile, snow or a row of the map")
    }
  }

  truck_price = price else fail Mistake { message: "the truck needs a price, as in: truck 30" }
  YardFile { falls: [Fall { thaw: 0, yard: courtyard, truck_price }] }
}

fn parse_map(rows: [Line]) -> Yard {
  first = rows.first() else fail Mistake { message: "there's no map" }
  width = first.text.char_count()

  var squares = List<(Ground, Amount)>()
  for index, row in rows {
    for symbol in row.text.chars {
      square =
        parse_square(symbol) else fail row.mistake("'{symbol}' isn't one of . # = @ or a digit")
      squares.push(square)
    }

    if row.text.char_count() != width {
      fail row.mistake("this row is {row.text.char_count()} wide, but the first is {width}")
    }

    if row.number != first.number + index {
      fail row.mistake("the map's rows must follow one another, with no line between")
    }

    if row.indentation != first.indentation {
      fail row.mistake(
        "this row isn't indented like the first; draw ground outside the yard with #"
      )
    }
  }

  var courtyard = Yard.new(width, squares.map(((ground, _)) => ground))
  for square, (_, units) in squares {
    if units > 0 {
      courtyard.add_snow(square, units) catch _ { panic("bare paving takes a digit's snow") }
    }
  }

  courtyard
}

// Returns a square's ground and the snow on it.
fn parse_square(symbol: Char) -> (Ground, Amount)? {
  if symbol.to_digit(10) is some(units) { return (:paving, units) }
  (try Ground.all.first_where(ground => ground.symbol == symbol), 0)
}

fn Line.add_pile(
  self,
  edit courtyard: Yard,
  letter: Str,
  row: Str,
  column: Str,
  room: Str,
  holds: Str,
) {
  name = @letter(letter)
  square = @square(courtyard, row, column)
  (free, held) = (@amount(room), @amount(holds))
  if free + held > max_amount {
    fail @mistake("room and holds add up to more than {max_amount}")
  }

  pile = Pile { letter: name, square, room: free, holds: held }
  courtyard.add_pile(pile) catch refusal { fail @mistake(refusal.message()) }
}

fn Line.amount(self, word: Str) -> Amount {
  if word.parse_digits(10) is some(number) and Amount.of(number) is some(amount) { return amount }
  fail @mistake("expected a whole number from 0 to {max_amount}, not {word}")
}

fn Line.letter(self, word: Str) -> Char {
  if word.char_list() is [letter] and letter is 'A'..='Z' { return letter }
  fail @mistake("expected a letter from A to Z, not {word}")
}

fn Line.square(self, courtyard: Yard, row: Str, column: Str) -> Size {
  courtyard.square_at(@amount(row), @amount(column))
    else fail @mistake("row {row}, column {column} is off the map")
}
