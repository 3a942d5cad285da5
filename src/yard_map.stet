// Draws the yard, with each patch lettered by where its snow goes.
import ./cover { Cover }
import ./grid { Ground }
import ./plans { Plan, Split }
import ./yard { Pile }

const legend = "A pile   a to pile A   ^ hauled   + split   # obstacle   = exit   @ drain\n"

// The part of a patch's snow that goes to one place.
type Share { symbol: Char, description: Text }

fn shares_of(split: Split, piles: [Pile]) -> List<Share> {
  var shares = List<Share>()
  for at, pile in piles {
    units = split.piled[at]
    if units == 0 { continue }
    shares.push(Share {
      symbol: pile.letter.lower_ascii(),
      description: "{units} to {pile.letter}",
    })
  }

  if split.hauled > 0 {
    shares.push(Share { symbol: '^', description: "{split.hauled} hauled" })
  }

  shares
}

// A patch gets a note below the map if it's split, or if a pile, an exit or a drain hides it.
pub fn draw(piles: [Pile], cover: Cover, plan: Plan) -> Text {
  var symbols = cover.grid.ground.map(ground => ground.symbol), notes = ""
  for pile in piles { symbols[pile.square] = pile.letter }

  for at, square in cover.patch_squares() {
    shares = shares_of(plan.splits[at], piles)
    is_hidden = symbols[square] != Ground.paving.symbol
    if not is_hidden {
      symbols[square] = if shares is [only] { only.symbol } else { '+' }
    }

    if is_hidden or shares.size > 1 {
      (row, column) = cover.grid.position_of(square)
      destinations = shares.map(share => share.description).join(", ")
      notes.add("Row {row}, column {column}: {destinations}\n")
    }
  }

  picture = with_rulers(symbols, cover.grid.width) + "\n" + legend
  if notes.is_empty() { picture } else { picture + "\n" + notes }
}

// Numbers every row and every fifth column. A column's number ends above it.
fn with_rulers(symbols: [Char], width: Size) -> Text {
  height = symbols.size / width
  margin = "{height}".size

  var picture = "1".pad_start(margin + 3)
  for column in 5..=width by 5 {
    picture.add("{column}".pad_start(if column == 5 { 8 } else { 10 }))
  }

  picture.add("\n")

  for row in 0..height {
    picture.add("{row + 1} ".pad_start(margin + 1))
    for symbol in symbols[row * width..(row + 1) * width] { picture.add(" {symbol}") }
    picture.add("\n")
  }

  picture
}
