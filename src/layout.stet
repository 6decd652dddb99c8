// What was put on each square of a dish, apart from the mold, and how that's written as text.
import ./grid { Grid }

pub table Item | symbol: u8 {
  nothing      | '.'
  salt         | '#'
  flake        | 'o'
  start        | '*'
}

pub type Layout = Grid<Item>

const max_squares = 30_000

pub type Refusal = too_large

pub fn Refusal.message(self) -> Text {
  match self {
    :too_large => "the layout has over {max_squares.with_commas()} squares"
  }
}

fn is_too_large(width: Size, height: Size) -> Bool { i128(width) * i128(height) > max_squares }

// Returns a line for each row, with a character for each square.
pub fn encode(layout: Layout) -> List<u8> {
  claim fails == (layout.width * layout.height() > 30_000)

  if is_too_large(layout.width, layout.height()) { fail Refusal.too_large }
  var text = List<u8>()
  for row in layout.rows {
    for item in row { text.push(item.symbol) }
    text.push('\n')
  }

  text
}
