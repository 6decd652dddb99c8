// What was put on each square of a dish, apart from the mold, and how that's written as text.
import ./grid { Grid, Spot }

pub table Item | symbol: u8 {
  nothing      | '.'
  salt         | '#'
  flake        | 'o'
  start        | '*'
}

pub type Layout = Grid<Item>

const max_squares = 30_000

// No text that opens has more bytes than this, which is a line with a CR LF for each square.
pub const longest_text = 3 * max_squares

// Lines and columns are counted from 1.
pub type Refusal = too_large | no_squares | other_character(line: Int, column: Int)

pub fn Refusal.message(self) -> Text {
  match self {
    :too_large => "the layout has over {max_squares.with_commas()} squares"
    :no_squares => "it has no squares"
    :other_character(line, column) =>
      "the character at line {line}, column {column} isn't one of . # o *"
  }
}

fn is_too_large(width: Size, height: Size) -> Bool { i128(width) * i128(height) > max_squares }

// Returns where a square is in a layout's text. A row's newline counts as one more square.
spec fn offset_of(square: Spot, layout: Layout) -> Int { square.y * (layout.width + 1) + square.x }

spec fn text_size(layout: Layout) -> Int { layout.height() * (layout.width + 1) }

// Returns whether these bytes are the part of a layout's text that begins at `start`.
spec fn is_piece_of(piece: [u8], layout: Layout, start: Int) -> Bool {
  start + piece.size <= text_size(layout) and every square: Spot {
    at = offset_of(square, layout) - start
    if 0 <= square.x <= layout.width and 0 <= square.y < layout.height() and 0 <= at < piece.size {
      piece[at] == if layout.has(square) { layout.at(square).symbol } else { '\n' }
    }
  }
}

// Returns a line for each row, with a character for each square.
pub fn encode(layout: Layout) -> List<u8> {
  claim fails == (layout.width * layout.height() > 30_000)
  claim if succeeds {
    result.size == text_size(layout) and is_piece_of(result, layout, 0)
  }

  if is_too_large(layout.width, layout.height()) { fail Refusal.too_large }
  var text = List<u8>()
  for row in layout.rows {
    for item in row { text.push(item.symbol) }

    text.push('\n')
  }

  text
}

// Reads a layout's text a piece at a time, so that a huge file is refused without being held.
pub type Decoder {
  items: Map<Spot, Item>,
  x: Size = 0,  // This and `y` are the next character's square.
  y: Size = 0,
  width: Size = 0,  // of the longest line so far
  is_after_cr: Bool = false,
}
  claim if @y == 0 { @width == @x }

// Returns whether it has read just the first `count` bytes of the text of a layout that can be
// saved.
spec fn Decoder.has_read(self, layout: Layout, count: Int) -> Bool {
  1 <= layout.width * layout.height() <= max_squares
    and count == offset_of(Spot { x: @x, y: @y }, layout)
    and @x <= layout.width
    and @width == (if @y == 0 { @x } else { layout.width })
    and not @is_after_cr
    and every square: Spot {
      if layout.has(square) and (square.y < @y or (square.y == @y and square.x < @x)) {
        @items.get(square) == layout.at(square)
      }
    }
}

// The claims of `new`, `add` and `finish` show that what `encode` writes is read back exactly.
pub fn Decoder.new() -> Decoder {
  claim every layout: Layout {
    if 1 <= layout.width * layout.height() <= 30_000 { result.has_read(layout, 0) }
  }

  Decoder { items: Map() }
}

pub fn Decoder.add(edit self, text: [u8]) {
  claim every layout: Layout, start: Int {
    if (old self).has_read(layout, start) and is_piece_of(text, layout, start) {
      succeeds and @has_read(layout, start + text.size)
    }
  }

  for done, byte in text {
    invariant every layout: Layout, start: Int {
      if (old self).has_read(layout, start) and is_piece_of(text, layout, start) {
        @has_read(layout, start + done)
      }
    }

    @add_byte(byte)
  }
}

fn Decoder.add_byte(edit self, byte: u8) {
  if byte == '\n' {
    (@x, @y, @is_after_cr) = (0, @y + 1, false)
  } else if @is_after_cr {
    fail @other_character()
  } else if byte == '\r' {
    @is_after_cr = true
  } else {
    item = Item.all.first_where(it => it.symbol == byte) else fail @other_character()
    @width = max(@width, @x + 1)
    if not is_too_large(@width, @y + 1) { @items[Spot { x: @x, y: @y }] = item }
    @x += 1
  }
}

fn Decoder.other_character(self) -> Refusal { :other_character(@y + 1, @x + 1) }

// Short lines are filled out to the longest, and the last needn't end in a newline.
pub fn Decoder.finish(self) -> Layout {
  claim if succeeds { 1 <= result.width * result.height() <= 30_000 }
  claim every layout: Layout {
    if @has_read(layout, text_size(layout)) {
      succeeds and every square: Spot { result.matches_at(layout, square) }
    }
  }

  if @is_after_cr { fail @other_character() }
  if @width == 0 { fail Refusal.no_squares }
  height = if @x > 0 { @y + 1 } else { @y }
  if is_too_large(@width, height) { fail Refusal.too_large }
  grid.made_by(@width, height, square => @items.get(square) else Item.nothing)
}
