fn decode(text: [u8], piece_size: Size = 4096) -> Layout {
  var decoder = Decoder.new()
  for piece in text.chunks(piece_size) { decoder.add(piece) }
  decoder.finish()
}

test "short and empty lines are filled, with either line ending, and the last needs none" {
  expect encode(decode("*.#\r\n..#.o\r\n..#", each(1..=16))) == "*.#..\n..#.o\n..#..\n".bytes
  expect encode(decode("\no\r\n\r\n.#\n\n")) == "..\no.\n..\n.#\n..\n".bytes
}

test "the first other character is refused by its line and column" {
  expect decode("..#\n.x#\ny") fails :other_character(2, 2)
  expect decode("\r\n\r\n.. \r\n") fails :other_character(3, 3)
  expect decode("O") fails :other_character(1, 1)
  expect decode(".é") fails :other_character(1, 2)
  expect decode([0xef, 0xbb, 0xbf, '.']) fails :other_character(1, 1)
  expect decode(each("..\r.\n", "..\r", "..\r\r\n")) fails :other_character(1, 3)
  expect decode(".".repeat(100_000) + "x") fails :other_character(1, 100_001)
}

test "a text with no squares is refused" {
  expect decode(each("\n", "\r\n").repeat(each(0, 1, 100_000))) fails :no_squares
}

test "the limit is 30,000 squares, counting those that are filled in" {
  line = ".".repeat(200) + "\n"
  expect decode(line.repeat(150)) == grid.filled(200, 150, Item.nothing)
  expect decode("#\r\n".repeat(30_000)) == grid.filled(1, 30_000, Item.salt)
  expect decode(line.repeat(151)) fails :too_large
  expect decode(line + "\n".repeat(150)) fails :too_large
  expect decode(".".repeat(30_001)) fails :too_large
}

type Side = Int where 1 <= it <= 6

test "a layout's text reads back exactly, however it's cut into pieces" (
  items: [[Item; 6]; 6],
  width: Side,
  height: Side,
  piece_size: Side,
) {
  layout = grid.made_by(width, height, square => items[square.y][square.x])
  expect decode(encode(layout), piece_size) == layout
}

type Reading = read_as(Text) | refused(Refusal)

// A plain model of reading a text and writing it again.
fn plain_reading(text: Str) -> Reading {
  lines = text.replace("\r\n", "\n").trim_suffix("\n").split('\n').map(line => Text(line))
  for y, line in lines {
    for x, byte in line.bytes {
      if not ".#o*".bytes.has(byte) { return :refused(:other_character(y + 1, x + 1)) }
    }
  }

  width = lines.map(line => line.size).max() else 0
  if width == 0 { return :refused(:no_squares) }
  :read_as(lines.map(line => line.pad_end(width, '.') + "\n").join(""))
}

test "any text is read as a plain model reads it" (choices: List<u8>, piece_size: Side) {
  parts = [".", "#", "o", "*", "..", "#o*", "\n", "\n", "\n", "\r\n", "\r\n", "\r", "x"]
  text = choices.map(choice => parts[choice % parts.size]).join("")
  reading: Reading = (Reading.read_as(encode(decode(text, piece_size)).utf8_lossy())) catch e {
    :refused(e)
  }

  expect reading == plain_reading(text)
}
