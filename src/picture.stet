// Paints the dish. A square takes two columns of one row, and each character shows two pixels, one
// above the other, so squares and pixels both look square.
import extra/tui { Frame, Style }
import ./dish { Bites, Dish, bites_per_flake }
import ./field
import ./grid { Spot }
import ./palette { Palette, Shades }

pub const columns_per_square = 2

// A pixel is this many cells wide and high.
const pixel_size = field.square_size / 2

// This much trail is drawn halfway up the shades. The scale flattens above it, so that faint
// branches show without the arteries all looking alike.
const half_bright = 1600

// Returns the average trail in the pixel whose top left cell this is.
fn level_of(dish: Dish, corner: Spot) -> Int {
  var total = 0
  for down in 0..pixel_size {
    for right in 0..pixel_size { total += dish.trail.at(corner.moved(right, down)) }
  }

  total / (pixel_size * pixel_size)
}

// Returns which of `count` shades shows this much trail.
fn shade_for(level: Int, count: Int) -> Int { count * level / (level + half_bright) }

// Draws the character whose top left cell is `corner`.
fn draw_mold(edit frame: Frame, column: Int, row: Int, dish: Dish, corner: Spot, shades: Shades) {
  (upper, lower) = (level_of(dish, corner), level_of(dish, corner.moved(0, pixel_size)))
  match shades {
    :colors(scale) => {
      color = scale[shade_for(upper, scale.size)]
      background = scale[shade_for(lower, scale.size)]
      if color == background {
        frame.put(column, row, " ", Style { background })
      } else {
        frame.put(column, row, "▀", Style { color, background })
      }
    }
    :characters(scale, style) => {
      frame.put(column, row, scale[shade_for((upper + lower) / 2, scale.size)], style)
    }
  }
}

// A flake shrinks as it's eaten.
fn flake_text(bites: Bites) -> Str {
  if bites > bites_per_flake * 2 / 3 {
    "()"
  } else if bites > bites_per_flake / 3 {
    "oo"
  } else {
    "°°"
  }
}

// What's drawn in place of the mold on a square.
data Glyph { text: Str, style: Style }

fn glyph_on(dish: Dish, square: Spot, palette: Palette) -> Glyph? {
  bites = dish.oats.at(square)
  match dish.layout.at(square) {
    :nothing => none
    :salt => Glyph { text: "::", style: palette.salt }
    :flake if bites > 0 => Glyph { text: flake_text(bites), style: palette.flake }
    :flake => Glyph { text: "..", style: palette.eaten_flake }
    :start => Glyph { text: "**", style: palette.start }
  }
}

// Returns the first of the `shown` squares to draw, out of `total` in one direction.
fn first_shown(cursor: Int, shown: Int, total: Int) -> Int {
  (cursor - shown / 2).clamp(0, total - shown)
}

// If the frame is too small for the dish, it shows the part around the cursor.
pub fn draw(edit frame: Frame, dish: Dish, cursor: Spot, palette: Palette) {
  width = min(frame.columns / columns_per_square, dish.ground.width())
  height = min(frame.rows, dish.ground.height())
  top_left = Spot {
    x: first_shown(cursor.x, width, dish.ground.width()),
    y: first_shown(cursor.y, height, dish.ground.height()),
  }

  for y in 0..height {
    for x in 0..width {
      (square, column) = (top_left.moved(x, y), x * columns_per_square)
      glyph = glyph_on(dish, square, palette)
      if square == cursor {
        // A glyph shows through the cursor, so that a key is seen to have worked.
        frame.put(column, y, glyph?.text else "[]", palette.cursor)
      } else if glyph is some(shown) {
        frame.put(column, y, shown.text, shown.style)
      } else {
        corner = field.first_cell_of(square)
        draw_mold(edit frame, column, y, dish, corner, palette.mold)
        draw_mold(edit frame, column + 1, y, dish, corner.moved(pixel_size, 0), palette.mold)
      }
    }
  }
}
