// Paints the dish. A square takes two columns of one row, and each character shows two pixels, one
// above the other, so squares and pixels both look square.
import extra/tui { Color, Frame, Style }
import ./dish { Bites, Dish, bites_per_flake }
import ./field
import ./grid { Spot }

pub const columns_per_square = 2

// A pixel is this many cells wide and high.
const pixel_size = field.square_size / 2

// From bare ground to the busiest vein. Having few shades keeps down what's sent to the terminal.
const shades: List<Color> = [
  :rgb(10, 12, 10),
  :rgb(26, 24, 10),
  :rgb(46, 38, 10),
  :rgb(70, 54, 10),
  :rgb(98, 74, 10),
  :rgb(128, 96, 10),
  :rgb(158, 120, 10),
  :rgb(186, 144, 12),
  :rgb(210, 168, 14),
  :rgb(230, 190, 20),
  :rgb(244, 210, 32),
  :rgb(252, 226, 56),
  :rgb(255, 238, 100),
  :rgb(255, 248, 160),
]

// This much trail is drawn halfway up the shades. The scale flattens above it, so that faint
// branches show without the arteries all looking alike.
const half_bright = 1800

// Returns which of `count` shades to give the pixel whose top left cell this is.
fn shade_of(dish: Dish, corner: Spot, count: Int) -> Int {
  var total = 0
  for down in 0..pixel_size {
    for right in 0..pixel_size { total += dish.trail.at(corner.moved(right, down)) }
  }

  level = total / (pixel_size * pixel_size)
  count * level / (level + half_bright)
}

fn draw_mold(edit frame: Frame, column: Int, row: Int, dish: Dish, corner: Spot) {
  upper = shades[shade_of(dish, corner, shades.size)]
  lower = shades[shade_of(dish, corner.moved(0, pixel_size), shades.size)]
  if upper == lower {
    frame.put(column, row, " ", Style { background: lower })
  } else {
    frame.put(column, row, "▀", Style { color: upper, background: lower })
  }
}

// A flake shrinks as it's eaten.
fn flake_text(bites: Bites) -> Str {
  if bites > bites_per_flake * 2 / 3 {
    "()"
  } else if bites > bites_per_flake / 3 {
    "oo"
  } else {
    ".."
  }
}

// What's drawn in place of the mold on a square.
data Mark { text: Str, style: Style }

const salt_style = Style { color: :rgb(255, 255, 255), background: :rgb(176, 200, 224) }
const flake_style = Style { color: :rgb(255, 236, 200), background: :rgb(190, 84, 36), bold: true }
const cursor_style = Style { color: :rgb(0, 0, 0), background: :rgb(60, 220, 220), bold: true }

fn mark_on(dish: Dish, square: Spot) -> Mark? {
  if not dish.ground.is_open(square) { return Mark { text: "::", style: salt_style } }
  bites = dish.oats.at(square)
  if bites > 0 { Mark { text: flake_text(bites), style: flake_style } } else { none }
}

// Returns the first of the `shown` squares to draw, out of `total` in one direction.
fn first_shown(cursor: Int, shown: Int, total: Int) -> Int {
  (cursor - shown / 2).clamp(0, total - shown)
}

// If the frame is too small for the dish, it shows the part around the cursor.
pub fn draw(edit frame: Frame, dish: Dish, cursor: Spot) {
  width = min(frame.columns / columns_per_square, dish.ground.width())
  height = min(frame.rows, dish.ground.height())
  top_left = Spot {
    x: first_shown(cursor.x, width, dish.ground.width()),
    y: first_shown(cursor.y, height, dish.ground.height()),
  }

  for y in 0..height {
    for x in 0..width {
      (square, column) = (top_left.moved(x, y), x * columns_per_square)
      mark = mark_on(dish, square)
      if square == cursor {
        // Salt or a flake shows through the cursor, so that a key is seen to have worked.
        frame.put(column, y, mark?.text else "[]", cursor_style)
      } else if mark is some(shown) {
        frame.put(column, y, shown.text, shown.style)
      } else {
        corner = field.first_cell_of(square)
        draw_mold(edit frame, column, y, dish, corner)
        draw_mold(edit frame, column + 1, y, dish, corner.moved(pixel_size, 0))
      }
    }
  }
}
