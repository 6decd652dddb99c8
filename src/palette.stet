// How the dish looks, for each kind of terminal.
import colors { ColorSupport }
import extra/tui { Color, Style }

// Shades run from bare ground to the busiest vein.
pub type Shades =
  | colors(List<Color>)
  // For a terminal with too few colors: characters, all in one style.
  | characters(List<Text>, Style)

pub data Palette {
  mold: Shades,
  salt: Style,
  flake: Style,
  eaten_flake: Style,
  start: Style,
  cursor: Style,
}

// Having few shades keeps down what's sent to the terminal.
const true_color = Palette {
  mold: :colors([
    :rgb(10, 12, 10),
    :rgb(26, 24, 10),
    :rgb(46, 38, 10),
    :rgb(70, 54, 10),
    :rgb(98, 74, 10),
    :rgb(128, 96, 10),
    :rgb(158, 120, 10),
    :rgb(186, 144, 12),
    :rgb(210, 168, 14),
    :rgb(230, 190, 20),
    :rgb(244, 210, 32),
    :rgb(252, 226, 56),
    :rgb(255, 238, 100),
    :rgb(255, 248, 160),
  ]),
  salt: Style { color: :rgb(255, 255, 255), background: :rgb(150, 180, 215), bold: true },
  flake: Style { color: :rgb(255, 236, 200), background: :rgb(190, 84, 36), bold: true },
  eaten_flake: Style { color: :rgb(200, 150, 120), background: :rgb(10, 12, 10), dim: true },
  start: Style { color: :rgb(220, 255, 210), background: :rgb(36, 120, 52), bold: true },
  cursor: Style { color: :rgb(0, 0, 0), background: :rgb(60, 220, 220), bold: true },
}

// These are picked by hand, since the nearest of the 256 to each true shade make a muddy scale.
const numbered_shades: List<u8> = [232, 234, 58, 94, 136, 178, 220, 226, 227, 229]

const numbered = Palette {
  ..true_color,
  mold: :colors(numbered_shades.map(n => Color.numbered(n))),
}

// Under NO_COLOR the colors are dropped, so salt and the cursor stand out by other means too.
const basic = Palette {
  mold: :characters([" ", "·", "░", "▒", "▓", "▓", "█", "█"], Style { color: :yellow }),
  salt: Style { reverse: true },
  flake: Style { color: :red, bold: true, underline: true },
  eaten_flake: Style { dim: true },
  start: Style { color: :green, bold: true },
  cursor: Style { color: :cyan, bold: true, reverse: true, underline: true },
}

pub fn for_terminal(support: ColorSupport) -> Palette {
  match support {
    :true_color => true_color
    :ansi256 => numbered
    :ansi16 | :no_color | :plain => basic
  }
}
