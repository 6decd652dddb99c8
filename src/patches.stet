// The squares around the starts, where the mold is put down.
import ./grid { Grid, Spot }
import ./ground { Ground }
import ./pens { Pens }

// A patch goes this many squares each way from its start.
const patch_reach = 2

// Returns whether each square is open and in a start's patch. A patch may reach over a line of
// salt, but a pen that has no start of its own is left out, since it has to stay free of mold.
pub fn around(starts: [Spot], ground: Ground) -> Grid<Bool> {
  pens = Pens(ground)
  pens_with_starts = Set.of(starts.map(start => pens.number_at(start)))
  var in_patch = grid.filled(ground.width(), ground.height(), false)
  for start in starts {
    for down in -patch_reach..=patch_reach {
      for right in -patch_reach..=patch_reach {
        square = start.moved(right, down)
        if ground.is_open(square) and pens_with_starts.has(pens.number_at(square)) {
          in_patch.set(square, true)
        }
      }
    }
  }

  in_patch
}
