// What was put on each square of a dish, apart from the mold.
import ./grid { Grid }

pub type Item = nothing | salt | flake | start

pub type Layout = Grid<Item>
