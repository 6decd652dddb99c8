// Roaming: for a while, a speck ignores trail and smell. That's how new flakes and ways around salt
// are found, and without it the network would keep tightening until it was a single vein.
part of speck

// These count steps.
const shortest_roam = 10
const longest_roam = 30

// A speck that sets off by chance turns up to this far to either side, to get off its vein.
const roaming_swerve = 60

// It's off its route, so its vigor is divided by this before that goes into its trail.
const roaming_vigor_divisor = 4

fn Speck.is_roaming(self) -> Bool { @roaming > 0 }

fn Speck.start_roaming(edit self, edit rng: Rng) {
  @roaming = rng.between(shortest_roam, longest_roam)
}

// The speck sets off once in as many tries as its mood says.
fn Speck.roam_by_chance(edit self, mood: Temperament, edit rng: Rng) {
  if rng.below(mood.roam_interval) != 0 { return }
  @start_roaming(edit rng)
  @heading +%= any_turn(roaming_swerve, edit rng)
}

// The speck has come to salt or the rim. It leaves the trail to look for a way around, and stops
// marking the way here as a way to food.
fn Speck.give_up_route(edit self, edit rng: Rng) {
  @vigor = 0
  @stop_homing()
  @start_roaming(edit rng)
}

fn Speck.vigor_for_trail(self) -> Int {
  if @is_roaming() { @vigor / roaming_vigor_divisor } else { @vigor }
}
