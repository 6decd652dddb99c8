// Fright: salt *startles* a speck that's *starving*. It turns most of the way around in that one
// step, and is then *fleeing* for a while. Otherwise veins would catch on scattered grains and
// gather there.
part of speck

const starving_steps = 1200

// A speck that has felt salt this recently is used to it. So it leaves a strewn part more easily
// than it came, and a dish that's strewn all over has veins.
const used_to_salt_steps = 100

const startled_turn = 104
const fleeing_steps = 30

fn Speck.is_starving(self) -> Bool { @since_meal >= starving_steps }

fn Speck.is_used_to_salt(self) -> Bool { @since_salt < used_to_salt_steps }

fn Speck.is_startled(self, feels_salt: Bool) -> Bool {
  feels_salt and @is_starving() and not @is_used_to_salt()
}

// A fleeing speck leaves no trail. It roams too, so that no vein leads it back.
fn Speck.flee(edit self) {
  @fleeing = fleeing_steps
  @roaming = fleeing_steps
}

fn Speck.is_fleeing(self) -> Bool { @fleeing > 0 }

// Any meal ends a flight.
fn Speck.stop_fleeing(edit self) { @fleeing = 0 }
