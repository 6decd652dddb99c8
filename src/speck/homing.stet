// Homing: a speck that has come to a flake by a detour would tire before it had marked the way
// back. So for a while it doesn't tire, doesn't roam by chance, and doesn't give up its route at
// what it feels ahead. Bumping into salt or the rim still ends it.
part of speck

// A speck has come by a detour if it's gone this many steps without a meal, and remembers salt.
const long_way = 120
const salt_memory = 1000

const homing_steps = 400
const homing_vigor = 2304

// It turns gently, so that it's less easily led off into a loop.
const homing_turn = 19

fn Speck.has_come_by_detour(self) -> Bool { @since_meal > long_way and @since_salt < salt_memory }

fn Speck.is_homing(self) -> Bool { @homing > 0 }

fn Speck.start_homing(edit self) {
  @vigor = homing_vigor
  @homing = homing_steps
}

fn Speck.stop_homing(edit self) { @homing = 0 }
