# Slime Mold Garden

Your terminal becomes a dish where thousands of specks wander, each leaving a trail and turning
toward the strongest one ahead. In a few seconds they gather into yellow veins. Drop oat flakes `()`
and the veins link them. Pour salt `::` across a vein and the mold feels for a way around.

    stet build
    tmp/main

| Key | What it does |
|-|-|
| arrows, or `h` `j` `k` `l` | Move the cursor. With Shift, move five squares |
| `y` `u` `b` `n` | Move diagonally. The number pad moves in all eight directions too |
| `o` | Drop an oat flake |
| `s` | Pour salt on one square |
| `d` | Start or end a line of salt, which follows the cursor |
| `w` | Wipe a patch clean |
| `m` | Change the mold's mood: curious, restless or calm |
| space or `p` | Pause or resume |
| `r` | Start over with the next layout: scattered oats, a ring, a salt maze or a bare dish |
| `?` | Show the keys |
| `q` | Quit |

It looks best in true color, and also works with 256 colors, 16 or none. The whole dish keeps
moving, so over a slow connection a smaller window answers faster.

## How the veins form
Nothing plans a route. A speck has three short feelers, which sense trail, salt and the smell of
oats. When it reaches a new flake, it turns back and leaves a stronger trail for a while, so a route
with food at both ends outgrows one that leads nowhere. Now and then a speck ignores the trail and
roams, which is how new flakes and detours are found. src/speck.stet has these rules.

## What's proved
These hold for every call that returns.
- A speck is never on salt, and no move takes it across an unbroken line, even a diagonal one.
- As time passes, a sealed-off area with no mold in it gets no speck and no trail. If it has no oats
  and no smell of them, no smell gets in. Time never removes salt.
- A feeler reaches at most two squares, and never to the far side of a line.
- Given what its feelers report, a speck never chooses to turn toward salt unless all three touch
  it, and turns away from salt that's on just one side. With no salt about, it chooses the strongest
  lure. Turning that choice into a heading, with a little wobble, is only tested.
- The cursor stays in the dish, and time doesn't change a paused garden.

## What's only tested
- On a few seeded dishes: veins form, link flakes, follow food that's moved, thin out where they're
  idle, and find a way around salt. Left alone, the dish doesn't wash out, shrink to a dot or freeze.
- A drawn line of salt has no gaps, and stays unbroken when the window grows.
- The keys, the picture and resizing, and that the built program answers keys promptly.

Indexes and arithmetic that the compiler doesn't prove safe are checked as the program runs.
