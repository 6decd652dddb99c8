# Slime Mold Garden

This is a toy for watching a slime mold find its food. Your terminal becomes a dish where thousands
of specks wander, each leaving a trail and turning toward the strongest one ahead. In a few seconds
they gather into yellow veins. If you drop oat flakes `()`, the veins link them, and if you pour
salt `::` across a vein, the mold feels for a way around.

## A first session
Build the program, and run it in a terminal of 80 columns by 24 rows. Any size works, but the steps
below are measured for that one.

    stet build
    tmp/main

The dish opens with eight flakes, and the cursor `[]` is in its middle. The capital letters below
are typed with Shift, and each moves the cursor five squares.

1. **Clear the dish.** Type `rrr`. Each `r` starts over, and the third gives you a bare dish. The
   line below it says "2,640 specks, 0 flakes, curious".
2. **Feed the mold.** Type `HHo` to drop a flake on the left, and `LLLLo` to drop one on the right.
   Within about 20 seconds, a bright artery joins them.
3. **Cut the artery.** Type `HHK` to go above its middle, and `dJJd` to draw a line of salt down
   through it.
4. **Watch it find a way around.** In about 20 seconds more, a new artery bends around one end of
   the line, or around both.
5. Press `q` to quit.

The veins are different each time, since the specks begin at random.

## Keys
| Key | What it does |
|-|-|
| arrows, or `h` `j` `k` `l` | Move the cursor. With Shift, move five squares |
| `y` `u` `b` `n` | Move diagonally. The number pad moves in all eight directions too |
| `o` | Drop an oat flake |
| `i` | Mark a start `**`, around which `g` puts the mold |
| `s` | Pour salt on one square |
| `d` | Begin or end a line of salt, which follows the cursor |
| `w` | Wipe the squares around the cursor clean |
| `m` | Change the mold's mood |
| space or `p` | Pause or resume |
| `g` | Grow the mold again on this layout |
| `v` | Save the layout |
| `r` | Start over with the next arrangement |
| `?` | Show the keys. If they don't all fit, scroll with the up and down arrows, or `k` and `j` |
| `q` | Quit |

There are four *arrangements*: scattered oats, a ring of oats, a salt maze and a bare dish. The help
on the screen calls the next one "the next layout", but on this page a layout is what `v` saves.

## Moods
A mood sets how far a speck feels ahead, how sharply it turns, and how often it leaves its vein to
roam. `m` goes through the three in this order.
- **Curious** mold is what you begin with. It's between the other two in all three ways, and a
  speck sets off to roam about every six seconds.
- **Restless** mold explores the most. Its specks have the shortest feelers and turn the most
  sharply, and each sets off about every two seconds.
- **Calm** mold keeps to its veins the most. Its specks have the longest feelers and turn the most
  gently, and each sets off only about every 15 seconds.

## Keeping a layout
A *layout* is the dish's size and what was put on each square: salt, a flake or a start. A flake
stays in the layout once it's eaten, and shows as a faint `..`. The mold can't sense an eaten flake
or a start.

`g` clears the mold, makes every flake whole, and puts three specks on each square of each start's
*patch*. If there are no starts, it puts three on every open square. Opening a layout does the same.

A patch has the squares that can be walked to from its start, by steps up, down, left and right,
without stepping on salt or leaving the five by five around the start. That includes any with a
flake. What it loses to salt or the rim isn't made up for elsewhere, and a square that's in several
patches gets its three specks just once.

`v` saves the layout to the file that was opened or last saved. If there's none, or after `r`, or if
the layout came from a pipe, it takes the first unused name of garden-1.txt, garden-2.txt and so on,
in the current folder. To open a layout, give its name, as in `tmp/main garden-1.txt`.

`v` replaces a file only if the name is still an ordinary file, and not a link, with exactly the
bytes that this garden last read or wrote there. If the name is free again, it saves there.
Otherwise it leaves that name alone, takes a new one for this save and later ones, and says so.

You can also write a layout by hand, with `.` for nothing, `#` for salt, `o` for a flake and `*` for
a start. Short lines are filled with `.`. Put this in maze.txt, run `tmp/main maze.txt`, and press
space, since it opens paused.

```
########################
#.......#..............#
#..*....#..............#
#.......#..............#
#..o....#..............#
#.......#.......#......#
#...............#......#
#...............#......#
#...............#...o..#
#...............#......#
########################
```

## Limits
**The mold**
- It needs a gap of four squares to get through a wall reliably. The salt on both sides of a gap
  repels it, so it can be slow to find one of two or three, and seldom finds a gap of one.
- Scattered grains keep hungry mold away, but don't keep it out. Over the second minute of a bare
  dish, a half with 20 grains, or one on every third square of every third row, held 22% to 41% of
  the specks, depending on the mood. Five grains made little difference.
- Fed mold doesn't keep away from grains. A speck is bolder for its first half minute, and for as
  long after each meal, so that the mold still finds gaps. So with a flake in the clean half, the
  half with 20 grains held about 50% of the specks, and with a flake in each half, 60% to 64%.

**The terminal**
- The garden looks best in true color, and also works with 256 colors, 16 or none.
- The whole dish keeps moving, so over a slow connection keys wait behind the picture. A smaller
  window answers faster.
- Keys with Ctrl, and the number pad's 5 with Num Lock off, don't close the help.

**Sizes**
- A layout of over 30,000 squares is neither opened nor saved. The dish grows to fill a larger
  window, which can take it over that.
- A dish that's thousands of squares long and only a few across may not fill its window, since keys
  would lag. It keeps its size if it would have gained over 75,000 squares more than the window
  shows, counting all that it has gained since it was opened or `r` made it.

**Files**
- Gardens take turns to save, but a change that another program makes at the very instant of saving
  can still be lost. So can what a program writes later to a file that it had kept open.
- A link with a name like garden-1.txt can't be opened if it leads to a file with another kind of
  name.
- A garden with no file can't be saved once its current folder has been removed, even if that
  folder is made again.

## How the veins form
Nothing plans a route. A speck has three short feelers, which sense trail, salt and the smell of
oats. When it reaches a new flake, it turns back and leaves a stronger trail for a while, so a route
with food at both ends outgrows one that leads nowhere. src/speck.stet has that rule, and src/speck/
has four more.
- **Roaming.** Now and then a speck ignores the trail, which is how new flakes and detours are
  found.
- **Homing.** If it had to come a long way to a flake, past salt, it keeps up its stronger trail for
  longer and doesn't stray.
- **Loops.** If it only comes back to the same flake, it turns back and earns nothing.
- **Fright.** Salt startles a starving speck, which turns around and flees, unless it's already
  among grains.

## What's proved
The compiler has proved that these hold for every dish, and `stet prove` checks that again. The
proofs don't rule out a crash or a hang. A *pen* is any area that salt and the rim seal off, even
with grains that touch only at their corners.

**Nothing crosses a line of salt.**
- A speck is never on salt. As time passes, every speck stays on its side of every line, and a new
  one is only born on a side that has mold.
- Trail is only left under specks, and smell only under flakes. Then they seep, and what seeps in a
  pen doesn't depend on what's outside it. A flake is only eaten by a speck that's on it.
- So time brings no mold to a pen that has none, and no smell to one with no oats or smell.
- Only a wipe or starting over removes salt, and only `w` and `r` ask for those. When the dish
  grows, a pen that the rim closed is still sealed. Neither growth nor any key but `g` and `r` adds
  or moves a speck, trail or smell.
- On a layout with starts, `g` and opening leave no mold outside the patches, which never reach
  through salt, and none in a pen with no start.
- Any salt that a larger window adds is in straight lines, one square thick, that go out from salt
  on the old rim.
- A line that's drawn has salt on every square that the cursor went over.

**Salt repels.**
- A feeler reports salt that's under its middle or its tip, and never reports it if there's none
  within two squares.
- If just one of the two side feelers reports salt, the speck turns the other way by at least a
  sixteenth of a turn, whatever the trail, the smell and chance. If the one ahead does, it turns
  aside as far.
- Every speck steers like this before it moves, though bumping into something or reaching a flake
  can then turn it any way.

**A speck acts only on what's near it.**
- Its steering ignores salt, trail and smell that are more than two squares off, and any trail and
  smell across a line. Its move depends only on the salt, rim and specks right next to it.
- If it feels no salt, it picks the feeler that reports the most trail and smell.
- Two things aren't local: the whole dish shares its random numbers, and whether a speck may split
  depends on how many its pen and the dish have.

**The dish changes only by time or touch.**
- Time changes nothing while the garden is paused, and otherwise keeps to the rules above.
- Apart from `g` and `r`, a key's action changes only the squares that it's aimed at. The cursor
  stays in the dish, and a key that scrolls the help changes nothing else.
- Resizing changes no square that was already there. However many steps the window takes, a dish
  only grows if all that it has gained would be at most 75,000 squares more than the window shows.

**A layout is kept.**
- Neither time nor `g` changes it. Growing again clears all trail and smell, makes every flake
  whole, and keeps the cursor, the mood and the pause.
- After `g` or opening, no square has more than three specks, and each start has three.
- The text that `v` writes is read back as exactly the same layout, in a window no larger than its
  dish.
- `v` doesn't change the dish, the cursor or the pause, or end a line.
- Saving writes only a layout's text, by library calls that write all of a file or none of it. It
  replaces a file only under the name that it's given, and only once a check has found that file
  unchanged. `r` forgets that name.

## What's only tested
`stet test --scripts` runs the tests, which takes several minutes. The tests of routes and
liveliness use fixed seeds, and run for up to 100 seconds of the dish's time. slow/mold.stet counts
more runs of a far gap and of scattered grains, and slow/thin.py times keys in the longest dish.
Those two are run by hand.

**The mold**
- In every mood, on several seeds and shapes of dish, veins link flakes, follow food that's moved,
  thin out where they're idle, find a way around a cut or through a gap of four squares, near or
  far, and wind through the maze. The first session above is played with one seed.
- The mold keeps back from a line of salt. With no food, it favors a clean half over one that's
  strewn with grains. A flake among grains is still linked.
- Left alone, the dish doesn't wash out, shrink to a dot or freeze. That's tried from every
  arrangement in every mood, and with a line, loose grains and a cup of salt.
- Specks grow back only where there's room, so a wipe or a larger window doesn't fill up a pen, a
  box with a gap or the old part of the dish. Finding the pens is checked for every pattern of salt
  on four squares by three.

**A speck**
- Specks do move. Their feelers report the dish's real trail and smell, and they turn toward the
  feeler that they pick.
- A speck's left and right match the screen. It turns from a grain on either side, for every heading
  and mood.
- It can't sense a start or an eaten flake.

**The window and the keys**
- A dish does grow with its window while it's within the limit.
- A larger window carries on the end of each wall as just one line, and no other salt. That's
  checked for every pattern of salt on up to 12 squares, six at most to a side, and for random ones
  on larger dishes.
- Keys, time and resizing arrive from the terminal, each key does its job, and the picture shows the
  dish. The built program answers keys promptly.
- The right keys scroll the help, and only when it doesn't fit. All of it can be read in a window of
  at least 14 columns and 5 rows, however it wraps.

**Layouts and files**
- Every square of a patch gets its specks, or the whole dish does if there are no starts. From a
  start, the mold fills a maze within a minute.
- Opening fetches a file's text. Text that's written by hand is read, or refused, as a plain model
  does it.
- `v` saves this dish's layout, to the file that was opened or last saved.
- The check that a file is unchanged is right. `v` spares whatever has taken its file's name, in
  random sessions of two gardens among edits, copies, links, folders and pipes.
- A full disk, a failing one or a power cut leaves no half of a layout and harms no other file.
  Gardens that save at the same time get different names.

Indexes and arithmetic that the compiler doesn't prove safe are checked as the program runs.
