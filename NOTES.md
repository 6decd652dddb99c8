# Notes

## Open questions about the spec
None.

## Rules that must always hold
1. Nothing crosses an unbroken line of salt, even a diagonal one, however the window is resized: no
   speck, no trail and no smell. Grains that touch only at a corner make an unbroken line, and the
   rim can close one.
2. Salt always repels. However tempting the trail, a speck turns away from salt that it feels.
   The mold favors clean ground over scattered grains, but still reaches a flake among them. Where
   that pulls against finding a gap or winding through a maze, those come first.
3. A speck acts only on what's near it, so when I move the food, the routes move too.
4. Busy routes between flakes thicken and idle ones fade, and a route that I cut finds a way around.
   That holds for a gap of four squares that's far from the route too, and the new route lasts.
   It needn't find a gap of one square, so don't weaken the salt for that.
5. Left alone, the dish stays lively. It never washes out to solid color or shrinks to a dot.
   - A settled network is lively, so long as specks keep traveling along it.
   - Mold may huddle on a heap of oats while the heap lasts.
   - A part that I seal may keep all the specks that it was closed on, even if it looks solid.
     Specks don't die of crowding.
6. A key answers at once, even while paused, and a paused dish changes only where I touch it.
   That's on a terminal that keeps up with the picture. A slow connection is a limit, which
   README.md must give.
7. A larger window adds no salt, except one thin line from the end of each wall.
8. Scrolling the help never moves the cursor or changes the dish.
9. Neither time nor putting down mold ever changes the layout, and a saved layout opens exactly as
   it was, given a window no larger than its dish.
10. On a layout with starts, the mold begins only in their patches, and never with more than three
    specks on a square. A patch never reaches through salt, even if there's a longer way around, so
    a sealed part with no start has no mold until I open it.
11. Saving never destroys anything that this garden didn't read or write itself, and never leaves
    half of a layout.

## Other rules that a user would notice
- Salt kills the specks under it, and removes a flake or a start from the layout, as a wipe does.
  Neither can be put on salt, so only a wipe opens a line. A start and a flake replace each other.
- An eaten flake isn't counted among the flakes.
- A wipe clears three squares by three of everything, specks included, and ends a line being drawn.
- Lost specks grow back by splitting from living ones, until there are three for each open square.
  A speck splits only where the squares within six steps of it have fewer than that, so new mold
  grows at the thin edges. A part that salt seals off never regrows past three for each of its own
  squares, and one with no specks stays empty. If none are left at all, the screen offers `g`
  and `r`.
- A flake lasts a few minutes, and less the busier it is. It shows as `()`, `oo` and then `°°`.
  Dropping one on another makes it whole again. No new flakes appear by themselves.
- The rim is a wall, so nothing wraps around.
- Starting over keeps the mood, and a paused garden stays paused. Each new dish is different.
- `g` ends a line being drawn, and the mold spreads differently each time.
- Until the next key, the screen says where `v` saved, or why it couldn't, in place of the row of
  keys. A save that fails doesn't change which file the next one replaces.
- `v` leaves alone a file that it may not read, as it does one that has changed. One that's
  unchanged but may not be written is a save that fails.
- A file that was opened is saved by its full path, with links followed as they were when it was
  opened, and the screen shows that.
- An opened layout grows to fill the window before the mold is put down. The cursor begins in the
  middle of that dish, and `r` goes on to the scattered oats.
- In a file, empty lines at the end are rows too. A space, a byte-order mark and a CR with no LF
  after it are "other characters". A file that has one is refused for that, however large it is.
- In a larger window the dish grows to the right and down. The rim that moves is the right, the
  bottom, or both as one rim that turns the corner. A *run* is a whole stretch of salt along it.
  - A run is the *end of a wall* if the next square along that rim is open at both of its ends, and
    it touches other salt, at a side or a corner. In a dish that's one square high or wide, it
    needn't touch other salt.
  - The end of a wall goes straight out to the new rim as one line, one square thick. The line
    starts from the run's first square, going right along the bottom and then up. From the corner
    it goes down.
  - All other new ground is open, even where that leaves it sealed off from the mold.
- A smaller window shows the part around the cursor, until `r` fits a new dish to it.
- The help opens at its top each time. The keys that scroll it do nothing else, and only scroll it
  while it doesn't all fit. `J`, `K`, `2`, `8` and an arrow with Shift never do. A key that doesn't
  scroll the help closes it and does its usual job, apart from those in README.md's limits.
- Shift changes no key but a move. With Alt, only `q` and `?` do their jobs.
- It exits with 0 after `q`, 130 after Ctrl-C, and 1 if there's no terminal or the file is refused.
