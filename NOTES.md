# Notes

## Open questions about the spec
- What makes a line of salt unbroken? Here its grains may touch at a side or only at a corner, and
  the rim of the dish can close it off.

## Rules that must always hold
1. Nothing crosses an unbroken line of salt, even a diagonal one: no speck, no trail and no smell.
2. Salt always repels. However tempting the trail, a speck turns away from salt that it feels.
3. A speck acts only on what's near it, so when I move the food, the routes move too.
4. Busy routes between flakes thicken and idle ones fade, and a route that I cut finds a way around.
5. Left alone, the dish stays lively. It never washes out to solid color or shrinks to a dot.
6. A key answers at once, even while paused, and a paused dish changes only where I touch it.
