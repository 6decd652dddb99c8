# Reviews

## 2027-01-07, at ee91a22
### What I tried
All of it was with the built program at 80 by 24, unless it says otherwise.
- 600 random layouts, in three sizes of window, opened and saved. The count of specks, the saved
  squares and the sealed parts all matched a separate model. The patches show no bug.
- 15 layouts in each mood for 12 minutes of the dish's time, through a caller that isn't committed:
  a start in a corner, by a flake or on a heap, corridors, rooms, loose salt and small dishes. The
  mold filled each one, and none washed out or shrank, other than on a heap or a dish full of oats.
- Files behind links, pipes, odd names, and files and folders that were moved or replaced in use.
- The largest and thinnest layouts, windows from 1 by 1 to 400 by 110, held keys, the help, Ctrl-Z.

### Bugs, worst first
1. **`v` can destroy a file that this garden never opened or saved.**
   - Input: run two gardens in an empty folder. Press `v` in the first, which writes garden-1.txt.
     Give that a better name, with `mv garden-1.txt mine.txt`. Press `r`, `r` and `v` in the second,
     which saves its maze as garden-1.txt. Press `o` and `v` in the first.
   - Right: the second garden's maze survives, since "saving never harms any other file" (rule 12).
   - Seen: "Saved to ./garden-1.txt". The maze is overwritten, with no warning.
   - It also happens with one garden. Open maze.txt, run `rm maze.txt; ln -s diary maze.txt`, where
     diary is any other file, and press `v`. The screen says that it saved to maze.txt, and diary
     now holds the layout.
2. **A link with a name like garden-1.txt can't be opened.**
   - Input: `ln -s maze.txt garden-1.txt; tmp/main garden-1.txt`, with README.md's maze.
   - Right: it opens. The file can be read, and NOTES.md says that links are followed. A link called
     best.txt opens, and so does one from garden-best.txt to garden-3.txt.
   - Seen: "slime: can't open garden-1.txt: access is denied", and exit code 1. It's the same by its
     full path.
3. **Keys wait three seconds if a long, thin dish's window is enlarged a little at a time.**
   - Input: open a file of 30,000 dots on one line. Make the window 5 rows high, and drag it back to
     24 a row at a time. Press `g`, resume, and press space.
   - Right: keys answer at once (rule 6), as they do in this same window before the drag, in 0.03 s.
     README.md says that such a dish may keep its size so that keys won't lag.
   - Seen: each key took 0.5 to 0.8 s after the drag, and 3 to 3.5 s after `g`.

### For the owner to decide
- **Should `v` warn when the file has changed since it was opened?** Open maze.txt, change it in an
  editor or from a second garden, and press `v` in the first. Those changes are lost with no word.
- **Should a save that can't succeed offer another name?** After `tmp/main <(cat maze.txt)`, `v`
  says that it can't save to a pipe, and only `r`, which throws the drawing away, frees the name.
  And if a garden that was started with no file has its folder removed and made again, `v` still
  fails, even after `r`.
- **Should a patch reach over a wall?** README.md says that it can, but it lets the mold skip part
  of a maze. The line `..*#`, 15 lines of `...#` and one of `....` open with 36 specks, of which 9
  are beyond the wall. It's the same over an unbroken line, if the far side has a start anywhere.
  This goes with the open question in NOTES.md.
- **Is the settled limit for thin dishes low enough?** With no resizing, keys took 0.3 to 0.5 s in a
  layout of 4,800 by 1, against about 0.1 s in one of 200 by 150.

## 2027-01-07, a second look, at 8d68ffc
The code hasn't changed since the review above, so its bugs and questions are still open.

### What I tried
It was with the built program at 80 by 24, but for the long runs and the counts of specks and trail.
Those used a caller that isn't committed.
- Routes, in each mood: cuts with the gap near or far, thick and diagonal walls, a cup, flakes on
  the rim, and flakes from 5 to 60 squares apart.
- Liveliness: close pairs and triangles of flakes, funnels, combs, scattered grains, a heap that's
  sealed in, and an hour of the dish's time. None washed out or shrank to a dot. In eight minutes of
  real time, memory didn't grow.
- 240 random sessions of drawing, resizing and saving, in small windows and four kinds of terminal.
  The screen and the saved file always matched a separate model, walls that run on included.
- Files and folders with no permission, modes and owners, hard links, a limit on a file's size,
  names that aren't UTF-8, links that change in use, and 20,000 names in use. Nothing was lost.
- Other terminals' key codes, Ctrl and Alt, a paste, signals, a terminal that stalls or closes, and
  a resize while suspended. Keys took under 0.3 s in windows of up to 640 by 180.

### Bugs, worst first
1. **A cut artery often isn't rebuilt through a gap of four squares, if the gap is far from it.**
   - Input: open a file of 18 lines of `.`, and then `..........o..................o`. Press `m` for
     restless, and resume. After 20 s, type `JJdKKKkkd`. That draws a wall from (20, 21) to (20, 4),
     and leaves the top four rows open.
   - Right: an artery forms through the gap, and veins that lead nowhere fade (rule 4). The rule
     excuses only a gap of one square, and README.md says that four is wide enough.
   - Seen: a thin vein through the gap comes and goes, while the thickest ones can be loops from a
     flake back to itself. That lasts until a flake is eaten, about a minute later. In four runs,
     even a faint vein joined the flakes on the screen only a sixth of the time.
   - By the tests' own measure, which is a trail of over 900 averaged over 10 s, the flakes were
     always linked before the cut. After it, they were linked at some point in 0 of 10 restless
     runs, 1 of 10 curious ones and 5 of 10 calm ones. With the flakes on row 11, it was 12 of 12.
2. **A few keys don't close the help.** This one is small.
   - Input: press `?`, and then Ctrl with an arrow, Ctrl-A, or the number pad's 5 with Num Lock off
     (`ESC [ E`). It's the same at 80 by 12.
   - Right: the help closes. NOTES.md says that every key does that, unless it scrolls the help.
   - Seen: it stays open. That 5 doesn't clear "Saved to …" either.

### For the owner to decide
- **Should scattered salt keep the mold away?** It draws the mold in, though SPEC.md says that salt
  always repels. In a bare dish, put a grain on every third square of every third row of the right
  half. In the second minute, 19% to 34% of that half was lit, against 11% to 14% of the clean half,
  and it was the brighter half in all of nine runs. With 20 grains at random, that half held 55% to
  69% of the specks, in 15 runs. Rule 2 asks only that each speck turns from salt that it feels, so
  I haven't called this a bug.
