# Reviews

## 2027-01-07, at bf6cdef
**No bug found.**

### What I tried
- 3,000 random cases against a model in exact fractions that I wrote for this review. The whole output
  and the exit code agreed for the map, `--site` and `--onboard`. They had lopsided feet, concave
  outlines, ties, heights at the limits, no-data numbers and eight height units.
- Over 100 odd heights, options, lander files and terrains, such as `-0.0`, `0.-5`, a repeated JSON
  field, UTF-16 and the same terrain twice. Each was read or refused as README.md and NOTES.md say.
- Links, named and slow pipes, a report piped back in as the onboard map, a terrain replaced while it was
  read, closed input and output, and a full disk.
- Size, on four cores: a 2.3 GB survey in meters with 156 million cells (24 s, with a small lander), grids
  3 million long and 3 wide (2 s), and an outline with 2,000 corners at the greatest reach (6 s).

### For the owner to decide
I don't count these as bugs, and README.md or NOTES.md gives the rule behind most of them. In 1 to 6 the
program says safe, with exit code 0 and no warning. The lander is the one in test/run.sh unless I say
otherwise, the site is 1,1, and `/` separates rows.

1. **A spreadsheet's empty cells vanish.** With tabs between cells, `0 0 0 / (three empty cells) / 0 0 0
   / 0 0 0` is safe, though the site's row was never surveyed. An empty column vanishes too, and so does
   the second row of `0 0 0 / # 900 0 / 0 0 0 / 0 0 0`. Should an empty cell between tabs be refused?
2. **A cut-off file is read as whole.** `0 0 0 / 0 0 0 / 0 0 345` has too much tilt, but cut after the 3
   it's safe. So is `0.345` cut to `0`, with `--height-unit 1000`. Should the last newline be required?
3. **A gap's number is ground unless it's named.** `0 0 0 / 0 -9999 0 / 0 0 0` is safe without
   `--no-data`. A marker with a fraction can't be named at all: with `--height-unit 1000`, `--no-data
   -9999.9` is refused, and under `--no-data -9999` a cell of `-9999.9` is a pit that's safe to stand over.
   The ticket asks for this. Should `--no-data` take a point too?
4. **Nothing shows that `--height-unit` was forgotten,** if the heights are whole. In half-meter steps,
   `0 0 0 / 0 1 0 / 0 0 0` has too little clearance with `--height-unit 500`, and is safe without it.
5. **`shared_belly` is taken on trust.** Take feet at ±2,±2, the outline `[[-2,0],[0,-1],[2,0],[0,1]]` and
   a level 5 by 5 grid with a rock of 900 at 2,0. Site 2,2 is safe if a second heading, a quarter turn on,
   shares that outline. Given its own turned one, it has a clearance of -850.
6. **Only the feet and the centers of the belly's cells meet the ground.**
   - With feet three cells out, a rock of 9,000 between a foot and the belly is safe.
   - Feet that are all to one side of the belly are safe on level ground, though the lander would tip.
   - With a tilt limit of 1/5, `0 20 40 / 0 50 40 / 0 20 40` passes with exactly the 20 that's required.
     If the rock filled its cell, its downhill edge would have 10.
7. **A terrain that's overwritten in place while it's read can give a map of neither version.** I wrote a
   level 4,000 by 4,000 grid of 99 over one of 10, just after starting the program. Four runs of eight
   reported thousands of tilted sites, with exit code 0. Replacing it by a rename did no harm. README.md's
   list of unnoticed damage doesn't have this.
8. **A fine survey is slow.** A million level sites, with 12 headings and a round belly 100 cells across,
   took 82 s, against 13 s for README.md's 700 cells. No progress is shown meanwhile.

NOTES.md's open question still stands: `0.0455` with `--height-unit 1000` is refused, with its place.

## 2027-01-07, second review, at abe898f
**No bug found.** I looked where the review above didn't.

### What I tried
- NOTES.md's rules 12 and 14, against builds from before `--onboard` and before `--height-unit`. In 2,000
  random cases, over half of them bad input, the output, messages and exit codes were the same wherever
  the older build had the options. The 24 given cases pass.
- 1,496 maps with the ground and the lander turned a quarter turn, the ground raised or lowered, and the
  feet, corners and headings reordered. Each map just turned with them.
- About 140 odd lander files, options and file names, such as numbers that would wrap or round, a field
  repeated by an escape, five feet, a pair with three numbers, and an option with an empty value.
- Interrupts while reading, working and writing, input and output stalled for five minutes, non-blocking
  pipes, a terminal, one core, and limits on file size and memory. No partial answer exited with 0 or 1.
  Running out of memory exits with 102, which README.md doesn't list.
- Size, on four cores: a comparison of 25 million sites (5 s), 360 headings on 90,000 sites (35 s), 360
  outlines near the greatest reach (17 s), 200,000 headings (under 1 s), and a row after 4.4 GB of comment.

### For the owner to decide
These follow on from the eight above, with the same lander and notation. In 9 to 12 the exit code is 0,
with no warning.

9. **Only the last `--onboard`, `--chosen` or `--site` is checked.** On `0 0 0 / 0 31 0 / 0 0 0`, the
   onboard map `XXX / X.X / XXX` fails. Follow it with a second `--onboard` that rejects everything, and
   the run passes. The first file needn't even exist. On `0 0 0 0 / 0 0 0 900 / 0 0 0 0`, site 2,1 is
   unsafe, but `--site 2,1 --site 1,1` exits with 0, and so does the same pair of `--chosen` with a correct
   map. NOTES.md gives this rule only for `--height-unit`, and `--no-data` does add up. Should a repeat be
   refused?
10. **Anything that begins like an onboard map is scored as one.** With the terrain and the two maps in 9,
    a file with the harmless map, an empty line and then the failing map passes. So does a saved
    *comparison*: `... / ... / ...` fails with nine misses, but the output of that run passes as
    `--onboard`, since its marks for misses are read as rejections. That needs an onboard map that rejected
    nothing, or else the marks are refused. Should only a report's legend be allowed after the empty line?
11. **A list of x, y and height is read as a grid three cells wide.** The points of a 3 by 3 survey with a
    rock of 900 in the middle, `0 0 0 / 1 0 0 / 2 0 0 / 0 1 0 / 1 1 900 / 2 1 0 / 0 2 0 / 1 2 0 / 2 2 0`,
    give `best site: 1,1`, which is the rock's own place. The narrow map gives it away, and a wider lander
    finds no site. A first row of column numbers, `0 1 2`, is read as ground too.
12. **The belly doesn't swing downhill as the lander tilts.** Take cells of 20, feet at ±20,±20, an outline
    at ±10,±10, a belly height of 450, a least clearance of 150 and a tilt limit of 176/1000. On a 41 by 41
    grid with a height of 3x, but for a rock of 600 at 8,20, site 20,20 is safe with a clearance of 450. A
    rigid lander's belly would lean about three cells downhill there, and hit the rock, which is two cells
    outside the outline. NOTES.md does say "straight above". Should README.md say to widen the outline by
    `belly_height` times the tilt limit?
13. **A lander file that isn't UTF-8 is refused with no place.** A heading named `45°` and saved as
    Windows-1252 gives just the file's name and `must be JSON in UTF-8`, with exit code 2. So does one stray
    byte among 360 headings. NOTES.md's rule 7 promises the place. I took the whole file's encoding to be
    the mistake, but on a strict reading this is a small bug.
