# Lander Footpad Site Checker

Rests a four-legged lander on every cell of a height grid, at every listed heading, and checks each
plane that stands on three feet without burying the fourth. It prints a safety map with reasons, and
the site farthest from any unsafe cell. All comparisons are exact, in whole numbers.

## Running it

    stet build -o tmp/footpad
    tmp/footpad examples/crater.txt examples/lander.json

    ????????????????????????????????????????????
    ????????????????????????????????????????????
    ????????????????????????????????????????????
    ???......TTT.....................CCCCC...???
    ???....TBTTTBT..................TCCCCCT..???
    ???...BTTTBTTTB..................CCCCC...???
    ???..TTTTTTTTTTT.................TCCCT...???
    ???..BTTTTTTTTTTT..................T.....???
    ???.TTTTTT.TTTTTT........................???
    ???.TTBTT..TTTBTT........................???
    ???.TTTTTT.TTTTTT........................???
    ???..BTTTTTTTTTTT........................???
    ???..TTTTTTTTTTT.........................???
    ???...BTTTBTTTBT......................??.???
    ???....TBBTTBBT.....................????????
    ???......TTT........................????????
    ???................................?????????
    ????????????????????????????????????????????
    ????????????????????????????????????????????
    ????????????????????????????????????????????

    . 370 safe
    T 110 too much tilt
    C  18 too little clearance
    B  16 too much tilt and too little clearance
    ? 366 unknown ground under a foot or the belly

    best site: 23,9
    nearest unsafe cell: 16,9 (squared distance 49)

A site is written X,Y: its column and row, counted from 0 at the top left. `?` outranks the other
reasons. Distance is in cells, in a straight line between their centers, and everything off the map
counts as unsafe. A tie between sites goes to the highest row, and then to the left. Of unsafe cells
that are equally near the best site, the leftmost is printed, and then the highest.

To see why one site got its verdict:

    tmp/footpad examples/crater.txt examples/lander.json --site 33,6

    site 33,6: too much tilt
    heading "0"
      with the foot at 33,3 lifted: height = (81 dx + 13 dy + 3003) / 6
        tilt 0.0274, at most 176/1000: passes
        clearance 442.8333 over 34,5, at least 150: passes
      with the foot at 33,9 lifted: height = (27 dx + 5 dy + 1001) / 2
        tilt 0.0275, at most 176/1000: passes
        clearance 442.5000 over 34,5, at least 150: passes
    heading "45"
      with the foot at 35,8 lifted: height = (250 dx + 7 dy + 1416) / 2
        tilt 0.2501, at most 176/1000: FAILS
        clearance 430.0000 over 31,6, at least 150: passes
      with the foot at 31,4 lifted: height = (32 dx - 211 dy + 1416) / 2
        tilt 0.2135, at most 176/1000: FAILS
        clearance 440.0000 over 33,8, at least 150: passes

Each plane is exact, with dx and dy in cells from the site. The tilt that's shown is rounded up and
the clearance down, but neither figure decides anything.

The exit code is 0 if a site is safe (with `--site`, if that one is), 1 if not, 2 for bad input and 3
if output was lost, even the help.

## The input
**The terrain** has a line for each row, with heights separated by spaces, and `?` for unknown. Blank
lines are skipped, and so are comments, whose first word is `#` alone. A line that begins like `#N/A`
is refused. Name `-` to read the terrain from standard input.

A terrain needs no stated size, end mark or last newline, so damage that leaves it well formed goes
unnoticed, and can make an unsafe site look safe:
- A file that's cut off after a row is a shorter map. One that's cut off inside a row's last number
  also has a wrong height, as when 345 becomes 3, or a gap's -9999 becomes -99.
- A row is lost, and its neighbors joined, if it's deleted or left blank, begins with `#` alone, or
  follows a comment that lost its newline.
- Tabs are only spacing, so a spreadsheet's empty cell isn't unknown ground. A row of them is lost.
  If each row has the same number of them, the heights after them shift to the left.
- A changed digit or sign is just another height.

If your grid marks its gaps with a number, name it, as in `--no-data -9999`. Every cell with that value
is then unknown, just as if it were `?`, however it's spelled, so `-09999` matches too. The number is
whole, with up to 18 digits and perhaps a sign, and may be outside the range of heights. Repeat the
option for several numbers. Without it no number is special, and a gap full of -9999 is level ground.

**The lander** is JSON, as in [examples/lander.json](examples/lander.json). Lengths are in the same
unit as the heights. An offset is `[x, y]` in cells from the lander's center, with y down the map.

| Field | Meaning |
|-|-|
| `cell_size` | The width of a terrain cell |
| `max_tilt` | The steepest slope allowed, as `rise` over `run`. For 10°, 176 over 1000 is just under |
| `belly_height` | How far the flat belly is above the feet's plane, straight up |
| `min_clearance` | The least room allowed between the belly and any cell under it |
| `belly` | The outline's corners, as offsets in order. Any cell that it covers or touches is under it |
| `shared_belly` | `true` says that `belly` covers the belly at every heading that has no outline of its own. It's `false` if left out |
| `headings` | Each has a `name`, the offsets of its four `feet`, and perhaps its own `belly` |

The outline is never turned for you, so a belly that isn't round needs one for each heading. Only one
heading may rely on the top outline, unless `shared_belly` is `true`. That is taken on trust: nothing
checks that the outline covers the turned belly, and if it doesn't, an unsafe site can be called safe.

To keep the arithmetic within 128 bits, heights and the two belly lengths go up to a billion (heights
may be as far below 0), `cell_size`, `rise` and `run` up to a million, and offsets up to 1,000 each
way. The grid can be any size. A million sites, with 12 headings and 700 cells under the belly, have
taken from 4 to 20 seconds on four cores, depending on the machine and the ground.

## What's proved, and what's tested
Proved, for every input:
- **The terrain** is accepted exactly when it's well formed, with a no-data number allowed wherever `?`
  is. The grid then has every row, is unknown just where the file has `?` or a no-data number, and has
  every other height as written. Passing the numbers from `--no-data` to the reader is only tested.
- **The lander** is accepted exactly when its JSON can be read, it has a heading, each heading has an
  outline and four different feet that aren't all in a line, no outline crosses or touches itself or
  lacks area, and no two headings rely on the top outline without `shared_belly`. It then has the file's
  limits, headings and feet. This starts from what Stet's JSON library returns.
- **The belly's cells** are exactly those in which some point of the square is on or inside the
  heading's outline. Inside means that a ray from the point crosses the outline an odd number of times.
- **A site's verdict** is `?` exactly when, at some heading, the ground under a foot or one of the
  belly's cells is unknown or off the map. Otherwise it names tilt exactly when some resting plane at
  some heading is steeper than the limit, and clearance exactly when one leaves too little room over
  the center of one of the belly's cells. If neither, it's safe. This speaks of every plane that can
  rest on the feet, not just the ones that the code finds.
- **No site passes for want of something to check.** A lander has a heading, each heading has a cell
  under its belly, and its feet always have a resting plane on known ground.
- **The best site** is safe, its nearest unsafe cell and distance are true, and no site is farther
  from its own nearest unsafe cell. Both kinds of tie are broken as described above. There is no best
  site only when none is safe.
- **`--site`'s working** at a heading reports unknown ground exactly when there is some. Otherwise each
  of its planes is a way to rest, and one fails on tilt, or on clearance, exactly when the lander can
  fail that way at that heading. So it gives the verdict's reasons, though `?` at one heading outranks
  a failure at another. This stops before the working is turned into text.
- **Nothing overflows or panics,** anywhere in the program. It can still run out of memory, and its
  running time isn't proved.

Only tested:
- The command line, passing the files and results from one step to the next, and the exit codes.
- Printing the map, the legend, the best site and the working. That includes the working's formulas
  and rounded figures, and which foot or cell each line names.
- Reading JSON, including that a missing `shared_belly` is `false`, the ranges of the lander's numbers,
  and the place and wording of each refusal.

The tests compare the whole printed report and the whole of `--site`'s working with slow, independent
models on random cases, the latter also with numbers at the ends of their ranges. Another model checks
which outlines are refused and which cells are under them, out to the greatest reach. Sample files are
damaged by one byte in every possible way, and each copy has to be refused or read as it stands.

The claims' definitions are in src/terrain_format.stet, src/lander.stet, src/coverage.stet,
src/resting.stet, src/hazards.stet, src/safety.stet and src/best_site.stet. [NOTES.md](NOTES.md) has
the rules that the spec leaves out.
