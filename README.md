# Lander Footpad Site Checker

This command finds the places on a piece of ground where a four-legged lander can rest safely. You give
it a grid of heights and a description of the lander. It prints a map that says which sites are safe and
why the others aren't, and it names the site that's farthest from any unsafe cell.

It's for a lunar lander team that needs an exact reference for testing its onboard hazard map, and it can
[score such a map](#scoring-an-onboard-map) against its own. It compares only whole numbers, so nothing is
rounded in the lander's favor. Its verdicts are proved right for the numbers that it's given, while its
command line and its printing are [only tested](#whats-proved-and-whats-only-tested).

## Mapping a terrain
From the top of this project, build the command, and give it a terrain and a lander. This terrain has a
crater on the left, a boulder at the upper right, and some unsurveyed ground at the lower right.

    stet build -o tmp/footpad
    tmp/footpad examples/crater.txt examples/lander.json

    ????????????????????????????????????????????
    ????????????????????????????????????????????
    ????????????????????????????????????????????
    ???......TTT.....................CCCCC...???
    ???....TBTTTBT..................TCCCCCT..???
    ???...BTTTBTTTB..................CCCCC...???
    ???..TTTTTTTTTTT.................TCCCT...???
    ???..BTTTTTTTTTTT..................T.....???
    ???.TTTTTT.TTTTTT........................???
    ???.TTBTT..TTTBTT........................???
    ???.TTTTTT.TTTTTT........................???
    ???..BTTTTTTTTTTT........................???
    ???..TTTTTTTTTTT.........................???
    ???...BTTTBTTTBT......................??.???
    ???....TBBTTBBT.....................????????
    ???......TTT........................????????
    ???................................?????????
    ????????????????????????????????????????????
    ????????????????????????????????????????????
    ????????????????????????????????????????????

    . 370 safe
    T 110 too much tilt
    C  18 too little clearance
    B  16 too much tilt and too little clearance
    ? 366 unknown ground under a foot or the belly

    best site: 23,9
    nearest unsafe cell: 16,9 (squared distance 49)

This is the *usual report*. Each character of its map is a *site*, which is the cell under the lander's
center, and the legend counts the sites of each kind. A site is written X,Y, for its column and its row,
counted from 0 at the top left.

On uneven ground, a lander with four legs can rock like a table. So at each site, and at each *heading*
that the lander may face, the program finds every plane that stands on three feet without burying the
fourth. The site is safe only if none of those planes is too steep or leaves too little room under the
belly. It's `?` if a foot or the belly is over unknown ground, whatever else is wrong there. Ground beyond
the map's edge is unknown, which is why this map has a border of `?`.

Distance is in cells, in a straight line between their centers, and everything off the map counts as
unsafe. A tie for the best site goes to the highest row, and then to the left. Of unsafe cells that are
equally near the best site, the leftmost is printed, and then the highest.

## The two files
### The terrain
The terrain is a text file, such as [examples/crater.txt](examples/crater.txt), with a line for each row
of the grid. Name `-` in its place to read it from standard input. Here is a small one:

    # A rock, and one cell that wasn't surveyed.
    0  0  0 -2
    0 45  0 -3
    0  0  ? -3

Heights are whole numbers in the lander's unit, separated by spaces or tabs, and `?` is unknown ground.
Every row has to be as long as the first. Lines that are empty or hold only spaces are skipped, and so are
comments, whose first word is `#` alone. A line that begins like `#N/A` is refused.

A spreadsheet's empty cell is refused with its place, so write `?` there. Outside a comment, a tab marks
an empty cell if only spaces, or nothing, lie between it and the line's start or the tab before it. One
tab after a row's last value is allowed.

If your survey [marks its gaps with a number](#gaps-that-are-marked-with-a-number), or is
[in another unit](#heights-in-another-unit), an option lets you read it as it is.

### The lander
The lander is a JSON file in UTF-8. This is [examples/lander.json](examples/lander.json):

    {
      "cell_size": 500,
      "max_tilt": {"rise": 176, "run": 1000},
      "belly_height": 450,
      "min_clearance": 150,
      "belly": [[-1, -1], [1, -1], [1, 1], [-1, 1]],
      "headings": [
        {"name": "0", "feet": [[0, -3], [3, 0], [0, 3], [-3, 0]]},
        {
          "name": "45",
          "feet": [[2, -2], [2, 2], [-2, 2], [-2, -2]],
          "belly": [[0, -2], [2, 0], [0, 2], [-2, 0]]
        }
      ]
    }

Its lengths are all in one unit, such as millimeters. The feet and the outline's corners are given as
offsets. An offset is `[x, y]` in cells from the lander's center, with y down the map. A field that's
unknown or repeated is refused.

| Field | Meaning |
|-|-|
| `cell_size` | This is the width of a terrain cell. |
| `max_tilt` | This is the steepest slope allowed, as `rise` over `run`. For 10°, 176 over 1000 is just under. |
| `belly_height` | This is how far the flat belly is above the feet's plane, straight up. |
| `min_clearance` | This is the least room allowed between the belly and any cell under it. |
| `belly` | These are the outline's corners, in order. A cell is under the belly if the outline covers or touches its square, even at one corner. It may be left out if every heading has its own. |
| `shared_belly` | `true` says that `belly` covers the belly at every heading that has no outline of its own. It's `false` if left out. |
| `headings` | There is at least one. Each has a `name`, the offsets of its four `feet`, and perhaps its own `belly`. |

The outline is never turned for you, so a belly that isn't round needs one for each heading. Only one
heading may rely on the top outline, unless `shared_belly` is `true`. That is taken on trust: nothing
checks that the outline covers the turned belly, and if it doesn't, an unsafe site can be called safe.

## Options
Only `--no-data` may be repeated. A second use of another option is refused, even if the values agree.

### Explaining one site
`--site X,Y` shows why one site got its verdict, in place of the map:

    tmp/footpad examples/crater.txt examples/lander.json --site 33,6

    site 33,6: too much tilt
    heading "0"
      with the foot at 33,3 lifted: height = (81 dx + 13 dy + 3003) / 6
        tilt 0.0274, at most 176/1000: passes
        clearance 442.8333 over 34,5, at least 150: passes
      with the foot at 33,9 lifted: height = (27 dx + 5 dy + 1001) / 2
        tilt 0.0275, at most 176/1000: passes
        clearance 442.5000 over 34,5, at least 150: passes
    heading "45"
      with the foot at 35,8 lifted: height = (250 dx + 7 dy + 1416) / 2
        tilt 0.2501, at most 176/1000: FAILS
        clearance 430.0000 over 31,6, at least 150: passes
      with the foot at 31,4 lifted: height = (32 dx - 211 dy + 1416) / 2
        tilt 0.2135, at most 176/1000: FAILS
        clearance 440.0000 over 33,8, at least 150: passes

Each plane is exact, with dx and dy in cells from the site. The tilt that's shown is rounded up and
the clearance down, but neither figure decides anything.

### Gaps that are marked with a number
If your grid marks its gaps with a number, name it, as in `--no-data -9999`. Every cell with that value
is then unknown, just as if it were `?`, however it's spelled, so `-09999` matches too. The number has up
to 18 digits and perhaps a sign, and may be outside the range of heights. It's whole, unless you give
`--height-unit`. Repeat the option for several numbers. Without it no number is special, and a gap full
of -9999 is level ground.

### Heights in another unit
Heights are whole numbers in the lander's unit, unless you give `--height-unit N`. That says that one
unit in the terrain is N of the lander's, for a whole N from 1 to 1,000,000. So a survey in meters and a
lander in millimeters need `--height-unit 1000`, and one in half-meter steps needs 500. It works for the
map, `--site` and `--onboard`.
- A height may then have a point, with at least one digit before it and one to nine after it. `.5`,
  `5.`, `4,5` and `4.5e-2` are refused.
- Each height is multiplied by N, and has to give a whole number that's at most a billion either way.
  With 1,000, `2` is 2000, and both `-0.045` and `-0.045000` are -45. Nothing is rounded, so `0.0455` is
  refused. For such a survey, write the lander's file in tenths of a millimeter, and give 10000.
- `--no-data` is compared with the value in the file, before multiplying. `--no-data -9999` matches
  `-9999.000`, but never `-9.999`.
- A `--no-data` number may have a point too, with up to 18 digits before it and one to nine after it. It
  matches exactly that value, so `-9999.9` matches `-9999.900`, but not `-9999` or `-9999.99`. A match is
  unknown ground, even if it wouldn't multiply to a whole number.
- The lander's file isn't multiplied, and `--site` shows its working in the lander's unit.

### Scoring an onboard map
`--onboard FILE` compares the onboard software's hazard map with this program's, which is the *reference*.
It prints the comparison in place of the usual report.

The file has a line for each row and a character for each cell. `.` accepts every site in the cell, and
`X`, `T`, `C`, `B` and `?` all reject them, whatever the reason. The map ends at the first empty line.
Only empty lines, and the usual report's legend and best-site lines, may follow, and their numbers,
padding and order aren't checked. So a saved usual report will serve, but a second map or a saved
comparison is refused, with the line's number.

`--scale K` says that each cell covers K by K sites from the top left. K is from 1 to 1,000, and is 1 if
left out. The file's width and height must be the terrain's divided by K, rounded up, and any overhang
counts for nothing. `--chosen X,Y` is the site that the onboard software picked, in terrain cells. Both
need `--onboard`, which can't be used with `--site`.

[examples/onboard.txt](examples/onboard.txt) maps examples/crater.txt in cells of 2 by 2 sites. It sees
the crater, but not the boulder:

    XXXXXXXXXXXXXXXXXXXXXX
    XXXXXXXXXXXXXXXXXXXXXX
    XXXXXXXX.....XX.....XX
    XXXXXXXXX...........XX
    XXXXXXXXX...........XX
    XXXXXXXXX...........XX
    XXXXXXXX...........XXX
    XXXXXXXX..........XXXX
    XXXXXXXXXXXXXXXXXXXXXX
    XXXXXXXXXXXXXXXXXXXXXX

This command scores it:

    tmp/footpad examples/crater.txt examples/lander.json \
      --onboard examples/onboard.txt --scale 2 --chosen 24,10

    xxxxxxxxxxxxxxxxxxxxxxxxxxxxxxxxxxxxxxxxxxxx
    xxxxxxxxxxxxxxxxxxxxxxxxxxxxxxxxxxxxxxxxxxxx
    xxxxxxxxxxxxxxxxxxxxxxxxxxxxxxxxxxxxxxxxxxxx
    xxx------xxx---------------------xxxxx---xxx
    xxx-FF-xxxxxxx--..........FFFF..TCCCCCT.-xxx
    xxx-FFxxxxxxxxx-..........FFFF...CCCCC..-xxx
    xxx--xxxxxxxxxxx--...............TCCCT..-xxx
    xxx--xxxxxxxxxxxx-.................T....-xxx
    xxx-xxxxxx-xxxxxx-......................-xxx
    xxx-xxxxx--xxxxxx-......................-xxx
    xxx-xxxxxx-xxxxxx-......................-xxx
    xxx--xxxxxxxxxxxx-......................-xxx
    xxx--xxxxxxxxxxx......................---xxx
    xxx---xxxxxxxxxx......................xx-xxx
    xxx-FF-xxxxxxxx-....................xxxxxxxx
    xxx-FF---xxx----....................xxxxxxxx
    xxx--------------------------------xxxxxxxxx
    xxxxxxxxxxxxxxxxxxxxxxxxxxxxxxxxxxxxxxxxxxxx
    xxxxxxxxxxxxxxxxxxxxxxxxxxxxxxxxxxxxxxxxxxxx
    xxxxxxxxxxxxxxxxxxxxxxxxxxxxxxxxxxxxxxxxxxxx

    . 238 safe, and accepted
    x 492 unsafe, and rejected
    - 116 safe, but rejected with an unsafe site
    F  16 false alarm
    T   5 missed: too much tilt
    C  13 missed: too little clearance
    B   0 missed: too much tilt and too little clearance
    ?   0 missed: unknown ground under a foot or the belly

    best site: 23,9
    nearest unsafe cell: 16,9 (squared distance 49)
    worst miss: 35,7 (too much tilt, squared distance 16)
    chosen site: 24,10 (safe, squared distance 49)

It rejects 132 safe sites, but 116 of them share a cell with an unsafe site, and had to go. Only the 16
in wholly safe cells are false alarms. It also accepts the 18 unsafe sites around the boulder.

The worst miss is the missed site that's farthest from any rejected one, and everything off the terrain
counts as rejected. Distance and ties are as for the best site. Here it's 35,7, four cells below the
rejected 35,3. The chosen site gets the reference's verdict, whatever the onboard map says there, and if
it's safe, its squared distance to the reference's nearest unsafe cell.

## Exit codes
| Code | Meaning |
|-|-|
| 0 | Some site is safe, or with `--site`, that one is. With `--onboard`, the comparison passes, even if no site is safe. |
| 1 | No site is safe, or with `--site`, that one isn't. With `--onboard`, a site is missed, as in the example, or the chosen site is unsafe. |
| 2 | A file or the command line was refused. |
| 3 | Output was lost, even if it was only the help. |
| 102 | The program ran out of memory. |

## Limits
### What the check leaves out
- The belly is taken to be straight above the feet. A real one swings downhill as the lander tilts, by
  about `belly_height` times the slope, so the outline should allow for that.
- Only the feet and the belly meet the ground. A foot is one cell, and the legs aren't checked.
- A cell's height is a point at its center, and not a flat-topped block. Clearance is measured straight up
  from there.
- The lander's weight plays no part, so every plane has to pass, however unlikely it is to rest that way.

### Mistakes in a terrain that go unnoticed
A terrain needs no stated size, end mark or last newline, so damage that leaves it well formed goes
unnoticed, and can make an unsafe site look safe:
- A file that's cut off after a row is a shorter map. One that's cut off inside a row's last number
  also has a wrong height, as when 345 becomes 3, or a gap's -9999 becomes -99.
- A row is lost, and its neighbors joined, if it's deleted or left as a line of spaces or nothing, has
  `#` alone as its first word, or follows a comment that lost its newline.
- Only tabs show an empty cell. If a sheet is saved with spaces between its cells, an empty column is lost.
- A changed digit or sign is just another height. With `--height-unit`, so is a lost or moved point.
- A list of x, y and height is read as ground that's three cells wide. A first row of column numbers is
  read as ground too.
- A terrain that's overwritten in place while it's read can give a map of neither version. Replacing it
  by a rename did no harm when that was tried.

### Size and speed
To keep the arithmetic within 128 bits, heights and the two belly lengths go up to a billion, and heights
may be as far below 0. `cell_size`, `rise` and `run` go up to a million, and offsets up to 1,000 each way.
The grid can be any size that fits in memory.

A million sites, with 12 headings and 700 cells under the belly, have taken from 4 to 20 seconds on four
cores, depending on the machine and the ground. A wide belly is slow. With one that's 100 cells across,
a million sites with 12 headings have taken from 82 to 141 seconds. Comparing a million sites with an onboard
map has taken about a tenth of a second longer than mapping them, or less.

## What's proved, and what's only tested
The program is written in Stet, whose compiler proves that the code's claims hold for every input. The
proofs take the files at their word. They can't tell that a survey was damaged or is in another unit, or
that an outline isn't the real belly's (see [Limits](#limits)).

### Proved
- **The terrain** is accepted exactly when it follows the rules above and in NOTES.md, so never with an
  empty cell between tabs or before a line's first tab, and all of its rows are read, in order. A cell is
  unknown exactly when the file has `?` there, or exactly the value of a no-data number. Any other cell
  has the height that's written, times N with `--height-unit`, and is never rounded.
- **The same ground gives the same heights,** whichever unit an accepted terrain is written in.
- **The lander,** once its JSON is read, keeps the file's limits, headings and feet. It's accepted exactly
  when all of these hold:
  - It has a heading, and each has an outline and four different feet that aren't all in a line.
  - Every outline has some area, and doesn't cross or touch itself.
  - At most one heading relies on the top outline, unless `shared_belly` is `true`.
- **The belly's cells** are exactly those whose squares the heading's outline covers or touches.
- **A site's verdict** covers every heading, and every plane that rests on three feet without burying the
  fourth. It's `?` exactly when a foot or one of the belly's cells is on unknown ground or off the map.
  Otherwise it names tilt exactly when some plane is too steep, and clearance exactly when some plane
  leaves too little room over the center of one of the belly's cells. If neither, it's safe.
- **No site passes because there was nothing to check.** There's always a heading, a cell under the belly
  and, on known ground, a plane to rest on.
- **The best site** is safe, its nearest unsafe cell and distance are true, and no site is farther
  from its own nearest unsafe cell. Ties are broken as described above. There is no best site only when
  none is safe.
- **`--site`'s working** finds unknown ground at a heading exactly when there is some. Otherwise each of
  its planes is a real way to rest, and it finds too much tilt, or too little clearance, exactly when the
  lander can fail that way at that heading.
- **An onboard file** is accepted exactly when its map has the right size and only `.`, `X`, `T`, `C`, `B`
  and `?`, and each later line is empty or is recognized as one of the usual report's. A row of another
  map never is, but otherwise recognizing them is only tested. A site is then accepted exactly when its
  cell is a `.`.
- **The comparison** gives every site the one mark that's true of it, so every miss and false alarm is
  real, and none is left out. It passes exactly when no unsafe site is accepted or chosen.
- **The worst miss** is a missed site, its reason and distance are true, and no missed site is farther
  from a rejected one. Ties are broken as for the best site. There is none only when no site is missed.
- **The chosen site** has the reference's verdict, and its true distance from the nearest unsafe cell.
- **Nothing overflows or panics,** anywhere in the program. It can still run out of memory, and its
  running time isn't proved.

### Only tested
- The command line is only tested, and so is passing the options, files and results from one step to the
  next. That includes the numbers from `--no-data`, `--height-unit` and `--scale`, and refusing a repeated
  option.
- The exit codes and all that's printed are only tested, since the proofs stop before an answer becomes
  text. That includes the maps' symbols, the legend's counts, the working's formulas and rounded figures,
  which foot or cell each line names, and the place and wording of each refusal.
- Reading the lander's JSON is only tested. That includes the ranges of its numbers, refusing an unknown or
  repeated field, and that a missing `shared_belly` is `false`.

The tests compare the whole printed report, the whole comparison and the whole of `--site`'s working with
slow, independent models on random cases, the last also with numbers at the ends of their ranges. Another
model checks which outlines are refused and which cells are under them, out to the greatest reach. Sample
files are damaged by one byte in every possible way, and each copy has to be refused or read as it stands.
A small spreadsheet is saved with every choice of empty cells, and random reports are fed back in as
onboard maps.

## For programmers
`stet prove --thorough` checks the proofs, and `stet test --thorough --scripts` runs all the tests. A
module's tests are beside it in src/, those of the whole command are in src/command/, and the scripts in
test/ run the built program. [NOTES.md](NOTES.md) has the rules that must always hold, and the finer ones
that this page leaves out.

Each claim stands with the function or the type that it's about. These files define the claims' terms:

| File | What it defines |
|-|-|
| src/terrain_format.stet | What a terrain file may hold, and what it means |
| src/proofs/decimal.stet | The value of a no-data number |
| src/lander.stet | Which landers are sensible |
| src/coverage.stet | Which outlines are sound, and which cells are under them |
| src/resting.stet | Resting, tilt and clearance, for any plane |
| src/hazards.stet | What makes a site unsafe at one heading |
| src/safety.stet | The right verdict for a site |
| src/distances.stet | The nearest unsafe cell, and the best site |
| src/onboard_format.stet | What an onboard file may hold, and what it means |
| src/comparison.stet | The true mark for a site, and the worst miss |
