# Notes

## Open questions about the spec
None.

## Rules that must always hold
1. A site is never called safe if the lander could rest there, at any listed heading, tilted past the
   limit or with too little room under its belly.
2. A site is never called safe with unknown ground under a foot or the belly. Ground beyond the map's
   edge is unknown, and a cell that was left empty is never given a height. With `--no-data`, the answer
   is exactly the one for a terrain with `?` in those cells.
3. No way of resting is missed, none that buries a foot is counted, and there is always at least one.
4. Nothing is rounded. Exactly at a limit passes, and any amount past it fails.
5. Every reason on the map is true, so a site that passes every check is called safe.
6. The best site is safe, and no site is farther from its nearest unsafe cell.
7. A malformed or senseless input is refused with the place of the mistake, and never becomes a map. No
   option or map that's given is silently ignored.
8. No outline stands for two headings unless the lander's file says that it may.
9. The same ground gets the same answer, whichever unit it's written in.
10. An onboard map never passes if it accepts an unsafe site. Every miss and false alarm that's reported
    is real, and no missed site is farther from a rejected one than the worst miss is.
11. Every saved usual report serves as an onboard map.

## Other rules
### The terrain
- A terrain's lines end in LF or CR LF. Any other line break inside a line (CR, form feed, vertical
  tab, U+0085, U+2028 or U+2029) is refused, even in a comment, since it could join two rows or hide one.
- Of an empty cell and a bad value in one line, the first is reported. Either comes before the row's length.
- `--height-unit 1` allows a point, like any other N. Zeros count toward the nine digits after it, even
  in a no-data number.
- Leading zeros don't count toward `--no-data`'s 18 digits. A number that no cell has changes nothing.
- `-0.0` and 0 are the same no-data number. Without `--height-unit`, even `--no-data -9999.0` is refused.

### The lander
- A `min_clearance` above `belly_height` is accepted, and so are feet all to one side of the belly.
- Three feet in a line are allowed, and so is a foot inside the triangle of the others.
- An outline may be concave, run either way, and end by repeating its first corner.
- The cell under the lander's center matters only if a foot or the belly is over it.
- A lander file that isn't UTF-8 is refused with the line of its first bad byte, before any other mistake.
  Its lines end at LF, and are counted from 1.
- A file that needs `shared_belly` and lacks it is refused at the second heading that relies on the top
  outline, once it has no other mistake. `true` is allowed where it isn't needed, and never changes a map.

### One site's working
- `--site` lists every foot on unknown ground, or else the first unknown cell under the belly, and
  shows no planes for that heading.
- `--site` gives each plane's clearance over the cell with the least room. A tie goes to the highest
  row, and then to the left. A plane that all four feet touch is shown once.
- `--site` shows a heading's name as a JSON string, with U+FFFD for any control character or direction
  mark that JSON doesn't escape.

### The onboard map
- An onboard file is refused at its first bad character, if it has one, before its size is judged. A
  space, a byte-order mark and a CR with no LF after it are all bad characters, so a line of spaces
  doesn't end the map. Its lines and columns are counted from 1.
- An onboard file that is empty, or begins with an empty line, has the wrong size.
- After an onboard map, the usual report's lines may be repeated or left out. Any spacing around their
  words counts as padding, and a number is any digits, perhaps with a sign. A line of spaces is refused.

### The command line
- A `--site` or `--chosen` that's off the map is bad input.
- `--onboard` needs a file, and doesn't take `-`. `--scale 1` without it is refused like any other K.
- An unknown option may get a hint. `--sca` suggests `--scale`, but `--he`, which begins two options,
  suggests neither.
