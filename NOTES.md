# Notes

## Open questions about the spec
None.

## Rules that must always hold
1. A site is never called safe if the lander could rest there, at any listed heading, tilted past the
   limit or with too little room under its belly.
2. A site is never called safe with unknown ground under a foot or the belly. Ground beyond the map's
   edge is unknown, and a cell that was left empty is never given a height.
3. No way of resting is missed, none that buries a foot is counted, and there is always at least one.
4. Nothing is rounded. Exactly at a limit passes, and any amount past it fails.
5. Every reason on the map is true, so a site that passes every check is called safe.
6. The best site is safe, and no site is farther from its nearest unsafe cell.
7. A malformed or senseless input is refused with the place of the mistake, and never becomes a map.
8. No outline stands for two headings unless the lander's file says that it may.
9. With `--no-data`, the answer is exactly the one for a terrain with `?` in those cells. So a gap
   that's named is never under a safe site's feet or belly.
10. An onboard map never passes if it accepts an unsafe site, and every miss and false alarm that's
    reported is real.
11. No missed site is farther from a rejected one than the worst miss is.
12. Without `--onboard`, `--scale` and `--chosen`, input that's accepted gets the answer that it did before
    them, apart from the help.
13. The same ground gets the same answer, whichever unit it's written in.
14. Without `--height-unit`, input that's accepted gets the answer that it did before it, apart from the
    help.
15. No option or map that's given is silently ignored.
16. Every saved usual report serves as an onboard map.

## Other rules
- A cell is under the belly if the outline covers or touches its square, even at one corner.
- A cell's height is a point at its center, and not a flat-topped block. Clearance is measured straight
  up from there, to a flat belly that is `belly_height` straight above the resting plane.
- Every plane on three feet that doesn't bury the fourth has to pass, whatever the lander's weight.
- A `min_clearance` above `belly_height` is accepted, and so are feet all to one side of the belly.
- A heading is refused if two of its feet share a cell or all four are in a line. Three in a line are
  allowed, and so is a foot inside the triangle of the others.
- An outline may be concave, run either way, and end by repeating its first corner. It's refused if
  it crosses or touches itself or has no area, since corners out of order would cover too few cells.
- An unknown or repeated field in the lander's file is refused, and so is an empty list of headings.
- A lander file that isn't UTF-8 is refused with the line of its first bad byte, before any other mistake.
  Its lines end at LF, and are counted from 1.
- The top `belly` may be left out if every heading has its own.
- A file that needs `shared_belly` and lacks it is refused at the second heading that relies on the top
  outline, once it has no other mistake. `true` is allowed where it isn't needed, and never changes a map.
- A terrain needs no stated size, end mark or last newline. A comment's `#` stands alone, and may
  follow tabs, which then mark no empty cell.
- Of an empty cell and a bad value in one line, the first is reported. Either comes before the row's length.
- A terrain's lines end in LF or CR LF. Any other line break inside a line (CR, form feed, vertical
  tab, U+0085, U+2028 or U+2029) is refused, even in a comment, since it could join two rows or hide one.
- Leading zeros don't count toward `--no-data`'s 18 digits. A number that no cell has changes nothing.
- `--height-unit 1` allows a point, like any other N. Zeros count toward the nine digits after it, even
  in a no-data number.
- A height that doesn't multiply to a whole number is refused with its place, unless it's a no-data
  number. Rounding it either way could hide a rock or a slope.
- `-0.0` and 0 are the same no-data number. Without `--height-unit`, even `--no-data -9999.0` is refused.
- Every terrain row has to be as long as the first.
- The cell under the lander's center matters only if a foot or the belly is over it.
- Only the feet and the belly meet the ground. A foot is one cell, and the legs aren't checked.
- `--site` lists every foot on unknown ground, or else the first unknown cell under the belly, and
  shows no planes for that heading. A site off the map is bad input.
- `--site` gives each plane's clearance over the cell with the least room. A tie goes to the highest
  row, and then to the left. A plane that all four feet touch is shown once.
- `--site` shows a heading's name as a JSON string, with U+FFFD for any control character or direction
  mark that JSON doesn't escape.
- An onboard file is refused at its first bad character, if it has one, before its size is judged. A
  space, a byte-order mark and a CR with no LF after it are all bad characters, so a line of spaces
  doesn't end the map. Its lines and columns are counted from 1.
- An onboard file that is empty, or begins with an empty line, has the wrong size.
- After an onboard map, the usual report's lines may be repeated or left out. Any spacing around their
  words counts as padding, and a number is any digits, perhaps with a sign. A line of spaces is refused.
- `--onboard` needs a file, and doesn't take `-`. `--scale 1` without it is refused like any other K.
- A chosen site that's safe doesn't fail the comparison, even if the onboard map rejects it.
- The hint after an unknown option counts as help, so `--sca` suggests `--scale`, and `--he`, which
  begins two options, suggests neither.
