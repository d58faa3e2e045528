# Notes

## Open questions about the spec
- **Should a terrain state its size, or end with a mark?** It does neither, so damage that leaves a
  well-formed file is read as it stands. A file that's cut off after a row, or within a row's last
  number (345 becomes 3, which can make a site safe), is a shorter map. A row is lost, and its
  neighbors joined, if it's left blank, begins with `#` alone, or follows a comment that lost its
  newline. Tabs are only spacing, so a spreadsheet's empty cell isn't unknown ground, and a row of
  them is blank. Requiring a last newline would catch the cut number, and a stated size the lost rows,
  but each would refuse sound files that are accepted today.
- **Which cells are under the belly?** Every cell whose square the outline covers or touches, even
  at one corner. A hazard map that counts only cell centers will call more sites safe than this does.
- **Which way is clearance measured?** Straight up from the center of a cell, to a flat belly that is
  `belly_height` straight above the resting plane. That matches feet held at fixed map positions. A
  rock that rises above the plane is never taller when measured square to the plane. But a
  cell is one point, and not a flat-topped block: on a slope of 1 in 10 with cells 100 wide, a block's
  edge would have 5 less room than is reported.
- **Does a plane count if the lander's weight wouldn't hold it there?** Yes. The spec gives no center
  of mass, so every plane on three feet that doesn't bury the fourth has to pass.
- **Should more landers be refused as senseless?** A `min_clearance` above `belly_height` is accepted,
  though it fails on level ground. Feet that are all to one side of the belly are accepted too.

## Rules that must always hold
1. A site is never called safe if the lander could rest there, at any listed heading, tilted past the
   limit or with too little room under its belly.
2. A site is never called safe with unknown ground under a foot or the belly. Ground beyond the map's
   edge is unknown.
3. No way of resting is missed, none that buries a foot is counted, and there is always at least one.
4. Nothing is rounded. Exactly at a limit passes, and any amount past it fails.
5. Every reason on the map is true, so a site that passes every check is called safe.
6. The best site is safe, and no site is farther from its nearest unsafe cell.
7. A malformed or senseless input is refused with the place of the mistake, and never becomes a map.
8. No outline stands for two headings unless the lander's file says that it may.
9. With `--no-data`, the answer is exactly the one for a terrain with `?` in those cells.

## Other rules
- A heading is refused if two of its feet share a cell or all four are in a line. Three in a line are
  allowed, and so is a foot inside the triangle of the others.
- An outline may be concave, run either way, and end by repeating its first corner. It's refused if
  it crosses or touches itself or has no area, since corners out of order would cover too few cells.
- An unknown or repeated field in the lander's file is refused, and so is an empty list of headings.
- The top `belly` may be left out if every heading has its own.
- A file that needs `shared_belly` and lacks it is refused at the second heading that relies on the top
  outline, once it has no other mistake. `true` is allowed where it isn't needed, and never changes a map.
- A terrain's lines end in LF or CR LF. Any other line break inside a line (CR, form feed, vertical
  tab, U+0085, U+2028 or U+2029) is refused, even in a comment, since it could join two rows or hide one.
- Leading zeros don't count toward `--no-data`'s 18 digits. A number that no cell has changes nothing.
- Every terrain row has to be as long as the first.
- The cell under the lander's center matters only if a foot or the belly is over it.
- Only the feet and the belly meet the ground. A foot is one cell, and the legs aren't checked.
- `--site` lists every foot on unknown ground, or else the first unknown cell under the belly, and
  shows no planes for that heading. A site off the map is bad input.
- `--site` gives each plane's clearance over the cell with the least room. A tie goes to the highest
  row, and then to the left. A plane that all four feet touch is shown once.
- `--site` shows a heading's name as a JSON string, with U+FFFD for any control character or direction
  mark that JSON doesn't escape.
