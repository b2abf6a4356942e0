# Notes

## Open questions
None.

## Rules that must always hold
1. No light is lost or counted twice: each star's brightness goes to one point or to one glow.
2. A star that a label or a line uses is always part of a point that's drawn, and the label or line
   leads to it.
3. No tile holds more points than its limit.
4. Stars that are within the separation on the show's date become one point, and no two points are
   that close, even across a tile's edge or at a pole. A close pair is only parted in a chain that
   `--max-shift` splits.
5. Only the faintest points become glow. One that's fainter than `--min-brightness`, which is 0 by
   default, always does, unless a label or a line uses it. Any other only does when its tile is
   full.
6. Each point is where its brightest star is on the show's date, in the tile that covers that place.
7. With `--max-shift`, no star's light is merged into a point that's farther away than that, and no
   label or line end moves farther than the separation.
8. Without `--epoch`, each star moves from the year that its own row gives.
9. If the summary's worst depth is a number, no point in any glow is brighter than it.
10. The dome never gets half a sky, no existing file is overwritten, and an existing `--out` folder
    keeps its group and mode. README.md gives the limits on keeping those two.

## Other rules

### Reading
- The first mistake in an input stops the run, and no row is ever skipped. That includes a repeated
  id, an id that the catalog lacks, a row of over 1 MiB, and a total brightness of 2^63 or more.
- Spaces around ids, numbers and column names are ignored. Ids are otherwise compared exactly.
- If just one of a star's two motions is blank, it counts as 0. A motion of more than a full turn a
  year is refused as a mistake.
- Without `--epoch`, a `ref_epoch` that the option wouldn't accept is refused, even for a star with
  no motion. So is a second column of that name.
- An option that's given twice is refused. Several files of labels or lines have to be joined first.

### Moving and merging
- A star moves in a straight line across the line of sight, to midnight UTC at the start of the
  show's date.
- Positions are rounded to a ten-millionth of a degree before stars are merged or put in tiles. So a
  pair that's within half a milliarcsecond of the separation or the max shift may fall on either
  side of it. That figure doesn't hold very near 180°, where distances are less exact: stars at
  (0, 0) and (180, 0) merge with `--separation 647999.9`.
- A star that a label or a line uses has no priority in a merge or a split, so a label can move to a
  brighter neighbor.
- The order of the catalog's rows doesn't change the tiles.

### Writing
- Tiles are numbered from 0, eastward in each band, from the south pole up. A tile includes its
  `from` edges and not its `to` edges, except for the north pole. Empty tiles are written too.
- A line from a star to itself is left out and listed, like one whose ends merged. Labels or lines
  that merging makes the same are all written.
- With `--max-shift`, the Chains line and chains.csv are there even if no chain was split. Chains
  with equally many stars follow their brightest stars' rows.
- An empty `--out` folder is replaced and not filled, so a shell that's in it has to enter it again.
  It's checked once more just before saving, and a refusal then also exits with 2.
- A run that's killed may leave `.partial-tree-of-NAME` beside `--out`. The next save removes it.

### Reporting
- The report shows a dash for a tile with no depth. If such a tile had too many points, the summary
  counts it, and gives the worst depth as none. If no tile had too many and none has a depth,
  there's no Depth line.
- The warning about a wide merge comes when light is carried more than ten times the separation.
  It suggests `--max-shift`, and never comes with that option.
- In the summary, the warning and report.txt, a control character in an id is shown as U+FFFD.
- A saved sky is a success. If the summary can't be printed, a warning says that it's in report.txt.
