# Notes

## Open questions
None.

## Rules that must always hold
1. No light is lost or counted twice: each star's brightness goes to one point or to one glow.
2. A star that a label or a line uses is always part of a point, and the label or line leads to it.
3. No tile holds more points than its limit.
4. Stars that are too close to tell apart on the show's date become one point, wherever they are,
   even across a tile's edge or at a pole. A close pair is only parted in a chain that `--max-shift`
   splits.
5. Only the faintest points become glow. One that's at least as bright as `--min-brightness`, which
   is 0 by default, only does when its tile is full.
6. Each point is where its brightest star is on the show's date, in the tile that covers that place.
7. The dome never gets half a sky, and no existing file is overwritten.
8. No two points are within the separation of each other, even across a tile's edge or at a pole.
9. With `--max-shift`, no star's light is merged into a point that's farther away than that, and no
   label or line end moves farther than the separation.
10. A point that's fainter than `--min-brightness` is glow, unless a label or a line uses it.
11. Without `--epoch`, each star moves from the year that its own row gives.
12. A run never changes an existing `--out` folder's group or mode. README.md gives the limits.
13. If the summary's worst depth is a number, no point in any glow is brighter than it.

## Other rules
- Stars that are linked by close pairs are a chain. Without `--max-shift`, each chain is one point.
- With `--max-shift`, a chain is split if it has a star beyond the max shift from its brightest
  star, or one that a label or a line uses beyond the separation. Its brightest star then takes
  those within the separation, the brightest that's left does the same, and so on.
- A star that a label or a line uses merges like any other, and has no priority in a split. So two
  labels can lead to one point, and a label can move to a brighter neighbor.
- A star moves in a straight line across the line of sight, to midnight UTC at the start of the
  show's date. The coordinates stay in the catalog's frame, with no precession.
- A blank motion counts as none. A motion of more than a full turn a year is refused as a mistake.
- Without `--epoch`, a `ref_epoch` that the option wouldn't accept is refused, even for a star with
  no motion. So is a second column of that name.
- Positions are rounded to a ten-millionth of a degree before stars are merged or put in tiles. So a
  pair that's within half a milliarcsecond of the separation may fall on either side of it. The
  max shift is measured in the same way.
- Stars merge before any become glow, so faint stars that merge can outshine a brighter single one.
- The cutoff, `--min-brightness`, is compared with a point's whole brightness, after any splitting.
- A tile only "had too many points" if the limit turned a point that made the cut into glow.
- A line whose ends are one star, or merge into one point, is left out and listed in the report.
  Every other label and line is kept in its order, even if merging makes two of them the same.
- Of two stars or points that are equally bright, the southern one comes first, and then the one
  with the lower right ascension. So the order of the catalog's rows doesn't change the tiles.
  Of two stars that are also in the same place, the one in the earlier row names the point or chain.
- Tiles are numbered from 0, eastward in each band, from the south pole up. A tile includes its
  `from` edges and not its `to` edges, except for the north pole. Empty tiles are written too.
- Star numbers count from 1 through the tiles in order. They change when the inputs or options do.
- A tile has no depth if it draws nothing that makes the cut, or if its glow has a point that's
  brighter than all that it draws. The report shows a dash. If the tile had too many points, the
  summary counts it, and gives the worst depth as none. It leaves out the others, and has no Depth
  line if that's all tiles.
- The warning about a wide merge comes when light is carried more than ten times the separation.
  It suggests `--max-shift`, and never comes with that option.
- With `--max-shift`, the summary counts the chains that were split, and chains.csv lists them, even
  if there are none. Chains with equally many stars follow their brightest stars' rows.
- In the summary, the warning and report.txt, a control character in an id is shown as U+FFFD.
- A saved sky is a success. If the summary can't be printed, a warning says that it's in report.txt.
- The first mistake in an input stops the run, and no row is ever skipped. That includes a repeated
  id, an id that the catalog lacks, a row of over 1 MiB, and a total brightness of 2^63 or more.
- An option that's given twice is refused. Several files of labels or lines have to be joined first.
- Spaces around ids, numbers and column names are ignored. Ids are otherwise compared exactly.
- An empty folder given as `--out` is replaced and not filled, so a shell that's in it has to enter
  it again. It's checked once more just before saving, and a refusal then also exits with 2.
- A run that's killed may leave `.partial-tree-of-NAME` beside `--out`. The next save removes it.
