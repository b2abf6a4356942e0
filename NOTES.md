# Notes

## Open questions
- **Should a chain of close stars become one point?** If A is close to B and B to C, but A isn't
  close to C, then "close pairs merge" can only hold if all three merge, so they do. In a field so
  crowded that nearly every star has a close neighbor, one point can then gather light from far
  away. The report gives the widest merge, and the command warns when it's very wide. The other
  choice is to bound each merge, and leave some close pairs in different points.
- **What if labels and lines need more points than a tile holds?** Two of the spec's rules then
  conflict. The command breaks neither: it names the tiles, and writes nothing.
- **Which tiles and file formats does the dome load?** The spec doesn't say. The tiles are bands of
  declination, cut into pieces of nearly equal area, and all the data is CSV.

## Rules that must always hold
1. No light is lost or counted twice: each star's brightness goes to one point or to one glow.
2. A star that a label or a line uses is always part of a point, and the label or line leads to it.
3. No tile holds more points than its limit.
4. Stars that are too close to tell apart on the show's date become one point, wherever they are,
   even across a tile's edge or at a pole.
5. Only the faintest points become glow, and only when their tile is full.
6. Each point is where its brightest star is on the show's date, in the tile that covers that place.
7. The dome never gets half a sky, and no existing file is overwritten.
