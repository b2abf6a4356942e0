# starfit

Fits a large star catalog into a planetarium's sky tiles. It moves the stars to the show's date,
merges those that the projector can't separate, and turns the faintest into background glow. It
writes the tiles with new star numbers, rewrites labels and constellation lines to match, and
reports how faint each tile goes.

## Running it

Build it with `stet release -o out/starfit`, and try it on a rough catalog of the Big Dipper:

    out/starfit example/stars.csv --labels example/labels.csv --lines example/lines.csv \
      --date 2027-03-01 --separation 60 --limit 8 --bands 2 --out out/sky

    Stars:      12 read, 11 after merging
    Points:     8 drawn, 3 turned into glow
    Brightness: 104,260 = 99,260 in points + 5,000 in glow
    Tiles:      6, of which 1 had too many points
    Depth:      4,700 at best, 4,700 at worst
    Labels:     2 written
    Lines:      7 written, 0 left out since their ends merged
    Merges:     the widest is 14.6 arcseconds, from Mizar B to Mizar A

| Option | Meaning |
|-|-|
| `--date` | The day of the show. |
| `--separation` | Stars that are this many arcseconds apart, or closer, merge. |
| `--limit` | The most points that a tile can hold. |
| `--out` | The folder to write. It has to be new or empty, in a folder that exists. |
| `--labels`, `--lines` | Optional. The stars that they use always stay points. |
| `--epoch` | The Julian year of the catalog's positions: 2000 by default, and 2016 for Gaia DR3. |
| `--bands` | Rows of tiles from pole to pole, from 1 to 360. The default, 18, makes 412 tiles of about 10° by 10°. |

It exits with 1 if labels and lines need more points than a tile holds, 2 for a bad option or input,
and 3 if the folder couldn't be saved. Ten million stars take about 10 seconds and 2.2 GB of memory.

## Files

Inputs are UTF-8 CSV with a header, and their columns may be in any order.

| Input | Columns |
|-|-|
| Catalog | `id` is any unique text. `ra` and `dec` are in degrees. `pm_ra` (which includes cos dec) and `pm_dec` are in milliarcseconds a year, or blank. `brightness` is a whole number on a linear scale, not a magnitude. Other columns are ignored. |
| Labels | `star` is an id. Other columns are passed on. |
| Lines | `from` and `to` are ids. Other columns are passed on. |

| Output | Contents |
|-|-|
| tiles.csv | Each tile's bounds, first star number, count of points, and glow. |
| tiles/N.csv | Tile N's points, brightest first: `star`, `ra`, `dec` and `brightness`. |
| labels.csv, lines.csv | The inputs, with star numbers in place of ids. |
| sources.csv | Each source star's tile and star number. It has no number if it's in that tile's glow. |
| report.txt | The summary, how faint each tile goes, and any lines that were left out. |

[NOTES.md](NOTES.md) has the open questions and the finer rules.

## What's proved

These hold for every sky that's built in memory, from the moved stars:

- Each point is exactly as bright as its stars together, each point is either drawn or in one tile's
  glow, and all the points and glow add up to the catalog's brightness.
- Every star that a label or a line uses is part of a point that's drawn. Finding those stars by
  their ids is only tested.
- No tile draws more than its limit. A point only becomes glow if its tile is full, and only points
  that labels or lines use are drawn in place of a brighter one.
- Fitting is refused just when labels and lines need more points than the limit in some tile.
- Any two close stars are in the same point, whatever their tiles. Closeness is measured between
  places in three dimensions, and turning angles into those places is only tested.
- Each point stands on its brightest star, inside its tile's bounds.

## What's only tested

- Reading the files, moving the stars, and that stars which no chain of close pairs links stay apart.
- That the command passes the right values from each step to the next.
- Numbering the points, rewriting labels and lines, and writing the files and the report. The tiles,
  labels and lines are compared with a plain model's on random skies, at the poles and the tiles'
  corners. A script checks the files written for 580,000 stars.
- That the folder is whole or absent after a crash, a failing disk or two runs at once, and that no
  file is overwritten.
