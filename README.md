# starfit

A planetarium's dome loads the sky in tiles, and each tile holds only so many stars. starfit is a
command that fits a much larger star catalog into those tiles, without losing any light, and keeps
the labels and constellation lines attached.

It first moves each star to where it will be on the day of the show. Stars that are too close for
the projector to separate then merge. In each tile, the dome draws the brightest of what's left, and
the rest becomes a background. This page and the command's summary use these words:

- A **tile** is a patch of the sky. The **limit** is the most points that it can hold.
- A **point** is one dot of light. It's a single star, or several that merged. It's as bright as its
  stars together, and stands where the brightest of them is.
- A tile's **glow** is its background light. It's the total brightness of the points that the tile
  doesn't draw.
- A point is **pinned** if a label or a line uses one of its stars. It's always drawn.
- A tile's **depth** says how faint it goes. It's the brightness of the faintest point that the tile
  draws, apart from any that's only there because it's pinned. A smaller depth is fainter.

## Fitting a catalog

You need a catalog, and you may add labels and lines. The folder example/ has all three for the Big
Dipper. These are some of the rows in its catalog, stars.csv:

    id,ra,dec,pm_ra,pm_dec,brightness
    Alioth,193.5073,55.9598,112,-8,19600
    Mizar A,200.9814,54.9254,119,-26,12800
    Mizar B,200.9847,54.9218,114,-26,2800

Each row of labels.csv names a star by its id:

    star,text
    Mizar A,Mizar
    Groombridge 1830,A runaway star

Each row of lines.csv joins two stars:

    figure,from,to
    Big Dipper,Alkaid,Mizar A
    Big Dipper,Mizar A,Alioth

From the top of this project, build the command and run it:

    stet release -o out/starfit
    out/starfit example/stars.csv --labels example/labels.csv --lines example/lines.csv \
      --date 2027-03-01 --separation 60 --limit 8 --bands 2 --out out/sky

That merges the stars that are within 60 arcseconds of each other, and draws at most 8 points in
each of 6 tiles. It saves the sky in a new folder, out/sky, and prints this summary:

    Stars:      12 read, 11 after merging
    Points:     8 drawn, 3 turned into glow
    Brightness: 104,260 = 99,260 in points + 5,000 in glow
    Tiles:      6, of which 1 had too many points
    Depth:      4,700 at best, 4,700 at worst
    Labels:     2 written
    Lines:      7 written, 0 left out since their ends merged
    Merges:     the widest is 14.6 arcseconds, from Mizar B to Mizar A

Mizar A and Mizar B became one point. All 11 points are in one tile, so three faint ones became
glow. Groombridge 1830 is fainter still, but its label keeps it drawn. The command never overwrites
a sky, so to run it again, remove out/sky or name another folder.

## The inputs

Each input is a UTF-8 CSV file with a header, and its columns may be in any order. A catalog needs
at least one star. It has these columns, and any others are ignored:

| Column | Meaning |
|-|-|
| `id` | This names the star. It can be any text that no other star has. |
| `ra`, `dec` | The right ascension and the declination are both in degrees. |
| `pm_ra`, `pm_dec` | The star's motion is in milliarcseconds a year, and may be blank. `pm_ra` includes cos dec, as in Hipparcos and Gaia. |
| `brightness` | This is a whole number, from 0 up. A star with twice the light has twice the brightness. |
| `ref_epoch` | This is the year of the row's position. If it's blank, or the column is left out, the year is 2000. |

A file of labels needs a column called `star`, and a file of lines needs `from` and `to`. Those hold
ids from the catalog, and any other columns are passed on to the dome. Either file may have no rows.

**Brightness isn't a magnitude.** To convert a magnitude m, work out 100,000 × 10^(−0.4 × m), and
round it. This prints 19231, for a star of magnitude 1.79:

    python3 -c 'print(round(100_000 * 10 ** (-0.4 * 1.79)))'

You can use another scale than 100,000, so long as every star has the same one. Choose one that
doesn't round your faintest stars to 0, such as 10^12 for a catalog that goes down to magnitude 21.

**There's no precession.** Only a star's own motion is applied, so the positions stay in the
catalog's frame. If the dome expects the coordinates of the show's date, it has to precess them.

**A star with a blank motion stays put,** even while its companion moves on. So a close pair can
drift apart and be drawn as two points. To keep it together, give both stars the same motion.

## The options

You have to give the first four of these.

| Option | Meaning |
|-|-|
| `--date` | This is the day of the show. |
| `--separation` | Stars that are this many arcseconds apart, or closer, merge. |
| `--limit` | No tile draws more points than this. |
| `--out` | The sky is saved in this folder. It has to be new or empty, in a folder that exists, and not a link or `.`. See "An empty folder" below. |
| `--labels`, `--lines` | These name the files of labels and lines. |
| `--bands` | The sky has this many rows of tiles from pole to pole, from 1 to 360. The default, 18, makes 412 tiles of about 10° by 10°. |
| `--epoch` | Every star's position is for this Julian year, from 0 to 9999, such as 2016 for Gaia DR3. The catalog's `ref_epoch` is then ignored. |
| `--max-shift` | A chain of close stars is split if it would carry light more than this many arcseconds. It can be from the separation to 648000. See "Long chains" below. |
| `--min-brightness` | A point that's fainter than this cutoff becomes glow, even if its tile has room. It's a whole number on the catalog's scale. See "One cutoff for the whole sky" below. |

The command exits with 0 once the sky is saved. It exits with 1 if labels and lines need more points
than a tile holds, 2 for a bad option or input, and 3 if the folder couldn't be saved. Ten million
stars take about 10 seconds and 2.2 GB of memory.

## The output

Each point that's drawn gets a star number, which the dome uses in place of the catalog's ids. The
numbers change when the inputs or options do. The folder has these files:

| File | Contents |
|-|-|
| tiles.csv | It gives each tile's bounds, first star number, count of points, and glow. |
| tiles/N.csv | It lists tile N's points, brightest first, each with its `star` number, `ra`, `dec` and `brightness`. |
| labels.csv, lines.csv | These are your labels and lines, with star numbers in place of ids. A line whose ends merged is left out. |
| sources.csv | It gives each catalog star's tile and star number. A star with no number is in that tile's glow. |
| chains.csv | It's only written with `--max-shift`, and lists the chains that were split, most stars first. A row has the brightest star's `id`, the number of `stars`, the `points` that they became, and the `arcseconds` from that star to the farthest. |
| report.txt | It has the summary, each tile's depth, any lines that were left out, and any labels that share a point. |

**Don't feed a run's labels.csv or lines.csv back in.** They have the same headers as the inputs,
but they hold star numbers. If your catalog's ids are numbers too, the command can't tell, and the
labels and lines land on the wrong stars with no warning. Always start from your own files.

## Long chains

In a crowded field, close pairs link up into chains, and each chain becomes one point, however far
it reaches. The command warns when one is very wide. With `--max-shift`, a chain is split unless all
its stars are within the max shift of its brightest, and those that labels or lines use are within
the separation. Its brightest star then takes the stars within the separation, the brightest that's
left does the same, and so on.

The summary gains a line such as `Chains:     1 split into 7 points`, and chains.csv lists the
chains that were split. If nearly all the stars are in such chains, a run takes about twice as long.

## One cutoff for the whole sky

A large catalog fills every tile, so the Milky Way gets no more points than the empty sky. With
`--min-brightness N`, each point that's fainter than N, after merging and splitting, becomes glow,
and the limit applies to those that are left. A point that a label or a line uses is still drawn,
however faint, and takes a place in its tile. But it never sets a depth, so no depth is below N.

A tile only "had too many points" if the limit turned a point of N or more into glow. If none did,
every point of N or more is drawn. The summary's depths leave out the tiles with no point of N or
more.

## Labels that share a point

When labeled stars merge, their labels lead to one point, where the dome may print them over each
other. They're all still written, but the summary counts the label rows on such points, as in
`Labels:     2 written, 2 sharing a point`. The report ends with a line for each point, such as
`star 1: B, A`. Several labels of one star don't make a point shared, and nor do lines.

## An empty folder

The dome never gets half a sky, because the finished folder takes the place of an empty `--out` in
one step. It comes back with the same group and mode, whatever the umask. Where it couldn't, the
command exits with 2 before any work, and says why. That's when the folder:

- belongs to another user, or has another disk mounted on it;
- has a group or a set-group-ID bit that a new folder beside it wouldn't get;
- has the sticky or set-user-ID bit, or doesn't give its owner every permission;
- has an access list of its own, or a mode that's wider than its default list allows.

So to share the sky through the dome's group, give that group and mode 2770 to the folder above, and
name a new `--out` inside it. The umask still has to let the dome read the files.

There are limits:

- Access lists aren't copied: the new folder gets those that its parent passes on. If the old one's
  only looked inherited, they're lost, and a default list that the parent gained later can narrow
  the mode. The command can only tell afterward, so it warns, and exits with 0.
- The check follows Linux's usual rules. On a disk with others, such as one that's mounted with
  `grpid`, it may refuse a folder needlessly, or only warn afterward.
- If the folder can't be replaced at all, as when its parent is read-only, that's only found when
  saving. The command exits with 3, and leaves it as it was.
- Other extended attributes are lost, and so is a change that's made to the empty folder in the
  seconds while the sky is being saved.

[NOTES.md](NOTES.md) has the finer rules.

## What's proved

Stet's compiler proves the rules below for every input, whereas a test only tries some. The proofs
cover the work between reading and writing: from the stars on the show's date, and the rows of
labels and lines, to the rows that are ready to be saved. Reading the inputs and options, moving the
stars, writing the files and everything that's printed are only tested. A run could also stop early,
on one of the checks at the end of this page.

### Merging

Here two stars are "close" if they're within the separation.

- Without `--max-shift`, two stars are in the same point just when they're close, or a chain of
  close pairs links them, whatever their tiles.
- With `--max-shift`, just the chains that "Long chains" describes are split. Each of their stars
  goes to a close point, and if there are several, to the one that stands on the brightest star. No
  point has stars from two chains.
- With `--max-shift`, each star is within the max shift of its point, or close to it. One that a
  label or a line uses is always close to it.
- Either way, no two points are close, and each point stands on its brightest star.

These rules are proved for distances in three dimensions. That those distances match the angles on
the sky is only tested.

### Light and tiles

- No light is lost or counted twice. Each point is exactly as bright as its stars together, and is
  either drawn or in its tile's glow. The points and the glow add up to the catalog's brightness.
- Each point is inside its tile's bounds, and no other tile's.
- No tile draws more than its limit. A point that's at least as bright as the cutoff, which is 0 by
  default, only becomes glow if its tile is full.
- Only points that labels or lines use are drawn below the cutoff, or in place of a brighter one.
- A tile "had too many points" just when its glow has a point that's at least as bright as the
  cutoff.
- A sky is refused as too full just when labels and lines need more points than the limit in some
  tile. Just those tiles are found, each with the number of points that it needs.
- A tile's points are brightest first. Of two equally bright stars or points, the southern one comes
  first, and then the one with the lower right ascension. That also settles which star a point
  stands on, and which points become glow.
- A tile's depth is the brightness of its faintest drawn point that's at least as bright as the
  cutoff, and that nothing in its glow outshines. It only has no depth if there's no such point.
- If the worst depth that's worked out for the summary is a number, no point in any glow is
  brighter. Printing it is only tested.

### Numbers, labels and lines

- Each drawn point has a number of its own, counting from 1 through the tiles. Glow has none.
- Each label and line is matched to the stars whose ids it gives, and those stars are part of points
  that are drawn.
- In a rewritten label or line, each id has become the number of the point that holds that star. The
  other cells and the rows' order are kept, and only a line with both ends at one point is left out.
- In the rows that are ready to be saved, these cells are right: a point's `star` and `brightness`,
  a tile's `tile`, `stars` and `glow`, its `first_star` if it draws any, and `star` in sources.csv.
  The points' `ra` and `dec`, the tiles' bounds, and `id` and `tile` in sources.csv are only tested.

### The command

- The sky that it saves is built from all the stars, labels and lines that it read, with the limit,
  cutoff, separation, max shift and number of bands that it read from the options.
- It never builds a sky from no stars.
- Once the options are accepted, it exits with 0 just when saving the folder succeeded.
- It only writes files by asking Stet's library to save one whole folder, and never gives it
  permission to replace a folder with anything in it.

## What's only tested

- The options are read rightly, and bad ones are refused, such as a cutoff that's out of range or a
  max shift below the separation.
- The right CSV files are read, with no row left out and each star kept with its id. Each star is
  moved from its year to the date.
- Tiles have about the same area.
- Merging stays fast in a crowd, even one that's ringed by stars just out of its reach. Splitting
  stays fast in a crowd or a long row.
- If two stars have the same brightness and place, the one in the earlier row names their point or
  chain.
- The list of split chains has the right counts, distances and order.
- The files are written with every row in the right one.
- The summary, the report, the warnings and the error messages are right, including their counts,
  depths and lists of tiles and of labels that share a point. Each failure gets the right one of the
  exit codes 1, 2 and 3.
- An empty folder keeps its group and mode, or is refused before any work.
- The folder is whole or absent after a crash, a failing disk or two runs at once. No file is
  overwritten, even one that appears during the run.

A plain model checks every file, the summary and the exit code on random skies, which are crowded at
the poles and the tiles' corners. It varies the motion, date, epoch, each row's year, separation,
max shift, limit and cutoff, and uses from 1 to 9 bands. A script checks the files written for
580,000 stars, with and without a cutoff, and another checks each star's point when the chains among
200,000 are split.

## What's checked as it runs

Overflows, indexes and a few assumptions, such as that a moved star's position is finite, are
checked at run time where they aren't proved. If one failed, the command would stop with exit code
101, and leave the folder whole or absent.
