# Reviews

The owner has decided questions 1 to 10 below. Numbers 2, 3, 5 and 10, and the catalog with only a
header in 9, led to changes that README.md describes. The rest stay as they are.

## 2027-01-09, at 8d8fdef

**No bug was found.**

### What was tried
- 3,000 random skies against a model written for this review, with many ties, crowds at the poles and
  the tiles' edges, motion, labels, lines, the max shift and the cutoff. The points, glow, numbers,
  rewritten files, chains, depths and refusals all agreed. The model took its bounds from tiles.csv.
- Odd CSV: byte-order marks, bare CRs, stray quotes, short and long rows, bad UTF-8, control
  characters, a file joined to itself, and rows near 1 MiB. The edges of each option and number.
- Links, pipes and odd names, three runs at once, a kill, a failing write, closed or full output
  streams, and a catalog that was replaced or emptied while it was read.
- Speed. Ten million stars took 11 s. No run took over 6 s with 2.5 million stars, at separations up
  to 180°, 360 bands or 500,000 labels, or with a million in one spot, cluster, row or pair of rings.

### For the owner to decide
None of these breaks a written rule, but each could hurt a user, and each exits with 0 and no warning.

1. **Should a label that moves far get a warning?** Put 12 stars in a row, 54 arcseconds apart, with
   the brightest at one end and a label at the other, and use `--separation 60` with no max shift.
   The label moves 594 arcseconds. The summary gives that as the widest merge, but doesn't mention
   the label, and the warning only starts above 600.
2. **Should a labeled star below the cutoff count in the summary's depth?** With a star of 100 in one
   tile, a labeled star of 3 in another, and `--min-brightness 50`, the summary says "3 at best",
   though the sky is cut off at 50. This is the second open question in NOTES.md.
3. **Should `--epoch` be required?** A Gaia catalog that's run without it is moved 16 years too far,
   even if it has a `ref_epoch` column of 2016. Barnard's Star lands 166 arcseconds off. Neither the
   summary nor the report says which epoch was used.
4. **Should an earlier run's labels.csv or lines.csv be refused as input?** They have the inputs'
   headers, so if the catalog's ids are numbers, star numbers pass for ids. With ids 3, 1 and 2,
   brightest first, a label on id 3 is written as star 1. Fed back in, it lands on another star.
5. **Should an empty `--out` folder keep its group?** One with mode 2770 and a group of its own came
   back as 750 with the runner's group. A dome that read it through that group would be shut out.
6. **Should a last row with no line ending get a warning?** A catalog that's cut short inside its last
   cell is accepted, so a brightness of 100 is read as 10. Such a file is still valid CSV.

## 2027-01-09, at 1839867

**No bug was found.** This review looked where the one above didn't. Its six questions still stand.

### What was tried
- Five crowded skies of 200,000 stars against a new model, which moves stars by bearing and distance.
  They had dates from year 1 to 9999, 7 to 360 bands, and ids and labels with quotes, line breaks and
  emoji. Every CSV file and the report's table agreed. Shuffling the catalog didn't change the tiles,
  and nor did feeding the drawn points back in as a catalog.
- The tiles' bounds, for 66 numbers of bands. They leave no gap, and the largest tile is at most 8%
  bigger than the smallest. In 13 grids, stars on and just inside the corners went to the right tiles.
- Columns that are passed on, with repeated or blank names, formulas and blank lines in a cell. Numbers
  as other programs export them. A pipe that gives a byte at a time, or doesn't block.
- Ways to spell the options and dates. `--out` with a name of 255 bytes or one that isn't UTF-8,
  through a linked parent, or in a folder with a shared group. A user's own file, folder or link
  named `.partial-tree-of-NAME` was left alone.
- Signals to interrupt, end, hang up and pause, both while it reads and while it saves.
- Speed, with a million stars whose brightness is all equal, graded or in a spiral, a lattice at just
  the separation, a million lines, and Gaia-like ids. Also 100,000 columns. No run took over 3 s.

### Seen, but too small to count as bugs
- Very near 180°, distances are less exact than the half milliarcsecond in NOTES.md. Stars at (0, 0)
  and (180, 0) merge with `--separation 647999.9`. No projector has such a separation.
- If the folder that should hold `--out` is missing, that's only found when saving, after all the work.

### For the owner to decide
As before, none of these breaks a written rule, and each exits with 0 and no warning.

7. **Should the summary count the stars with a blank motion?** Such a star stays put while its
   companion moves on. Take `A,220,-60,-3700,500,100` and `B,220,-60.001,,,30`, 3.6 arcseconds apart.
   On 2027-03-01 they're 102 apart, so `--separation 60` draws two points. With B's motion filled in
   as A's, it draws one.
8. **Does the dome apply precession itself?** The output stays in the catalog's frame, so a star at
   (0, 0) is written there for any date. A dome that expects the coordinates of the show's date would
   draw it about 0.4° off in 2027. NOTES.md says so, but README.md and the report don't.
9. **Should a catalog that looks wrong as a whole get a warning?** One with right ascension in hours is
   read as degrees, so Sirius lands at 6.7° and not 101.3°, and the whole sky is squeezed into 24°.
   One with only a header, as a failed export may leave, gives a sky of 412 empty tiles.
10. **Should the report list labels that share a point?** With labels on two stars 36 arcseconds apart
    and `--separation 60`, both are written for star 1, so the dome may print one over the other.
    The report lists the lines whose ends merged, but says only "2 written" of these.
