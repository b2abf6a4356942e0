# Reviews

## 2027-01-09, at 8d8fdef

**No bug was found.**

### What was tried
- 3,000 random skies against a model written for this review, with many ties, crowds at the poles and
  the tiles' edges, motion, labels, lines, the max shift and the cutoff. The points, glow, numbers,
  rewritten files, chains, depths and refusals all agreed. The model took its bounds from tiles.csv.
- Odd CSV: byte-order marks, bare CRs, stray quotes, short and long rows, bad UTF-8, control
  characters, a file joined to itself, and rows near 1 MiB. The edges of each option and number.
- Links, pipes and odd names, three runs at once, a kill, a failing write, closed or full output
  streams, and a catalog that was replaced or emptied while it was read.
- Speed. Ten million stars took 11 s. No run took over 6 s with 2.5 million stars, at separations up
  to 180°, 360 bands or 500,000 labels, or with a million in one spot, cluster, row or pair of rings.

### For the owner to decide
None of these breaks a written rule, but each could hurt a user, and each exits with 0 and no warning.

1. **Should a label that moves far get a warning?** Put 12 stars in a row, 54 arcseconds apart, with
   the brightest at one end and a label at the other, and use `--separation 60` with no max shift.
   The label moves 594 arcseconds. The summary gives that as the widest merge, but doesn't mention
   the label, and the warning only starts above 600.
2. **Should a labeled star below the cutoff count in the summary's depth?** With a star of 100 in one
   tile, a labeled star of 3 in another, and `--min-brightness 50`, the summary says "3 at best",
   though the sky is cut off at 50. This is the second open question in NOTES.md.
3. **Should `--epoch` be required?** A Gaia catalog that's run without it is moved 16 years too far,
   even if it has a `ref_epoch` column of 2016. Barnard's Star lands 166 arcseconds off. Neither the
   summary nor the report says which epoch was used.
4. **Should an earlier run's labels.csv or lines.csv be refused as input?** They have the inputs'
   headers, so if the catalog's ids are numbers, star numbers pass for ids. With ids 3, 1 and 2,
   brightest first, a label on id 3 is written as star 1. Fed back in, it lands on another star.
5. **Should an empty `--out` folder keep its group?** One with mode 2770 and a group of its own came
   back as 750 with the runner's group. A dome that read it through that group would be shut out.
6. **Should a last row with no line ending get a warning?** A catalog that's cut short inside its last
   cell is accepted, so a brightness of 100 is read as 10. Such a file is still valid CSV.
