# Reviews

## 2027-01-06, at d5922ff

One small bug, in how a tie is listed. I found no wrong choice of pitch, exit code or catalog line,
and no panic.

### What I tried

- 12,000 drawn edges of up to eight positions, with 0 to 3 strays, against a separate model that
  tries every numbering and every set to keep. The exit codes all agreed, as did each chosen pitch,
  its residuals, its count of strays, its lone hole and its catalog line. A tie's rows differed only
  where two readings score the same, or where a zone is just the range's end.
- 24,000 more, a third of them at extreme scales. The rest were shuffled, mirrored, and run again
  with their strays deleted. Another 2,000 had the true pitch at or just past an end of the range.
- Time, on perfect, noisy and repeated rows of up to 1,000 holes, and with one position mistyped as
  up to 99 m. The slowest run took 23 s, with `--strays 3`.
- Odd numbers, options and encodings, a file cut short or reached through a link, a full or closed
  output, a report fed back in, and the 23 given cases.

### Bug: with strays, a tie can list one reading twice

    $ echo 4.5 9.0 10.5 15.0 18.0 21.0 | tmp/main -u 0.02 --min-pitch 1 --max-pitch 2.5 --strays 2
    No pitch chosen: 3 pitches can't be told apart at this uncertainty.

    Pitch (mm)   Gauge  Missing  Strays  RMS residual  Chi-square
        1.5000  13.333        6       0        0.0000         0.0
        1.0000  20.000        9       2        0.0000         0.0
        1.0000  20.000        9       2        0.0000         0.0

The right answer is "2 pitches", with 1.0000 listed once. SPEC.md's tie is between distinct pitches,
and these two rows have the same pitch, the same strays and the same hole numbers. The program counts
it twice, and gives it two columns of residuals.

Noisy edges do it too. `1.61 3.17 9.58 14.42 16.00 17.59 19.21 22.40` with `-u 0.02 --min-pitch 1
--max-pitch 4 --strays 3` lists 3.2063 twice, and so has no room for the residuals of 1.0670.

I saw repeated rows in about one of 1,000 drawn edges, always with strays. Each was a real tie.

### For the owner to decide

README.md or NOTES.md allows each of these, but each could hurt a user. The options are
`-u 0.03 --min-pitch 1.2 --max-pitch 2.2`, except where others are given.

1. **One nick can put a wrong quarter in the list, with no warning.** `0 1.6 3.2 4.8 6.4` is perf
   12½. Add a nick at `11`, and `--catalog` prints `perf 12¾` and exits with 0, even with
   `--strays 1`. The nick isn't lone, and the noise limit lets it in. Should a pitch that rests this
   much on one position get a warning?
2. **A tie with strays may leave the true pitch out.** `0 1.6 3.2 4.8 22.9` with `--strays 1` lists
   1.6385 and 1.5819. It doesn't list 1.6000, which fits perfectly without 22.9, since that's near the
   best and sets aside more. Should a tie show it?
3. **The list keeps no trace of a warning.** The same positions with `--catalog` and no strays give
   `perf 12¼`, which rests on the lone 22.9. The warning goes only to standard error. This is the
   open question in NOTES.md.
4. **`--catalog >> list` appends a whole report** for a tie or a poor fit, as the ticket asks.
5. **With every other hole lost, the gauge can be halved with no warning.** `0 3.2 6.4 9.6 12.8` with
   pitches from 1.7 to 3.3 gives `perf 6¼`. The owner has already accepted this.
6. **A list that's pasted twice can settle a tie.** At `-u 0.14`, `0 1.6 3.2 4.8` ties, but given
   twice it has a pitch chosen. The owner has already accepted this too.

One harmless oddity: a ± that's exact may still be rounded up. `0 0 1.6 1.6` with `-u 0.07
--min-pitch 1.4 --max-pitch 1.8` prints ± 0.0701 for a standard error of 0.07.

## 2027-01-06, at 5c7fe35

A second review of the same code, where the first didn't look. One small bug: the repeated row
above also happens without strays. I found no wrong choice of pitch or exit code, and no panic.

### What I tried

- 2,300 drawn edges of nine positions or more, up to a full stamp, with 0 to 3 strays, against a
  separate model. They had long tears, repeats, drift, a jump partway along, and readings rounded as
  coarsely as 0.25 mm. The exit codes, chosen pitches, counts of holes and lone holes all agreed, and
  each table's residuals matched its pitch. In about 20 ties the rows differed. In the 13 that I
  looked at, a pitch and its fraction scored the same for best, or a row was just a zone's end.
- 58,000 noisy scraps without strays, for repeated rows, and 6,000 exact rows at an end of the range.
  Each chosen pitch at an end got its warning.
- 40,000 edges of known gauge with `--catalog`, half of them nicked. Of 33,700 that got a line, 32
  left out the true quarter with no warning. Of those, 28 were 8 mm scraps and 29 were nicked.
- Input that only resembles positions: numbered lists, x and y columns, gaps, pixels and microns.
  Also odd spaces, terminal escapes, binary input, folders, pipes and repeated options.
- A full, closed or broken standard error, which doesn't change the catalog line or the exit code.
- Time, with up to 4,200 readings of a few holes, and with uncertainties and ranges far off the mark.
  The slowest run took 23 s, with `--min-pitch 0.001 --strays 3`.

### Bug: without strays too, a tie can list one pitch twice

    $ echo 0.05 1.95 3.9 | tmp/main -u 0.1 --min-pitch 0.7 --max-pitch 2.2
    No pitch chosen: 4 pitches can't be told apart at this uncertainty.

    Pitch (mm)   Gauge  Missing  RMS residual  Chi-square
        1.9250  10.390        0        0.0118         0.0
        0.9625  20.779        2        0.0118         0.0
        0.7000  28.571        4        0.1434         6.2
        0.7000  28.571        4        0.1434         6.2

The right answer is "3 pitches", with 0.7000 listed once, as it is with `--min-pitch 0.7001`.
SPEC.md's tie is between distinct pitches, and these two rows have the same figures, hole numbers
and residuals.

It isn't only at an end of the range. `1.0 3.6 7.3 9.1 11.0 14.7 16.2 18.0 20.3 21.7 23.7` with
`-u 0.15 --min-pitch 1.2 --max-pitch 2.2` lists 1.7786 twice. I saw a repeated row in 12 of 35,000
ties. The review above saw it only with strays, so a fix should be tried on these inputs too.

### For the owner to decide

README.md or NOTES.md allows each of these, and the review above doesn't list them. The options are
`-u 0.03 --min-pitch 1.2 --max-pitch 2.2`, except where others are given.

1. **A stamp that's coarser than the range gets double its gauge, with no warning.** `0 2.86 5.71
   8.57 11.43 14.29 17.14 20` is a whole edge of perf 7, and `--catalog` prints `perf 14`. The full
   report has a hint, "8 measured, 7 missing", but the line has none. Should there be a warning when
   exactly every other hole is missing?
2. **Two holes beyond a tear get no warning, where one would.** `0 1.6 3.2 4.8 22.9 24.5` is two
   pieces of perf 12½, the second out of step by 0.5 mm. `--catalog` prints `perf 12¼`. Without 24.5
   it warns of a lone hole. Should a pitch that rests on one long gap get the warning too?
3. **With strays, the quarter can turn on a near toss-up over which position is false.** `0.04 1.45
   2.86 4.24 5.72 8.31` with `--strays 1 --catalog` sets 8.31 aside, at a chi-square of 2.5, and
   prints `perf 14 to 14¼, 1 set aside`. Deleting 5.72 instead fits about as well, at 4.5, and gives
   `perf 14½ to 14¾`. The two are four standard errors apart, so they don't tie. The owner accepted
   six before there was a catalog line. Should the line cover both?
4. **A tie can count one dip as two pitches.** `1.4 3.3 4.7 6.3 7.7 9.2 10.7 13.7 15.3 17.0 19.0`
   with `-u 0.15 --min-pitch 1 --max-pitch 2` says "3 pitches". Two are 1.0448, with gauges of 19.142
   and 19.143 and the same hole numbers, since a rival may be just where its zone ends. Should rows
   that number the holes alike be merged?
