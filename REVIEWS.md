# Reviews

## 2027-01-06, at d5922ff

One small bug, in how a tie is listed. I found no wrong choice of pitch, exit code or catalog line,
and no panic.

### What I tried

- 12,000 drawn edges of up to eight positions, with 0 to 3 strays, against a separate model that
  tries every numbering and every set to keep. The exit codes all agreed, as did each chosen pitch,
  its residuals, its count of strays, its lone hole and its catalog line. A tie's rows differed only
  where two readings score the same, or where a zone is just the range's end.
- 24,000 more, a third of them at extreme scales. The rest were shuffled, mirrored, and run again
  with their strays deleted. Another 2,000 had the true pitch at or just past an end of the range.
- Time, on perfect, noisy and repeated rows of up to 1,000 holes, and with one position mistyped as
  up to 99 m. The slowest run took 23 s, with `--strays 3`.
- Odd numbers, options and encodings, a file cut short or reached through a link, a full or closed
  output, a report fed back in, and the 23 given cases.

### Bug: with strays, a tie can list one reading twice

    $ echo 4.5 9.0 10.5 15.0 18.0 21.0 | tmp/main -u 0.02 --min-pitch 1 --max-pitch 2.5 --strays 2
    No pitch chosen: 3 pitches can't be told apart at this uncertainty.

    Pitch (mm)   Gauge  Missing  Strays  RMS residual  Chi-square
        1.5000  13.333        6       0        0.0000         0.0
        1.0000  20.000        9       2        0.0000         0.0
        1.0000  20.000        9       2        0.0000         0.0

The right answer is "2 pitches", with 1.0000 listed once. SPEC.md's tie is between distinct pitches,
and these two rows have the same pitch, the same strays and the same hole numbers. The program counts
it twice, and gives it two columns of residuals.

Noisy edges do it too. `1.61 3.17 9.58 14.42 16.00 17.59 19.21 22.40` with `-u 0.02 --min-pitch 1
--max-pitch 4 --strays 3` lists 3.2063 twice, and so has no room for the residuals of 1.0670.

I saw repeated rows in about one of 1,000 drawn edges, always with strays. Each was a real tie.

### For the owner to decide

README.md or NOTES.md allows each of these, but each could hurt a user. The options are
`-u 0.03 --min-pitch 1.2 --max-pitch 2.2`, except where others are given.

1. **One nick can put a wrong quarter in the list, with no warning.** `0 1.6 3.2 4.8 6.4` is perf
   12½. Add a nick at `11`, and `--catalog` prints `perf 12¾` and exits with 0, even with
   `--strays 1`. The nick isn't lone, and the noise limit lets it in. Should a pitch that rests this
   much on one position get a warning?
2. **A tie with strays may leave the true pitch out.** `0 1.6 3.2 4.8 22.9` with `--strays 1` lists
   1.6385 and 1.5819. It doesn't list 1.6000, which fits perfectly without 22.9, since that's near the
   best and sets aside more. Should a tie show it?
3. **The list keeps no trace of a warning.** The same positions with `--catalog` and no strays give
   `perf 12¼`, which rests on the lone 22.9. The warning goes only to standard error. This is the
   open question in NOTES.md.
4. **`--catalog >> list` appends a whole report** for a tie or a poor fit, as the ticket asks.
5. **With every other hole lost, the gauge can be halved with no warning.** `0 3.2 6.4 9.6 12.8` with
   pitches from 1.7 to 3.3 gives `perf 6¼`. The owner has already accepted this.
6. **A list that's pasted twice can settle a tie.** At `-u 0.14`, `0 1.6 3.2 4.8` ties, but given
   twice it has a pitch chosen. The owner has already accepted this too.

One harmless oddity: a ± that's exact may still be rounded up. `0 0 1.6 1.6` with `-u 0.07
--min-pitch 1.4 --max-pitch 1.8` prints ± 0.0701 for a standard error of 0.07.
