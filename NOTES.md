# Notes

## Open questions about the spec
None.

## Rules that must always hold
1. Moving the ruler's zero never changes the estimate.
2. Missing holes never stretch the estimate. They may leave a tie, but never a wider pitch. This
   can't hold for an edge whose true pitch is out of range, or fits worse than the noise limit. But
   for any noise, if the true pitch is in my range, a chosen pitch is less than twice as wide.
3. I'm never given one pitch when a distinct one in my range fits as well. I'm shown both.
4. A pitch is never chosen while its half is in my range too.
5. When one pitch clearly fits best, I get it, and it's inside the range that I gave.
6. The residuals are how far each of my holes really lies from its ideal place.
7. Whenever a chosen pitch has a lone hole I'm warned of it, and never otherwise, wherever the
   ruler's zero is.
8. A tie always shows the residuals of a pitch whose printed chi-square is the lowest, and of its
   widest pitch.
9. With `--strays N`, if at most N positions are false, and the true ones fit a pitch in my range
   within their noise limit, a chosen pitch is never far from it.
10. No more are set aside for a chosen pitch than it takes to fit, and its figures are those I'd get
    by deleting the marked positions myself.
11. Neither the ruler's zero nor the order of my positions changes which are set aside.
12. `--catalog` never changes which pitch is chosen, whether there's a tie, or the exit code.
13. With `--catalog`, the quarter that's nearest to the estimated gauge is always the value given,
    or is within the two given, ends included.
14. A chosen pitch gets the warning that a wider one fits as well just when it has three or more
    measured holes, all a multiple of some number over 1 apart.
15. A tie lists the best pitch and at least one other, and no pitch twice. A rival goes unlisted
    only where a row stands for it.

## Other rules
The owner has decided these:
- If even the best pitch fits badly, it's still reported, but with a warning and an exit code of its
  own.
- The uncertainty is one standard deviation, the same for every hole.
- The input is limited, to keep the arithmetic exact or finite and the search within memory.
  Anything past these is refused:
  - A position is a plain decimal, within ±10^12 mm, with at most 20 places.
  - The uncertainty and the pitches are from 0.000001 to 1,000,000 mm.
  - The edge is at most 100,000 times the smallest pitch.
- "Never stretch" has the two exceptions in rule 2. So if every other hole is lost and only the
  double is in range, the double is reported.
- The side of the best pitch's own dip is distinct from half a hole on, even if it numbers the holes
  the same way. So the perfect row `0 1.6 3.2 4.8` ties with 1.3714 at an uncertainty of 0.17.
- A nearer pitch is distinct from six standard errors on. So with a stray hole, a chosen pitch may
  have an equal that's just under six away.
- A repeated position is a new measurement. Positions that fall on the same hole count as separate
  measurements of it, and as one hole.
- The warning of a lone hole comes after any others, just before the table. The one for holes that
  are all a multiple apart comes after all but that.
- Warnings that go with a catalog line go to standard error, and the line has no mark of them.
- A long tie's fourth column of residuals goes by the lowest chi-square, also with strays. So the
  best reading may have a row but no residuals.

The rest are the builder's choices:
- It takes at least two positions. They're refused if the best fit puts them all on one hole, even
  if other pitches tie with it.
- A line, and so a comment, ends at LF, CR, CR LF, a vertical tab, a form feed, or Unicode's line or
  paragraph separator.
- A comma doesn't separate positions, so that a decimal comma is refused and not misread.
- A tie's rivals are first found as the best for each whole number of holes more or fewer along the
  edge, and the best nearer one on each side. A rival that isn't moved may be the pitch just where
  its zone begins or ends.
- A rival that's short of half a hole from a row by less than a billionth of a hole counts as half a
  hole away. That's room for the arithmetic's rounding.
- With `--strays`, a zone's rival is sought at the fewest strays that let anything there fit. So a
  nearer zone gives its outer end, which is far, only if that's its best reading. The far zone that
  shares that end always gives it or something better.
- A rival may keep positions that are all on one hole. Only the best reading is refused for that.
  Such a rival fits every pitch alike, so it isn't moved, and its row stands for any pitch that's
  under half a hole from it.
- The limit on the edge's length counts every position, even one that could be set aside.
- A tie in which nothing fits gets the poor-fit warning, and still exits with 1.
- A chosen pitch at an end of the range gets a warning, which doesn't change the exit code.
- Two holes are given one degree of freedom in the test for a tie. The percentile is an
  approximation that's high by up to about 0.35.
- With `--catalog`, an end that's under an exact middle by less than a trillionth of the gauge, and
  less than a standard error, goes up with it. That's room for the arithmetic's rounding.
- Lengths have four decimal places, or up to eight for a finer uncertainty. A ± that's within a
  trillionth of itself of a value in those places prints as that value. Any other is rounded up.
