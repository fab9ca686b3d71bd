# Notes

## Open questions about the spec
None.

## Rules that must always hold
1. Neither the ruler's zero nor the order of my positions changes the estimate, which positions are
   set aside, or the warnings.
2. Missing holes never stretch the estimate. They may leave a tie, but never a wider pitch. This
   can't hold for an edge whose true pitch is out of range, or fits worse than the noise limit. But
   for any noise, if the true pitch is in my range, a chosen pitch is less than twice as wide.
3. When one pitch clearly fits best, I get it, and it's inside the range that I gave. I'm never
   given one when a distinct one in my range fits as well, as its half always does.
4. A tie lists the best pitch and at least one other, and no pitch twice. A rival goes unlisted only
   where a row stands for it. The tie shows the residuals of its widest pitch, and of one whose
   printed chi-square is the lowest.
5. The residuals are how far each of my holes really lies from its ideal place.
6. A chosen pitch is warned of a lone hole just when it has one. It's warned that a wider pitch fits
   as well just when it has three or more measured holes, all a multiple of some number over 1
   apart.
7. With `--strays N`, if at most N positions are false, and the true ones fit a pitch in my range
   within their noise limit, a chosen pitch is never far from it.
8. No more are set aside for a chosen pitch than it takes to fit, and its figures are those I'd get
   by deleting the marked positions myself.
9. `--catalog` never changes the pitch, a tie or the exit code. The quarter that's nearest to the
   gauge is always the value given, or is within the two given, ends included.

## Other rules
The owner has decided these:
- The input is limited, to keep the arithmetic exact or finite and the search within memory.
  Anything past these is refused:
  - A position is a plain decimal, within ±10^12 mm, with at most 20 places.
  - The uncertainty and the pitches are from 0.000001 to 1,000,000 mm.
  - The edge is at most 100,000 times the smallest pitch.
- If every other hole is lost and only the double is in range, the double is reported.
- The side of the best pitch's own dip is distinct from half a hole on, even if it numbers the holes
  the same way. So the perfect edge `0 1.6 3.2 4.8` ties with 1.3714 at an uncertainty of 0.17.
- Several positions on one hole count as one measured hole.
- Warnings come just before the table, in this order: a poor fit, an end of the range, holes that
  are all a multiple apart, and a lone hole. A poor fit can get any of the others.
- Under a tiny `--min-pitch`, distinct rows may print the same pitch.
- Two comparisons leave room for the arithmetic's rounding:
  - A ± that's within a trillionth of itself of a printed value prints as that value.
  - A rival that's short of half a hole from a row by less than a billionth of a hole counts as half
    a hole away.

The rest are the builder's choices:
- It takes at least two positions. They're refused if the best fit puts all that it keeps on one
  hole, even if other pitches tie with it.
- A rival may keep positions that are all on one hole. It then fits every pitch alike, so it isn't
  moved, and its row stands for any pitch that's under half a hole from it.
- The limit on the edge's length counts every position, even one that could be set aside.
- A line, and so a comment, ends at LF, CR, CR LF, a vertical tab, a form feed, or Unicode's line or
  paragraph separator.
- A comma doesn't separate positions, so that a decimal comma is refused and not misread.
- A rival that isn't moved may be the pitch just where its zone begins or ends.
- With `--strays`, a zone's rival is sought at the fewest strays that let anything there fit. So a
  nearer zone gives its outer end, which is far, only if that's its best reading. The far zone that
  shares that end always gives it or something better.
- A tie in which nothing fits gets the warning of a poor fit, and exits with 1.
- Two holes are given one degree of freedom in the test for a tie. The percentile is an
  approximation that's high by up to about 0.35.
- With `--catalog`, an end that's under an exact middle by less than a trillionth of the gauge, and
  less than a standard error, goes up with it. That's room for the arithmetic's rounding too.
- Lengths have four decimal places, or up to eight for a finer uncertainty.
