# Notes

## Open questions about the spec
- **What if even the best pitch fits badly?** The spec only refuses on a tie, so the pitch is still
  reported, but with a warning and an exit code of its own.
- **What does the uncertainty mean?** It's taken as one standard deviation, the same for every hole.

## Rules that must always hold
1. Moving the ruler's zero never changes the estimate.
2. Missing holes never stretch the estimate. They may leave a tie, but never a wider pitch.
3. I'm never given one pitch when a distinct one in my range fits as well. I'm shown both.
4. A pitch is never chosen while its half is in my range too.
5. When one pitch clearly fits best, I get it, and it's inside the range that I gave.
6. The residuals are how far each of my holes really lies from its ideal place.
