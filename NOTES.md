# Notes

## Open questions
- SPEC.md promises exact accounts "for whole-number readings", and doesn't say what becomes of
  others. Here every level is a whole number, and a fractional one is first rounded to a smaller
  unit that the caller picks. Should a reading hold a float instead?
- SPEC.md doesn't say how early "early" is. Here the limit should come before the early time about
  once in 20 forecasts, and after the late time as often. Should the caller choose those odds?

## Rules that must always hold
1. A recognized refill never counts as negative use.
2. My use and my refills account exactly for the change in my level.
3. The early time is never after the likely one, nor the likely time after the late one, and none
   of them is before my last reading.
4. I'm given no date when my level isn't approaching its limit.
5. If I reorder by the moment that I'm given, my delivery arrives by the early time.
6. If my level is already at its limit, I'm told so.
