# Notes

There's no open question about the spec.

## Rules that must always hold
1. A recognized refill never counts as negative use, and never hides a fall that my readings show,
   if that's as large as the smallest refill.
2. My use and my refills account exactly for the change in my level.
3. The early time is never after the likely one, nor the likely time after the late one, and none
   of them is before my last reading.
4. If my level is already at its limit, I'm told so, even by a dropout that no believed reading has
   followed. This comes before rules 5 and 9.
5. If my level is approaching its limit, or has paused for under 14 days on the way, I'm given a
   date, and never told that I needn't order, unless it would last past the year 9999, with my
   plan's refills if I give any. A level that drifts away hasn't paused.
6. I'm given no date when my level isn't approaching its limit.
7. If I reorder by the moment that I'm given, my delivery arrives by the early time. If I add the
   amount that I'm told to my plan, and it isn't too late, I have no early time sooner than I asked.
8. A plan begins with my forecast's times. No expected refill makes one sooner, and one that comes
   after my early time never moves that.
9. Dropouts are as if they'd never been taken. So they never count as use or as a refill, and "my
   readings" and "my last reading" leave them out, here and below.

## Other rules that a user would notice
SPEC.md and README.md give the rest.

**Use and refills**
- A move toward the limit is use, however sudden it is. A setback that's too small to be a refill
  cancels use, so jitter doesn't add up, and a part's rate can be negative.
- Unless the caller gives a size, a setback that's too small to be sure of is a refill if it exceeds
  one and a half usual moves, any jitter that the gauge shows, and either eight usual moves or 2% of
  the range.
- A setback that's smaller still is a refill by its timing, if it's just before or after a refill,
  or if it's over 2% of the range and takes under a tenth as long as the usual step of use. But it
  has to be over 2, and over twice every other small setback and every spurt of use that's as brief.
- A gradual refill is one step in the ledger, if part of it would otherwise count as negative use.
  It ends once the level has fallen back by the smallest refill, or has got no further for an hour.
  So with the caller's size, it takes in however slow a start or end.
- Without that size, it's looked for within an hour of each refill among readings an hour apart,
  counted from the first. One that's under the smallest refill lowers that to its own size, unless
  it's within four times as much as the level goes both ways in the usual hour.
- A long rise ends if the level falls back by as much as one has to gain. A smaller fall that's as
  large as the smallest refill is still use, by rule 1, and cuts it into two refills. Any other is
  jitter, and the use before and after the rise has to be more than that, but needn't be right
  beside it.
- A swing is regular once it has lasted three cycles, and for nine tenths of that time each one has
  taken from two thirds to one and a half times the usual period. By default, its rises aren't long
  rises if it comes hourly or more often, or they take over a third of each swing, whatever their
  share of the history. If it takes 8 hours or less, they aren't gradual refills either. A rise
  that's over a quarter larger than the swing still may be.

**The pattern**
- Rates are only learned from what README.md calls ordinary steps, though the ledger has the others.
- A reading that repeats the one before it exactly is accepted, and doesn't change the times.
- A part of the cycle that was never watched gets the overall rate.
- If the readings come at the same times in each cycle, and the level keeps easing back or being
  refilled, each of those times counts equally toward the rates, wherever the history begins and
  ends.
- Within a part that has a regular peak, all three times follow the one of the last three cycles in
  which it was highest. `rates` and `expected_use` don't show that. Use that's only uneven within a
  part is no peak, unless the level is refilled twice in five cycles, or eases back by half as much.
- A part is busy if its rate is positive, and more than a tenth above the average.
- The earlier half of the history is forgotten if the level drifted away in the later half, which is
  never less than three cycles. That takes three setbacks or more, and a net move away of over twice
  any run toward the limit. So daily levels of 1000, 900, 901 and so on to 929 get no date. A level
  that only stands still after one use keeps its date, since use may come in rare bursts.

**The times**
- Until three cycles have been seen, busy hours count as uncertainty, and widen the early and late
  times.
- Growth is the slope of a straight line through the cycles' use, plus half its standard error,
  which at most doubles it. Spells are measured by how each cycle's use follows the last one's.
  Neither ever makes the early time later, so shrinking use isn't counted on.
- If the rates give no date, but net use is over twice as much as the level ever eased back, the
  average pace gives both the early and the likely time, and there's no late one.
- A surge is use that's over one and a half times as fast as in each earlier period of its length.
- If only a surge or the habit before a pause gives a date, it gives the likely time too, and
  there's no late one.

**Pauses**
- A level stands still if it keeps to a band three times as wide as its jitter. That's its largest
  setback in that time, or the most that it went both ways in its last cycle, and at least 1. If it
  jitters, over half of the use that its old pattern expected has to be missing too.
- Jitter hides just when a pause began, so it may run over by as long as the old pattern takes to
  use up the jitter, and at most a cycle.
- A pause isn't a change of pace. The likely and late times come from the old habit and the pause
  together.
- The three cycles after a pause leave out the time around refills, as its 14 days do. If use pauses
  again within them, the habit before the first pause still counts, during the second one and for
  three cycles after it.
- A stillness with jitter in it is forgotten once use ends it, unless a cycle of use came before it.

**Plans**
- An expected refill never lowers a level that's already beyond the full level. It's all lost.
- Heavy and light use are reckoned afresh from a refill that fills the tank, since what was used
  before it no longer matters. Growth and jitter still count.
- A repeat comes when the cycle's clock first reaches its time. So it comes once in an hour that's
  repeated, and at the change itself in one that's skipped.
- A bad plan or arrival is refused even if the forecast has no date.
- An order "won't fit" if no whole number of 64 bits is large enough, even with no full level. So
  does a late one that wouldn't fit at the early time.
- A regular refill's earlier ones are those that ended nearest to one and two cycles before it, by
  the cycle's clock, and the later one in a tie. It's left out if its amount would be under 1, and
  there are none without a pattern. They're listed soonest first.
