# Reviews

## 2027-01-08, of c19cc3f

I called the package from a program of my own, which isn't committed. I tried about 11,000 tanks
built from a known answer, with coarse and jittery gauges, slow pumps, uneven spacing and pauses, and
then pauses that end, gaps and dropouts. I tried 1,500 random plans on three clocks, shuffled, with a
refill added and with the order that they were told, and none broke rules 10 to 12 of NOTES.md.
Nothing panicked, and a million readings with a plan and an order took under 2 s.

Unless an input says otherwise, readings are hourly from hour 0, which is midnight on a Monday, the
cycle is daily in UTC, the limit is `:falls_to(0)`, and no smallest refill is given. "The shop" uses
30 an hour from 08:00 to 18:00. The times in answers are hours after the last reading.

### Bugs, worst first

**1. A little jitter hides a whole delivery, and a nearly empty tank needn't order.**
- Input: a tank falls by 1 an hour from 90 to 10, rises by 10 an hour for 8 hours, and falls by 1 an
  hour to 10 again, at hour 168. Its gauge reads 2 too high at hours 0, 6, 12 and so on.
- Right: about 160 used, 80 refilled, and empty in about 10 hours (rule 7). Each hour of the delivery
  is several times the jitter, and the whole is most of the tank. That's the answer without the
  jitter, and also with it if the 80 comes in one hour.
- Got: 80 used, no refill, `:not_approaching`, and `reorder` says `:not_needed`. Eight such
  deliveries in a month get no date either. About 100 of 7,800 simulated tanks got no date, nearly
  all of them with an 8-hour pump, and many of those were read every 5 or 15 minutes.

**2. Most of a recognized refill counts as negative use.**
- Input: as in 1, but the delivery is 17 in its first hour, and 9 in each of the next seven.
- Right: about 160 used and 80 refilled, and empty in about 10 hours. SPEC.md says that a recognized
  refill never counts as negative use. NOTES.md says that a gradual one goes on until the level falls
  back or gets no further for an hour, and this level rises every hour. 63 of 80 is no sliver.
- Got: one refill of 17, 97 used, `:not_approaching` and `:not_needed`.

**3. When use resumes after a pause, the early time can jump to long after the tank is dry.**
- Input: a tank begins at 7,520, uses 10 an hour for 720 hours, stands still for 284, and uses 10 an
  hour for 2 more, which leaves 300.
- Right: an early time of at most 30, and `:overdue` for a delay of 48 hours. README.md only lets
  the times be late "until a part of the cycle has passed", and two have.
- Got: an early time of 647, and nearly 25 days in which to order. It was 16 when the pause ended,
  and it's 29 an hour later.
- With `Cycle.weekly()` this lasts for days. The shop begins at 6,400 and opens on weekdays for four
  weeks. It's then shut until the Friday that begins at hour 1,104, and works that day. At 08:00 on
  Monday (hour 1,184) it has 100 left, which lasts 3.3 hours. The early time is 96, and an order
  that takes 48 hours isn't due until Wednesday.

**4. A three-day pause takes the date away, if it follows a gap that had a delivery in it.**
- Input: the shop goes from 9,300 to 300 in 720 hours. There's then no reading, or only named
  dropouts, until hour 1,008. From then to hour 1,080 it reads 1,500.
- Right: a date, with an early time of at most 114, which is what the old pattern gives (rule 8). The
  readings show it idle for one evening and for three days, and not during the gap.
- Got: `:not_approaching` and `:not_needed`. If the gap begins 12 hours sooner, at noon, the early
  time is 85.

### For the owner to decide

README.md or NOTES.md names each of these gaps, or a ticket asked for the rule, but they could hurt.

- **A pump that's slow is negative use, even on a perfect gauge.** Without its jitter, and with eight
  deliveries, the tank in bug 1 is `:not_needed` if it's given its true `smallest_refill` of 80, as
  README.md advises. By default, so is the shop with 400 left, if every six days it's open for four,
  is given 1,200 at 40 an hour, and is then idle. Should a long, steady rise be a refill?
- **Naming 0 makes an order far too small for a tank that runs dry.** One is filled to 400 each
  midnight, and uses 25 an hour until it's dry. After ten days, with 0 named, its regular refill is
  600. With that in the plan, an order that arrives in an hour, to last 30 days, is 200. With the
  true 400 it's 6,000.
- **One dropout at the limit takes away the date, the plans and the order.** The ticket's tank, with
  -1 named and read last, is `:reached` with 2,600 left. The ticket says to pass over that reading.
  This is the open question in NOTES.md.
- **A dead gauge can say `:not_needed` for ever.** A level that's steady for 100 hours, and then has
  1,900 hours of dropouts, needn't order. Only `passed_over` shows that anything is wrong.
- **A long weekend still makes a nearly empty tank safe, unless it's quite still.** A tank uses 10 an
  hour for 30 days, and is left with 300, which is 30 hours' worth. If it used 1 an hour for the last
  three days, all three times are 300. If it stood for four days and rose by 1 on three of them, it's
  `:not_needed`. If it stood for five days, lost 4, and stood for 12 hours, the early time is 156.
- **A cleanup that only runs on weekdays is offered as a daily one.** A disk rises from 800,000
  toward 1,000,000 by 1,000 an hour, and is cleaned of 24,000 at 02:00 on weekdays. At hour 624, as a
  Saturday begins, it's `:covered` with its regular refills. It's really full 176 hours later, which
  `Cycle.weekly()` gets exactly.
