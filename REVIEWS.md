# Reviews

## 2027-01-08, of c19cc3f

I called the package from a program of my own, which isn't committed. I tried about 11,000 tanks
built from a known answer, with coarse and jittery gauges, slow pumps, uneven spacing and pauses, and
then pauses that end, gaps and dropouts. I tried 1,500 random plans on three clocks, shuffled, with a
refill added and with the order that they were told, and none broke rules 10 to 12 of NOTES.md.
Nothing panicked, and a million readings with a plan and an order took under 2 s.

Unless an input says otherwise, readings are hourly from hour 0, which is midnight on a Monday, the
cycle is daily in UTC, the limit is `:falls_to(0)`, and no smallest refill is given. "The shop" uses
30 an hour from 08:00 to 18:00. The times in answers are hours after the last reading.

### Bugs, worst first

**1. A little jitter hides a whole delivery, and a nearly empty tank needn't order.**
- Input: a tank falls by 1 an hour from 90 to 10, rises by 10 an hour for 8 hours, and falls by 1 an
  hour to 10 again, at hour 168. Its gauge reads 2 too high at hours 0, 6, 12 and so on.
- Right: about 160 used, 80 refilled, and empty in about 10 hours (rule 7). Each hour of the delivery
  is several times the jitter, and the whole is most of the tank. That's the answer without the
  jitter, and also with it if the 80 comes in one hour.
- Got: 80 used, no refill, `:not_approaching`, and `reorder` says `:not_needed`. Eight such
  deliveries in a month get no date either. About 100 of 7,800 simulated tanks got no date, nearly
  all of them with an 8-hour pump, and many of those were read every 5 or 15 minutes.

**2. Most of a recognized refill counts as negative use.**
- Input: as in 1, but the delivery is 17 in its first hour, and 9 in each of the next seven.
- Right: about 160 used and 80 refilled, and empty in about 10 hours. SPEC.md says that a recognized
  refill never counts as negative use. NOTES.md says that a gradual one goes on until the level falls
  back or gets no further for an hour, and this level rises every hour. 63 of 80 is no sliver.
- Got: one refill of 17, 97 used, `:not_approaching` and `:not_needed`.

**3. When use resumes after a pause, the early time can jump to long after the tank is dry.**
- Input: a tank begins at 7,520, uses 10 an hour for 720 hours, stands still for 284, and uses 10 an
  hour for 2 more, which leaves 300.
- Right: an early time of at most 30, and `:overdue` for a delay of 48 hours. README.md only lets
  the times be late "until a part of the cycle has passed", and two have.
- Got: an early time of 647, and nearly 25 days in which to order. It was 16 when the pause ended,
  and it's 29 an hour later.
- With `Cycle.weekly()` this lasts for days. The shop begins at 6,400 and opens on weekdays for four
  weeks. It's then shut until the Friday that begins at hour 1,104, and works that day. At 08:00 on
  Monday (hour 1,184) it has 100 left, which lasts 3.3 hours. The early time is 96, and an order
  that takes 48 hours isn't due until Wednesday.

**4. A three-day pause takes the date away, if it follows a gap that had a delivery in it.**
- Input: the shop goes from 9,300 to 300 in 720 hours. There's then no reading, or only named
  dropouts, until hour 1,008. From then to hour 1,080 it reads 1,500.
- Right: a date, with an early time of at most 114, which is what the old pattern gives (rule 8). The
  readings show it idle for one evening and for three days, and not during the gap.
- Got: `:not_approaching` and `:not_needed`. If the gap begins 12 hours sooner, at noon, the early
  time is 85.

### For the owner to decide

README.md or NOTES.md names each of these gaps, or a ticket asked for the rule, but they could hurt.

- **A pump that's slow is negative use, even on a perfect gauge.** Without its jitter, and with eight
  deliveries, the tank in bug 1 is `:not_needed` if it's given its true `smallest_refill` of 80, as
  README.md advises. By default, so is the shop with 400 left, if every six days it's open for four,
  is given 1,200 at 40 an hour, and is then idle. Should a long, steady rise be a refill?
- **Naming 0 makes an order far too small for a tank that runs dry.** One is filled to 400 each
  midnight, and uses 25 an hour until it's dry. After ten days, with 0 named, its regular refill is
  600. With that in the plan, an order that arrives in an hour, to last 30 days, is 200. With the
  true 400 it's 6,000.
- **One dropout at the limit takes away the date, the plans and the order.** The ticket's tank, with
  -1 named and read last, is `:reached` with 2,600 left. The ticket says to pass over that reading.
  This is the open question in NOTES.md.
- **A dead gauge can say `:not_needed` for ever.** A level that's steady for 100 hours, and then has
  1,900 hours of dropouts, needn't order. Only `passed_over` shows that anything is wrong.
- **A long weekend still makes a nearly empty tank safe, unless it's quite still.** A tank uses 10 an
  hour for 30 days, and is left with 300, which is 30 hours' worth. If it used 1 an hour for the last
  three days, all three times are 300. If it stood for four days and rose by 1 on three of them, it's
  `:not_needed`. If it stood for five days, lost 4, and stood for 12 hours, the early time is 156.
- **A cleanup that only runs on weekdays is offered as a daily one.** A disk rises from 800,000
  toward 1,000,000 by 1,000 an hour, and is cleaned of 24,000 at 02:00 on weekdays. At hour 624, as a
  Saturday begins, it's `:covered` with its regular refills. It's really full 176 hours later, which
  `Cycle.weekly()` gets exactly.

## 2027-01-08, again, of 79f028c

The code is as in the review above, so its findings stand, and I looked elsewhere. From a program of
my own, which isn't committed, I tried use and swings that are quicker than a part of the cycle, other
cycles, regular refills around clock changes, leaks, long gaps, and levels that turn round. Inputs
and times are given as above, and a disk's limit is `:rises_to(1_000_000)`.

These held up:
- 3,000 random histories gave the same totals, times and regular refills, with a plan of those, when
  they were turned upside down, moved by 5,000 weeks, or had readings sent twice.
- Of 2,400 disks with independent days and a nightly cleanup in the plan, at most 6% of any kind were
  full before the early time. README.md says that those odds weren't measured.
- All of 1,400 levels that rose for months and then fell for five days or more got a date.
- Nothing panicked. A million readings took under 1 s, or 12 s with `Cycle(1, 1m)`.

### Bugs, worst first

**1. A plan misses a nightly peak that's over within the hour, and is six weeks late.**
- Input: a disk begins at 850,000, grows by 1 a minute, and is read every 10 minutes until hour 720.
  Each night a job writes 100,000 from 02:00 to 02:10, and deletes it at 02:20. The plan is its
  `regular_refills()`, as README.md advises.
- Right: full in 122 hours, and about 35,000 to be freed to last 30 days. The readings show last
  night's peak at 991,890, and each peak 1,440 above the one before. The plan says 122 hours with
  `Cycle(144, 10m)`, and 123 if the job runs 50 minutes later. README.md names no such limit.
- Got: all three times are 1,130, and the order is 0. Its regular refill is 120,000. If the disk
  begins at 857,000, it's full tonight, in 2.2 hours, and all three times are 1,010. Readings every
  minute don't help, and nor does `Cycle.weekly()`.

**2. A quick, regular swing is taken for a trend, so the early time is far too late, or missing.**
- Input: a tank is read every minute, and at minute m its level is 700 - 10 * |m % 20 - 10| - m / 60,
  with the division rounded down. So it swings by 100 every 20 minutes, and loses 1 an hour. The last
  reading is at minute 10,090, which is a week and 10 minutes.
- Right: empty in 432 hours, which is the likely time that it was given 10 minutes before. README.md
  says that a slow trend under large swings is found soon, if the readings come at the same times in
  each cycle.
- Got: times of 1,246, 1,270 and 1,294, and an order that takes 48 hours is due a month after the
  tank is dry. If it loses 1 in two hours, it's empty in 1,032, but is `:not_needed` (rule 7).
- It also gives a date to a level that's going nowhere, against SPEC.md. At the same minutes,
  100 + 10 * |m % 20 - 10| never goes under 100, but gets times of 144, 168 and 192. Of 360 steady
  sine waves of 20, 30 or 60 minutes, read each minute for one week or four, 162 got a date, and a
  late time too. None with a period of 12 or 24 hours did.

**3. On a short cycle, a cleanup that comes less often is offered as a repeat, and covers the disk.**
- Input: a disk begins at 500,000, grows by 100 a minute, and is cleaned of 8,000 every 90 minutes.
  It's read every minute until minute 4,350, and the cycle is an hour, `Cycle(60, 1m)`.
- Right: no regular refill, since README.md says that "a cleanup that comes less often than the cycle
  isn't found". With its real cleanups, the disk is full in 667 hours.
- Got: a repeat of 8,000 in every hour. With that it's `:covered`, and the order for 60 days is 0.
  README.md's "give or take an hour" allows this, so its two rules conflict.

### For the owner to decide

README.md or NOTES.md names each of these gaps, or gives the rule behind it, but they could hurt.

- **Use past the limit is never learned, though the limit may only be a warning line.** With
  `:rises_to(800_000)`, a disk grows by 100 an hour for 30 days, up to that line. It then grows by
  2,000 an hour for five days, and is cleaned to 700,000. At that pace it's back in 50 hours, but all
  three times are 1,000. Should steps count if the level goes on moving past the limit?
- **A regular refill counts twice if tonight's came early, or is under way.** A disk begins at
  850,000, grows by 1,000 an hour, and is cleaned of 21,600 at 04:00. On the 31st night that comes at
  02:00. At 03:00 it's offered again for 04:00, so the early time is 961, and not 745. If the cleanup
  always runs from 02:00 to 06:00, the early time at 04:00 is 841, and not 765.
- **One old spike hides a leak for over a day.** A tank uses 10 an hour for 30 days, and 2,000 more in
  one hour of the 11th. It then leaks, at 100 an hour in all, and has 4,800 left, which is 48 hours'
  worth. The early time is 146 after 12 hours of that, and 84 after 24. Without the spike it's 48.
- **A runaway is averaged over its first hour, however often it's read.** A disk that's read every
  minute grows by 10 a minute for ten days, and then by 5,000 a minute. Five minutes later it has
  100,000 left, which is 20 minutes' worth. The early time is 3.9 hours.
- **A first day's load is never forgotten.** A disk begins at 10,000, takes 20,000 an hour for a day,
  and then exactly 40 an hour for 90 days. That leaves 10,590 hours, but the likely time is 1,633,
  and the early one 253. It errs on the safe side, but isn't that "a clear change of pace"?
