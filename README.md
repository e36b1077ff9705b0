# untilempty

This Stet package tells you how long is left before a level reaches its limit, such as a disk that's
filling or a tank that's draining. You give it timed readings of the level. It separates ordinary
use from refills, learns which hours are busy, and gives an early, a likely and a late time for
reaching the limit. It can also say when to reorder, try a plan of deliveries or cleanups, and work
out how much to order. It uses no ports, so it reads no files and doesn't even look at the clock.

Its bookkeeping and the order of its times are [proved](#whats-proved). The times themselves are
estimates, which are [only tested](#whats-only-tested), so read
[What could leave you dry](#what-could-leave-you-dry) before you rely on them.

## Your first forecast

Make a program and add this package to it.

```sh
stet new tank tool empty
cd tank
stet add PATH/TO/THIS/FOLDER local/untilempty
```

Then put this in src/main.stet. It forecasts a tank that was read once a day for a week, and asks
when to order a delivery that takes 72 hours.

```stet
import local/untilempty { Reading, forecast }

fn main() {
  monday = Moment.from_seconds(1_799_020_800)
  liters = [400, 352, 299, 251, 900, 848, 801]
  readings = List.filled_by(7, day => Reading { at: monday + 24h * day, level: liters[day] })

  tank = forecast(readings, :falls_to(0))
  Console.print("used {tank.ledger.total_used()}, refilled {tank.ledger.total_refilled()}")
  if tank.outlook is :approaching(times) { Console.print("likely empty at {times.likely}") }

  match tank.reorder(72h, now: readings[6].at) {
    :due_by(deadline) => Console.print("order by {deadline}")
    :overdue => Console.print("order now")
    :not_needed => Console.print("no need to order")
    :unknown => Console.print("take more readings")
  }
}
```

Run it with `stet run`, and it prints this.

```text
used 248, refilled 649
likely empty at 2027-01-26T03:34:50.322581Z
order by 2027-01-22T05:15:58.723140Z
```

[demo/main.stet](demo/main.stet) is a longer example, which charts a bakery's busy hours. You can
run it from this folder with `stet run demo/main.stet`.

## What goes in

`forecast(readings, limit, cycle, smallest_refill, dropout_levels)` needs only its first two
arguments.

| Argument | What it is |
|-|-|
| `readings` | These are times and whole-number levels, oldest first, at any spacing. It takes three or more to give a date. For a fractional gauge, pick a smaller unit: `whole_units(41.73, 1000)` is 41730. The call fails with `BadReading` if a time is out of order, has two different levels, or is outside the years 0 to 9999. |
| `limit` | This is `:falls_to(level)` for a tank, or `:rises_to(level)` for a disk. |
| `cycle` | This is the period over which use repeats. It's `Cycle.daily()` by default, and may be `Cycle.weekly()` or your own, such as `Cycle(3, 8h, offset: 6h)` for three shifts. A cycle is cut into *parts*, which are hours in the first two. It's in UTC unless you pass it a `time_zone`, whose clock changes it then follows. |
| `smallest_refill` | This is the smallest move away from the limit that's a refill. If the level gains that much from one reading to the next, that step is a refill, and if it does within an hour, over however many readings, the whole rise is. A disk's cleanup is a refill too. By default it's worked out from the readings, so set it if you know it, and above all if your top-ups are small. But leave it out if your pump takes over an hour to deliver that much. |
| `dropout_levels` | These are the levels that your gauge reports when it fails, in any order. By default there are none. See [A gauge that fails](#a-gauge-that-fails). |

This page mostly speaks of a tank, so a level *rises* when it moves away from its limit, and *runs
dry* when it reaches it. For a disk, it's all upside down. *Jitter* is the gauge's own small wobble.

## What comes out

| Part of a `Forecast` | What it has |
|-|-|
| `outlook` | If there's a date, this is `:approaching(times)`, with `early`, `likely` and `late`. `late` is none if the limit may well never be reached. Otherwise it's `:reached`, `:not_approaching`, `:too_distant` (after the year 9999) or `:too_few_readings`. |
| `reorder(delay, now)` | This gives `:due_by(moment)`, the last moment at which an order arrives by the early time, or else `:overdue`, `:not_needed` or `:unknown`. |
| `ledger` | This has the `steps` between readings, `refills()`, `total_used()`, `total_refilled()`, and the `smallest_refill` that was applied. A gradual refill may be one step across many readings, so go by a step's `from` and `to`, and not its index. |
| `pattern` | This has the use per hour in each part of the cycle as `rates`, with `busy_parts()`, `average_rate()`, `expected_use(from, to)`, and `since`, the oldest reading that it was learned from. |
| `passed_over` | This lists the index of each dropout among all the readings that you gave, in order. |
| `basis` | Plans are tried against this. There's nothing in it to read. |

A forecast's times suppose that there are no more refills or cleanups. For those, see
[Planning ahead](#planning-ahead). The times are counted from the last reading, so if that's old
they may have passed, and `reorder` then says `:overdue`.

## A gauge that fails

A gauge that reads 0 for a moment looks like a great deal of use and then a refill. So name the
levels that yours reports when it fails. To try this, add it at the end of `main` in the first
example.

```stet
var faulty = copy readings
faulty[2].level = 0
faulty[5].level = 65_535

mended = forecast(faulty, :falls_to(0), dropout_levels: [0, 65_535])
Console.print("passed over {mended.passed_over}")
Console.print("used {mended.ledger.total_used()}, refilled {mended.ledger.total_refilled()}")
```

```text
passed over [2, 5]
used 248, refilled 649
```

A reading with exactly one of those levels is a *dropout*, and is passed over, however many come in
a row. The rest of the forecast, with its plans, orders and regular refills, is worked out from the
other readings. So elsewhere on this page, "readings" and "the last reading" leave dropouts out,
except that a dropout can be a `BadReading` like any other.

A dropout at or past the limit gives `:reached`, until a believed reading comes after it. A tank
that's really dry reads 0 too, and you have to be told. If `passed_over` ends with your last index,
it may only be the gauge, so take another reading or go and look.

## Planning ahead

To try a plan, add this at the end of `main` too, and import `Plan` and `Refill` beside `Reading`.
The tank holds 1,000 liters, and 800 are booked for ten days' time.

```stet
now = readings[6].at
plan = Plan { refills: [Refill { at: now + 10 * 24h, amount: 800 }], full_level: 1000 }

planned = tank.with_plan(plan)
if planned is :approaching(times) { Console.print("may be empty at {times.early}") }
if planned.reorder(72h, now) is :due_by(deadline) { Console.print("order again by {deadline}") }

match tank.order_size(plan, arrival: now + 25 * 24h, until: now + 40 * 24h) {
  :amount(size) => Console.print("order {size}")
  :too_late(size) => Console.print("order {size}, and have it come sooner")
  :wont_fit => Console.print("one delivery can't last that long")
  :reached | :too_few_readings => Console.print("there's no forecast to go by")
}
```

```text
may be empty at 2027-02-08T00:39:24.795619Z
order again by 2027-02-05T00:39:24.795619Z
order 574
```

For a disk with a nightly cleanup, try `disk.with_plan(Plan { refills: disk.regular_refills() })`.

| Name | What it is |
|-|-|
| `Refill { at, amount, repeats }` | It comes once, or if it `repeats`, from then on once in every cycle, by the cycle's clock. One that's due by the last reading isn't counted, though its later repeats are. |
| `Plan { refills, full_level }` | The refills are in any order. If there's a full level, no refill takes the level beyond it, and the excess is lost. |
| `with_plan(plan)` | This gives `:approaching(times)`, which says when the limit is first reached under heavy, usual and light use. A refill only helps a time that it comes by, and one at that very moment is in time. `likely` and `late` are none if they don't come by the year 9999, and if `early` doesn't, you're `:covered`. If the forecast has no date, you get its answer. Any of these has `reorder(delay, now)`. |
| `order_size(plan, arrival, until)` | This gives `:amount(n)`, the least that leaves no early time before `until`, which is 0 if you need nothing. If it's needed and would arrive after the early time, it's `:too_late(n)`, sized as if it came at the early time. Otherwise it's `:wont_fit` if no amount is enough, `:reached` or `:too_few_readings`. |
| `regular_refills()` | This gives a repeat for each refill that ended under a cycle ago, and also one and two cycles before that, give or take an hour. Its amount is the least of the three, each with the use that it hid. Back-to-back refills count as one. No plan has these unless you put them in. |

`with_plan` and `order_size` fail with `BadPlan` for an amount under 1, a full level at or past the
limit, or an arrival that isn't after the last reading.

## How far to trust it

### What could leave you dry

In these cases you may be told that you needn't order, or be given an early time that's too late.
The sections below give the details.

- **A delivery is too slow to be seen as a refill.** It then cancels your use, and can take your
  date away. See [Refills](#refills).
- **A cleanup that comes less often than the cycle is offered as a repeat,** and makes a disk seem
  covered. See [Regular refills](#regular-refills).
- **Your gauge has died, or you named 0 as a dropout and the tank really runs dry.** See
  [Dropouts](#dropouts).
- **Use comes back after a long stop, or after a few days that were slow but not still.** See
  [Pauses](#pauses).
- **A leak has only just begun, an old spike hides it, or the fast use came past the limit.** See
  [Changes of pace](#changes-of-pace).
- **A brief peak falls between readings, or a swing hides a slow trend.** See
  [Swings and peaks](#swings-and-peaks).
- **You're unlucky.** In simulations, 1% to 17% of tanks ran dry before the early time. See
  [The odds](#the-odds).

### Refills

A rise that isn't found to be a refill counts as negative use. That makes the times too late, and a
nearly empty tank may be told that it needn't order.

- If you give `smallest_refill`, a pump that never gains that much in an hour counts as negative
  use. A tank that's given 80 at 10 an hour is `:not_needed` with ten hours left, if you give its
  true size of 80.
- By default, a refill that hourly readings show is found among more frequent ones, however long the
  pump runs, unless it's within their jitter. But a level that rises for most of its history is
  drifting away, and in the first few hours a mere swing can pass for a refill.
- By default, the whole of a *long rise* is refill too, if long rises take up under a third of the
  history. One takes over an hour, and gets farther from the limit every hour, or at every reading
  if they're further apart. In all it's over both a quarter of the levels' range, with the limit
  counted in, and 5% of the limit, and use comes before and after it. **So a slow delivery can still
  count as negative use** while it's under way, if it's smaller, if it stalls for an hour, or if the
  history is short. And a large, steady drift away is a refill once use follows it.
- Near its limit, a steady level's jitter can look like use and refills if it's over 5% of the
  limit, as any jitter is for a limit of 0. Then set `smallest_refill` above it. Within that 5%,
  cleanups that come every other reading look like jitter, so set it to their size.
- Two deliveries are one refill if the level falls by less than the smallest refill between them,
  and is back within an hour. That fall is then missing from both totals.
- Only changes in level can be seen. So whatever is used between the two readings around a refill is
  missing from both totals, and a refill that's used up between two readings is missed altogether.

### Regular refills

Look at what `regular_refills()` gives before you put it in a plan.

- **A cleanup that comes less often than the cycle can be offered as a repeat, and make a disk seem
  covered.** A weekday one is on a daily cycle, and a 90-minute one is on a one-hour cycle. One disk
  with a weekday cleanup is `:covered` as a Saturday begins, and is full 176 hours later.
  `Cycle.weekly()` gets that exactly, so choose a cycle in which all of your cleanups repeat.
- **A regular refill counts twice if tonight's came early, or is under way.** The plan's times are
  then too late. If a disk's 04:00 cleanup comes at 02:00, it's offered again for 04:00, and one
  such disk's early time is 961 hours instead of 745. Halfway through a four-hour cleanup, it's 841
  instead of 765.
- It only sees what the ledger has, so set `smallest_refill` if cleanups are small.

### Dropouts

- Every reading is believed unless you name its level in `dropout_levels`.
- **A dead gauge can say `:not_needed` for ever.** A level that's steady for 100 hours, and then has
  1,900 hours of dropouts, needn't order. Only `passed_over` shows that anything is wrong, so check
  it.
- A true reading with a level that you named is passed over too. So if 0 is named, time that the
  tank spent empty before a refill isn't seen, and nor is the last use before it ran dry. **That can
  make an order far too small.** A tank that's filled to 400 each midnight, and uses 25 an hour
  until it's dry, gets a regular refill of 600. With that in its plan, it's told to order 200 to
  last 30 days, when it needs 6,000.
- One last dropout at the limit makes a tank `:reached` however much is left. You then have no date,
  plan or order size until the next believed reading.

### Pauses

A *pause* is a cycle or more in which a level that was approaching stands still, apart from jitter.

- Until it has lasted 14 days, or three cycles if that's longer, the level keeps a date, and the
  early time is no later than if use resumed at the last reading. **After that it may get
  `:not_needed` however little is left,** and so may a level that drifts away, which three small
  moves can show. So with one jittery reading a day, about one forecast in ten misses a pause of
  three to six days.
- **A long weekend makes a nearly empty tank seem safe, unless it's quite still.** Say that a tank
  uses 10 an hour for 30 days, and is left with 30 hours' worth. If it used 1 an hour for the last
  three days, all three times are 300 hours. If it stood for four days and rose by 1 on three of
  them, it's `:not_needed`.
- The time between the two readings around a refill doesn't count toward those 14 days or three
  cycles, and nor does time spent at the limit. A refill doesn't end a pause, or restart the count.
  A gap in the readings does count if the level is the same after it, even if a delivery was used up
  in between.
- A pause ends once the level has moved by over three times its jitter, and by over 3. For three
  cycles after use ends one, however long it lasted, the early time is no later than the pattern
  from before it gives. That's too soon if use has come back slower. It doesn't hold for a level
  that drifts away, or has given back all that it used since. The likely and late times go by the
  use that's seen, pause and all, so they can be far too late, and after those three cycles the
  early time does too.

### Changes of pace

- A sudden *surge*, such as a leak, brings the early time forward as soon as it's well beyond any
  earlier use. **So one old spike can hide it for hours, or for over a day.** A tank that once used
  200 hours' worth in one hour, and now leaks, has 48 hours left. Its early time is 146 hours after
  12 hours of the leak, and 84 after 24.
- **A surge is averaged over its first part of the cycle, however often it's read.** Five minutes
  after a disk speeds up from 10 a minute to 5,000, it has 20 minutes left, but its early time is
  3.9 hours.
- **Use past the limit is never learned, even if the limit is only a warning line.** A disk grows by
  100 an hour up to its line and by 2,000 an hour for five days beyond it, and is then cleaned. At
  that pace it's back in 50 hours, but all three times are 1,000 hours.
- Growth and busy spells only show after three cycles, and only since the last change of pace.
  Growth is carried on in a straight line, so add a margin of your own if it's speeding up and the
  limit is far. Seasons aren't foreseen.
- A clear change of pace replaces the old pattern once it has lasted three cycles or more. But a
  first day's load is never forgotten, so you may be told to order far too soon. A disk that takes
  20,000 an hour for a day, and then 40 an hour for 90 days, has 10,590 hours left. Its likely time
  is 1,633 hours, and its early one 253.

### Swings and peaks

A *swing* is a regular rise and fall, such as a thermostat's. A *peak* is a brief one that comes at
the same time in every cycle, such as a nightly job's temporary file.

- A forecast's times, a plan's times and an order all allow for a peak, even if it's over within one
  part. They may err on the safe side by a quarter of its height. The readings have to have shown it
  in each of the last three cycles, or in both if there have been two, at over twice their jitter.
  **So one that falls between two readings on any of those nights is missed,** as is one that moves
  about.
- If a peak's cleanup is a refill, plan with `regular_refills()` and not the cleanup's true size, or
  the times will be too soon. If it isn't one, and the level is only read once in each part, it
  counts as jitter too, so the early time may err by the whole peak.
- Once a swing and the times of its readings have repeated for three cycles, where in it they begin
  or end neither makes a trend nor hides one, and the early time allows for its side that's nearer
  the limit. One whose period doesn't divide the cycle also has to have come a dozen times, and is
  less sure even then. **Otherwise a slow trend may get no date until it has come to twice the
  swing,** and the early time may miss that side.
- **A steady swing whose period doesn't divide the cycle can still get a date after a dozen
  swings,** so you may order for nothing. A level of 500 + |m % 190 - 95|, read at each minute m up
  to 12,000, is given 904 hours. Of 1,000 steady swings of 2 to 8 hours, read every five minutes for
  one to two weeks, 36 got a date. If such a swing does have a trend, the likely time can be a tenth
  too late in its first two weeks.
- A refill hides part of a swing, which can pass for a small trend, and a swing that rises by the
  smallest refill between two readings is taken for refills.

### The odds

The early time allows for chance, and for growth and busy spells as far as the readings show them.
This is how many of 400 simulated tanks ran dry before it.

| How use varied | `Cycle.daily()` | `Cycle.weekly()` |
|-|-|-|
| Each day was independent of the last | 2% to 3%, even in rare bursts | 5% |
| Each day followed the last, as weather does (correlation 0.8) | 11% | 4% |
| It grew by 1% a day | 11% | 11% |
| It came in bursts at random, and the next one would empty the tank | 3% | 13% |

- The last three rows, and the last column, are from four weeks of hourly readings. So if busy days
  come in spells, as with heating, use `Cycle.weekly()` and give it four weeks or more.
- With independent days, the median early time leaves about 80% of the time that's really left. It's
  about 60% after only four days of readings, and 45% if use comes in rare bursts.
- The likely and late times allow for neither growth nor spells. The limit should come after the
  late time about once in 20 forecasts, **but only if use isn't shrinking, and one cycle's use says
  nothing about the next one's.**

This is how many ran dry before a plan's early time, with one booked delivery. Five kinds were
tried, and the worst was usually one that overflows at the last minute.

| How use varied | `Cycle.daily()` | `Cycle.weekly()` |
|-|-|-|
| Each day was independent of the last | 1% to 5% | 2% to 7% |
| The same, with only four days of readings | 2% to 4% | 11% to 16% |
| Each day followed the last | 12% to 17% | 4% to 7% |
| It grew by 1% a day | 12% to 16% | 15% to 17% |

### Plans

- Every refill is believed to come on time and in full. If one may be late, give its latest time.
- Those odds weren't measured for several deliveries or for repeats. Each one is another chance to
  run dry just before it, so they may be worse.
- After 1,000 cycles, repeats are checked every so often and not in each cycle. That's exact for
  usual use, but a heavy or light level that only grazes the limit or the full level may be missed.
- The early time carries growth and surges on for ever, and supposes that a pause ends now. Uneven
  days often show a little growth, so expect a distant early time more often than `:covered`.
- There's no late time if the forecast had none.

### Speed

- A million readings usually take under a second, but can take 12 seconds with `Cycle(1, 1m)`.
- A cycle of thousands of parts can take many seconds, if its clock changes and the limit is
  centuries away.
- Following a daily cycle to the year 9999 takes about 3 ms for each repeat, or 15 ms if its clock
  changes. Sizing an order that has to last that long takes some 20 times as long. A cycle of under
  a minute can take far longer, if its clock changes.

## What's proved

The compiler proves these rules for every input. To check them yourself, run `stet prove`.

**Dropouts**
- `passed_over` lists every dropout and nothing else, in order. No step of use or refill begins or
  ends at one.
- The rest of the forecast is just what the other readings give alone, so naming levels that no
  reading has changes nothing. The one exception is a dropout at or past the limit, with no believed
  reading after it. Then the outlook, and the answer to any plan or order, is `:reached`.

**The ledger.** A *setback* is a move away from the limit.
- The steps run from the first reading to the last, and only a refill may skip readings on the way.
- A refill runs from its reading that's nearest the limit to the one that's farthest, and nowhere
  within it does the level fall back by the smallest refill or more.
- A step that's a setback of at least the smallest refill is recorded as a refill and as no use,
  never as negative use, and no rate is learned from it. Every other step is recorded as use.
- Use and refills account exactly for the change in level, in each step and in total.
- `refills()` lists every refill and nothing else, in order, and they add up to `total_refilled()`.
- If you give a smallest refill, it's the one applied. If you don't, a setback **from one reading to
  the next** is always a refill if it's over both a quarter of the levels' range, with the limit
  counted in, and 5% of the limit, ignoring its sign.
- That's all that's proved about finding refills. A delivery that's spread over several readings may
  be missed, wholly or in part, however large it is. What's missed counts as negative use.

**Whether there's a date.** These rules look only at *ordinary steps*, which take some time, aren't
refills and begin short of the limit. One that ends at or past the limit may have been spent mostly
empty, so it also has to be as fast as the average of those that don't. "The last three cycles" end
with the last ordinary step. A level *eases back* when a run of those steps leaves it farther from
its limit. **A refill that's missed counts as easing back, so it can cost a draining tank its
date.**
- The outlook is `:reached` exactly when the last believed reading, or a dropout with no believed
  one after it, is at or past the limit. Otherwise it's `:too_few_readings` exactly when there
  aren't two ordinary steps.
- Apart from those two cases, a level gets a date if its net use in the last three cycles is over
  three times as much as it ever eased back. So if it never eases back, any use in that time will
  do. The one exception is `:too_distant`, and only if the level would last past the year 9999 when
  half of that use goes in each stretch as long as its history.
- If such a level stops nearer its limit than it has ever been, and is exactly still for a cycle or
  more, it keeps a date until its ordinary steps since then add up to 14 days, or three cycles if
  that's longer. So the time around a refill doesn't count. The level may be `:too_distant` in the
  same way, and the last rule in this list comes first.
- A level gets no date if it never moved toward its limit, or if all that it used has since been
  given back by setbacks, so that it's as far from its limit as it has ever been.
- Nor does it get one if, in the later half of its history (or the last three cycles, if that's
  longer), it eased away three times or more and never moved toward its limit.

**The times**
- The last reading and the early, likely and late times are in that order.
- A surge never takes a date away, and never makes the early time later.
- The moment to reorder is exactly one delivery before the early time. Once that has passed, or the
  limit is reached, the answer is `:overdue`.

**Plans**
- A plan is refused for the reasons in [Planning ahead](#planning-ahead), and no others. If the
  forecast has no date, its answer stands.
- The early, likely and late times are in order, and none is sooner than the forecast's. An empty
  plan gives the forecast's times, and the early time stays if every refill first comes after it.
- If you add the `:amount` that you're told to your plan, it has no early time before `until`, and
  with one less it does.
- Unless the limit is reached or readings are too few, you're told 0 exactly when your plan has no
  early time before `until`. So `:not_approaching` and `:too_distant` always give 0.
- An order of 1 or more is `:too_late` exactly when it arrives after your plan's early time.
- The moment to reorder is exactly one delivery before the plan's early time.
- A regular refill repeats, and has an amount of at least 1.

**Every call**
- Readings, dropouts included, are refused for the three reasons in [What goes in](#what-goes-in),
  and no others. A `BadReading` has the index of the first reading at fault, and a flaw that this
  reading has.
- A call ends, and doesn't panic, apart from the mistakes below or running out of memory. How long
  it takes is only tested, on a million readings.

## What's only tested

These are checked on examples and on generated inputs, which `stet test --scripts` runs.

- Whether there's a date is only tested in the cases between those rules: a level that has stopped,
  one that only jitters, and one whose drift in either direction is mixed with jitter. A handful of
  jittery readings can line up by chance, and gain a date or lose one.
- Tests check that a pause is found through jitter, that it ends after 14 days, and what the early
  time is in any pause or after it.
- They check how the smallest refill is chosen, below those sizes, and where a gradual refill begins
  and ends, with your size or without. By default, a sliver at either end of a refill is missed if
  it's no more than twice the gauge's other setbacks.
- They check that long rises are found, and that the whole of each is refill.
- The rates, the busy parts, the times themselves and their odds are only tested. So are finding
  changes of pace, surges, growth, spells, peaks and swings, following a local clock, and
  `whole_units`.
- So are a plan's times and their odds, whether you're `:covered`, and that the order of its refills
  doesn't matter. An order is proved to agree with the plan's early time, but that time is only
  tested.
- Tests check that adding a refill to a plan that already has some never makes a time sooner, and
  doesn't move the early time if it comes after that.
- They check that no smaller order would do, the size of a late one, when one won't fit, and that
  regular refills are found.

## What's checked at run time

A negative delay, a `smallest_refill` or `per_unit` below 1, and a cycle that's empty or longer than
a Duration are the caller's mistakes, and panic.
