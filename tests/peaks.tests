// Plans for disks that a job fills part of, for a little while each night.
import random
import untilempty { Cycle, Forecast, Plan, Reading, forecast }
import ../src/samples { after, early_with }

// It grows by 1 a minute for 30 days, and its reading at 02:10 is higher by 100,000.
fn peaking_disk(start: Int) -> Forecast {
  readings = List.filled_by(4321, i => Reading {
    at: after(-720) + 10m * i,
    level: start + 10 * i + if i % 144 == 13 { 100_000 } else { 0 },
  })

  forecast(readings, :rises_to(1_000_000))
}

fn regular_plan(level: Forecast) -> Plan { Plan { refills: level.regular_refills() } }

test "a plan's early time allows for a brief nightly peak" {
  (start, soonest, full) = each((850_000, 0, 122), (700_000, 2210, 2618), (857_000, 0, 2))
  level = peaking_disk(start)
  expect early_with(level, regular_plan(level)) is some(early)
    and after(soonest) <= early <= after(full) + 10m
}

test "an order allows for a brief nightly peak" {
  level = peaking_disk(850_000)
  expect level.order_size(regular_plan(level), after(1), after(720)) is :amount(size)
    and 35_090 <= size <= 60_091
}

test "a plan is never late for a regular peak, nor early by over a quarter of it" (seed: u64) {
  set_time_limit(120s)
  var rng = random.new(seed)
  cycle = [Cycle.daily(), Cycle.daily(), Cycle(3, 8h, offset: 6h), Cycle.weekly()][rng.below(4)]
  interval = [2, 5, 10, 15, 20, 30][rng.below(6)]

  // These are in minutes. The readings may begin and end at any time, and often do near the peak.
  (start, length) =
    (interval * rng.below(1440 / interval), interval * rng.between(1, 50 / interval))
  [first, extra] = List.filled_by(2, _ => {
    start + 1440 - 60 + interval * rng.below([180, 1440][rng.below(2)] / interval)
  }) else panic("there are two")

  now = extra + 1440 * rng.between(2, 5) + 3 * (cycle.length() / 1m)
  origin = after(0) + [0s, 67s][rng.below(2)]
  job = Job { origin, start, length, height: rng.between(20_000, 200_000) }
  readings = List.filled_by((now - first) / interval + 1, i => Reading {
    at: origin + 1m * (first + i * interval),
    level: job.level_at(first + i * interval),
  })

  // The job's cleanup may be too small to be a refill.
  limit = now + job.height + rng.between(1, 100_000)
  smallest_refill = if rng.below(3) == 0 { some(500_000) } else { none }
  level = forecast(readings, :rises_to(limit), cycle, smallest_refill)
  early = early_with(level, regular_plan(level)) else panic("the disk isn't covered")

  // A regular refill is rounded, so it may be half a unit too large on each day.
  expect early <= job.first_reading_of(limit + (early - origin) / 48h, now, interval)
  expect early >= job.first_reading_of(limit - job.height / 4, now, interval) - 1m * interval
}

data Job { origin: Moment, start: Int, length: Int, height: Int }

fn Job.level_at(self, minute: Int) -> Int {
  minute + if (minute - @start) % 1440 < @length { @height } else { 0 }
}

fn Job.first_reading_of(self, level: Int, now: Int, interval: Int) -> Moment {
  var minute = now
  while @level_at(minute) < level { minute += interval }

  @origin + 1m * minute
}

test "a peak that came only once isn't expected again" {
  readings = List.filled_by(4321, i => Reading {
    at: after(-720) + 10m * i,
    level: 10 * i + 1000 * max(3 - (i - 4191).abs(), 0),
  })

  level = forecast(readings, :rises_to(103_200), smallest_refill: 5000)
  expect level.outlook is :approaching(times) and times.likely == after(1000)
}
