// Learns a rate of use for each part of a cycle.
import ./cycle { Cycle, Span }
import ./ledger { Step }
import ./ordinary { average_pace, gaps_in, hours, hours_in }
import ./peaks { Bend, lead_at, peaks_in }
import ./swings { whole_swings }

// More rounds would sharpen the pattern further, but would also start to fit chance.
const sharing_rounds = 20

// When use is shared out, an idle part counts as this fraction of an average one. Otherwise a step
// that lies wholly in idle parts couldn't be shared at all.
const idle_weight = 0.01

// A busy part's rate is more than this many times the average.
const busy_ratio = 1.1

// Readings come at the same time in each cycle if that time has been read this often, and in half
// of the cycles or more.
const fewest_repeats = 3

pub type Pattern {
  pub readonly cycle: Cycle,

  // The use per hour in each part of the cycle. It's negative where the level tends to ease back.
  pub readonly rates: List<F64>,

  // The time of the oldest reading that this was learned from.
  pub readonly since: Moment,

  // How use runs within each part that has a regular peak.
  internal readonly peaks: Map<Int, List<Bend>> = Map(),
} where rates.size == cycle.parts

// Returns the use per hour over a whole cycle.
pub fn Pattern.average_rate(self) -> F64 { @rates.sum() / F64(@rates.size) }

// Returns the parts of the cycle in which use is well above its average, in order.
pub fn Pattern.busy_parts(self) -> List<Int> {
  threshold = max(@average_rate() * busy_ratio, 0.0)
  List.filled_by(@rates.size, part => part).filter(part => @rates[part] > threshold)
}

// Returns how much the pattern uses between two times, or 0 unless `from` is the earlier.
pub fn Pattern.expected_use(self, from: Moment, to: Moment) -> F64 {
  @cycle.spans(from, to).sum(span => @use_in(span))
}

internal fn Pattern.flattened_to(self, rate: F64) -> Pattern {
  Pattern { ..self, rates: List.filled(@cycle.parts, rate), peaks: Map() }
}

internal fn Pattern.use_in(self, span: Span) -> F64 {
  require 0 <= span.part < @cycle.parts

  @rates[span.part] * hours(span.length)
}

internal fn Pattern.bends(self, part: Int) -> List<Bend> {
  @peaks.get(part)
    else [Bend { after: 0s, lead: 0.0 }, Bend { after: @cycle.part_length, lead: 0.0 }]
}

// Returns how far use is ahead of the rates, this long into a cycle.
internal fn Pattern.lead(self, position: Duration) -> F64 {
  bends = @peaks.get((position / @cycle.part_length).floor_mod(@cycle.parts)) else return 0.0
  lead_at(position % @cycle.part_length, bends)
}

// Returns how far the level usually comes back from a peak, during this step.
internal fn Pattern.fall_from_peak(self, step: Step) -> F64 {
  lead = @lead(@cycle.position(step.to)) - @lead(@cycle.position(step.from))
  if lead < 0.0 { max(-lead - @expected_use(step.from, step.to), 0.0) } else { 0.0 }
}

// A step that covers several parts, and so doesn't say in which of them its use happened.
data Straddle { used: F64, spans: List<Span> }

// What's learned from some steps. If they have a swing that no pattern can follow, the pattern is
// that of `whole_swings`, which has one step for each swing.
pub data Habit { pattern: Pattern, whole_swings: List<Step>? }
  where whole_swings is not some(whole) or whole.size >= 2

// Learns from steps of ordinary use.
pub fn learn(steps: [Step], cycle: Cycle) -> Habit {
  require not steps.is_empty()
  proved require every step in steps { step.from < step.to and step.refilled <= 0 }

  whole = whole_swings(steps, cycle)
  fitted = fit(if whole is some(swings) { swings[..] } else { steps }, cycle)
  Habit { pattern: Pattern { ..fitted, since: steps[0].from }, whole_swings: whole }
}

// A step that covers several parts is first shared among them by time, and then again and again by
// the rates so far. So sparse readings at varied times of day still find the busy hours, and one
// long gap doesn't smear use into the nights.
fn fit(steps: [Step], cycle: Cycle) -> Pattern {
  require not steps.is_empty()

  var watched = List.filled(cycle.parts, 0.0), settled_use = List.filled(cycle.parts, 0.0)
  var straddles = List<Straddle>()
  counts = even_counts(steps, cycle)
  for i, step in steps {
    (spans, used) = (cycle.spans(step.from, step.to), F64(step.used) * counts[i])
    for span in spans { watched[span.part] += hours(span.length) * counts[i] }
    if spans is [only] {
      settled_use[only.part] += used
    } else if step.used != 0 {
      straddles.push(Straddle { used, spans })
    }
  }

  // What wasn't watched of a part is taken to be average, so one second can't set an hour's rate.
  overall_rate = average_pace(steps)
  for part in 0..cycle.parts {
    unwatched = max(hours(cycle.part_length) - watched[part], 0.0)
    watched[part] += unwatched
    settled_use[part] += unwatched * overall_rate
  }

  var rates = List.filled(cycle.parts, 0.0), weights = List.filled(cycle.parts, 1.0)
  for _ in 0..sharing_rounds {
    weights = weights_of(rates)
    shares = share_out(straddles, weights)
    rates = List.filled_by(cycle.parts, part => (settled_use[part] + shares[part]) / watched[part])
  }

  pattern = Pattern { cycle, rates, since: steps[0].from }
  Pattern { ..pattern, peaks: peaks_in(steps, pattern, weights) }
}

// Returns how much each step counts for. A history that begins or ends inside a part has seen some
// of it once more than the rest, so half of a peak or a swing would pass for a trend. If the
// readings come at the same times in each cycle, the rest counts for more, to make up for that.
fn even_counts(steps: [Step], cycle: Cycle) -> List<F64> {
  require not steps.is_empty()
  claim result.size == steps.size

  equal = List.filled(steps.size, 1.0)
  (start, end) = (cycle.position(steps[0].from), cycle.position(steps[steps.size - 1].to))
  if start == end or (start % cycle.part_length == 0s and end % cycle.part_length == 0s) {
    return equal
  }

  // A level that doesn't keep coming back has no peak or swing.
  if steps.count(step => step.used < 0) + gaps_in(steps) < 2 { return equal }
  positions = steps.map(step => cycle.position(step.from))
  starts = positions.count(position => position == start)
  ends = steps.count(step => cycle.position(step.to) == end)
  cycles = hours_in(steps) / hours(cycle.length())
  if min(starts, ends) < fewest_repeats or F64(min(starts, ends)) < cycles / 2.0 { return equal }
  times = F64(max(starts, ends))
  positions.map(position => {
    is_rest = if start < end {
      position < start or position >= end
    } else {
      end <= position < start
    }

    if is_rest { times / (times - 1.0) } else { 1.0 }
  })
}

fn weights_of(rates: [F64]) -> List<F64> {
  claim result.size == rates.size

  average = rates.sum(rate => max(rate, 0.0)) / F64(rates.size)
  rates.map(rate => if average > 0.0 { max(rate / average, idle_weight) } else { 1.0 })
}

// Returns each part's share of the steps' use, which is larger where its weight is higher.
fn share_out(straddles: [Straddle], weights: [F64]) -> List<F64> {
  require straddles.all(straddle => straddle.spans.all(span => 0 <= span.part < weights.size))
  claim result.size == weights.size

  var shares = List.filled(weights.size, 0.0)
  for straddle in straddles {
    whole = straddle.spans.sum(span => weights[span.part] * hours(span.length))
    for span in straddle.spans {
      shares[span.part] += straddle.used * weights[span.part] * hours(span.length) / whole
    }
  }

  shares
}
