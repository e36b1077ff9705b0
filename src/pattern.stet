// Learns a rate of use for each part of a cycle.
import ./cycle { Cycle, Span }
import ./ledger { Step }

// More rounds would sharpen the pattern further, but would also start to fit chance.
const sharing_rounds = 20

// When use is shared out, an idle part counts as this fraction of an average one. Otherwise a step
// that lies wholly in idle parts couldn't be shared at all.
const idle_weight = 0.01

// A busy part's rate is more than this many times the average.
const busy_ratio = 1.1

pub type Pattern {
  pub readonly cycle: Cycle,

  // The use per hour in each part of the cycle. It's negative where the level tends to ease back.
  pub readonly rates: List<F64>,

  // The time of the oldest reading that this was learned from.
  pub readonly since: Moment,
} where rates.size == cycle.parts

// Returns the use per hour over a whole cycle.
pub fn Pattern.average_rate(self) -> F64 { @rates.sum() / F64(@rates.size) }

// Returns the parts of the cycle in which use is well above its average, in order.
pub fn Pattern.busy_parts(self) -> List<Int> {
  threshold = max(@average_rate() * busy_ratio, 0.0)
  List.filled_by(@rates.size, part => part).filter(part => @rates[part] > threshold)
}

// Returns how much the pattern uses between two times, or 0 unless `from` is the earlier.
pub fn Pattern.expected_use(self, from: Moment, to: Moment) -> F64 {
  @cycle.spans(from, to).sum(span => @use_in(span))
}

internal fn Pattern.flattened_to(self, rate: F64) -> Pattern {
  Pattern { ..self, rates: List.filled(@cycle.parts, rate) }
}

internal fn Pattern.use_in(self, span: Span) -> F64 {
  require 0 <= span.part < @cycle.parts

  @rates[span.part] * hours(span.length)
}

internal fn hours(length: Duration) -> F64 { length.float_seconds() / 3600.0 }

internal fn hours_in(steps: [Step]) -> F64 { steps.sum(step => hours(step.to - step.from)) }

internal fn used_in(steps: [Step]) -> F64 { F64(steps.sum(step => step.used)) }

pub fn average_pace(steps: [Step]) -> F64 { used_in(steps) / hours_in(steps) }

// A step that covers several parts, and so doesn't say in which of them its use happened.
data Straddle { used: F64, spans: List<Span> }

// Learns from steps of ordinary use. A step that covers several parts is first shared among them by
// time, and then again and again by the rates so far. So sparse readings at varied times of day
// still find the busy hours, and one long gap doesn't smear use into the nights.
pub fn learn(steps: [Step], cycle: Cycle) -> Pattern {
  require not steps.is_empty()
  proved require every step in steps { step.from < step.to and step.refilled <= 0 }

  var watched = List.filled(cycle.parts, 0.0), settled_use = List.filled(cycle.parts, 0.0)
  var straddles = List<Straddle>()
  for step in steps {
    spans = cycle.spans(step.from, step.to)
    for span in spans { watched[span.part] += hours(span.length) }
    if spans is [only] {
      settled_use[only.part] += F64(step.used)
    } else if step.used != 0 {
      straddles.push(Straddle { used: F64(step.used), spans })
    }
  }

  // What wasn't watched of a part is taken to be average, so one second can't set an hour's rate.
  overall_rate = average_pace(steps)
  for part in 0..cycle.parts {
    unwatched = max(hours(cycle.part_length) - watched[part], 0.0)
    watched[part] += unwatched
    settled_use[part] += unwatched * overall_rate
  }

  var rates = List.filled(cycle.parts, 0.0)
  for _ in 0..sharing_rounds {
    shares = share_out(straddles, rates)
    rates = List.filled_by(cycle.parts, part => (settled_use[part] + shares[part]) / watched[part])
  }

  Pattern { cycle, rates, since: steps[0].from }
}

// Returns each part's share of the steps' use, which is larger where its rate is higher.
fn share_out(straddles: [Straddle], rates: [F64]) -> List<F64> {
  require straddles.all(straddle => straddle.spans.all(span => 0 <= span.part < rates.size))
  claim result.size == rates.size

  average = rates.sum(rate => max(rate, 0.0)) / F64(rates.size)
  weights = rates.map(rate => if average > 0.0 { max(rate / average, idle_weight) } else { 1.0 })
  var shares = List.filled(rates.size, 0.0)
  for straddle in straddles {
    whole = straddle.spans.sum(span => weights[span.part] * hours(span.length))
    for span in straddle.spans {
      shares[span.part] += straddle.used * weights[span.part] * hours(span.length) / whole
    }
  }

  shares
}
