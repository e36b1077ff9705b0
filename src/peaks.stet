// Finds the peaks that come at the same time in every cycle, but that a part's one rate can't show.
// Each side of a quick swing is such a peak.
import ./cycle { Span }
import ./ledger { Step }
import ./ordinary { average_pace, gaps_in, hours }
import ./pattern { Pattern }
import ./trend { longest_retreat }

// A peak has to show in this many of the latest passes through its part, or in both if there have
// only been two. They're looked for in a few more cycles than that, in case of gaps.
const compared_passes = 3
const searched_cycles = 5

// It also has to be over this many times as large as the passes through most parts differ.
const standout_ratio = 2.0

// A regular refill is rounded, and that adds up over many cycles. So during one, a peak may always
// rise by this much of its part's use.
const margin_share = 0.05

// This long into a part, use is `lead` ahead of where a steady rate would have it. It runs straight
// from one bend to the next, and jumps if they're at the same time.
pub data Bend { after: Duration, lead: F64 }

pub fn Bend.used(self, rate: F64) -> F64 { rate * hours(@after) + @lead }

// One pass through a part, from its start to its end.
type Pass = List<Bend>

pub fn lead_at(after: Duration, bends: [Bend]) -> F64 {
  i = bends.partition_point(bend => bend.after <= after)
  before = bends.get(i - 1) else return 0.0
  next = bends.get(i) else return before.lead
  share = hours(after - before.after) / hours(next.after - before.after)
  before.lead + (next.lead - before.lead) * share
}

// Returns the bends of each part that has a peak, from the pass that came nearest the limit.
// `weights` says how the pattern shared out the steps that cover several parts.
pub fn peaks_in(steps: [Step], pattern: Pattern, weights: [F64]) -> Map<Int, List<Bend>> {
  require weights.size == pattern.cycle.parts

  recent = latest_cycles(steps, pattern.cycle.length())
  var peaks = Map<Int, List<Bend>>(), passes = passes_in(recent, pattern, weights)
  passes.retain((_, found) => found.size >= 2)

  // Rounding alone can make two passes differ by 1.
  differences = passes.map((_, found) => widest_difference(found)).sorted_by(size => size)
  noise = max(differences.get((differences.size - 1) * 3 / 4) else return peaks, 1.0)

  // Use that's only uneven is no peak, since the level doesn't come back from it. A gap is taken
  // for a refill, since even a level that was at its limit has to have come back.
  is_refilled = gaps_in(recent) >= 2
  retreat = F64(longest_retreat(recent))
  for part, found in passes {
    height = shared_height(found)
    if height > standout_ratio * noise and (is_refilled or 2.0 * retreat >= height) {
      peaks[part] =
        found.max_by(pass => pass.max_by(bend => bend.lead)?.lead else 0.0) else continue
    }
  }

  peaks
}

// A gap counts as one cycle at most, however long it is.
fn latest_cycles(steps: [Step], length: Duration) -> [Step] {
  var watched = 0s
  for i, step in reverse steps {
    watched += min(step.to - step.from, length)
    if watched >= length * searched_cycles { return steps[i..] }
  }

  steps
}

// Returns the latest passes through each part that have a reading inside it.
fn passes_in(steps: [Step], pattern: Pattern, weights: [F64]) -> Map<Int, List<Pass>> {
  require weights.size == pattern.cycle.parts

  cycle = pattern.cycle
  var passes = Map<Int, List<Pass>>(), pass = Pass(), used = 0.0, put_off = 0.0
  var at = steps.first()?.from else return passes
  for piece in cut_at_parts(steps, pattern, weights) {
    start = cycle.position(at) % cycle.part_length
    end = start + piece.span.length
    if start == 0s {
      pass = [Bend { after: start, lead: -put_off }]
      used = 0.0
    }

    at += piece.span.length
    used += piece.used
    put_off = if piece.ends_refill { 0.0 } else { piece.put_off }

    // A pass is given up if its start wasn't seen, or the clock changes in it.
    if pass.last()?.after != start {
      pass.clear()
      continue
    }

    pass.push(Bend { after: end, lead: used - piece.put_off })
    if piece.ends_refill { pass.push(Bend { after: end, lead: used }) }
    if start > 0s and end == cycle.part_length {
      edit found = passes.get_or_insert(piece.span.part, [])
      rate = used / hours(end)
      found.push(pass.map(bend => Bend { ..bend, lead: bend.lead - rate * hours(bend.after) }))
      if found.size > compared_passes { _ = found.remove(0) }
    }
  }

  passes
}

// What's used in a span. In a refill, some of the use so far is `put_off` until that ends.
data Piece { span: Span, used: F64, put_off: F64 = 0.0, ends_refill: Bool = false }

// Cuts the steps, and the refills between them, at the ends of parts.
fn cut_at_parts(steps: [Step], pattern: Pattern, weights: [F64]) -> List<Piece> {
  require weights.size == pattern.cycle.parts

  var pieces = List<Piece>()
  for i, step in steps {
    if i > 0 and steps[i - 1].to < step.from {
      // One step alone before a refill may be the peak, so it doesn't set the pace.
      before = min(pace_of(steps[i - 1]), pace_of(steps[max(i - 2, 0)]))
      pieces.extend(refill_pieces(steps[i - 1].to, step.from, max(before, pace_of(step)), pattern))
    }

    spans = pattern.cycle.spans(step.from, step.to)
    whole = spans.sum(span => weights[span.part] * hours(span.length))
    for span in spans {
      pieces.push(Piece {
        span,
        used: F64(step.used) * weights[span.part] * hours(span.length) / whole,
      })
    }
  }

  pieces
}

fn pace_of(step: Step) -> F64 { average_pace([step]) }

// The pattern has a peak go on rising during its cleanup, and a regular refill is that much larger.
// So use beyond the pace on either side is put off until the refill has come.
fn refill_pieces(from: Moment, to: Moment, pace: F64, pattern: Pattern) -> List<Piece> {
  spans = pattern.cycle.spans(from, to)
  var pieces = List<Piece>(), put_off = 0.0
  for i, span in spans {
    used = pattern.use_in(span)
    margin = margin_share * pattern.use_in(Span { ..span, length: pattern.cycle.part_length })
    put_off += max(used - max(max(pace, 0.0) * hours(span.length), margin), 0.0)
    pieces.push(Piece { span, used, put_off, ends_refill: i == spans.size - 1 })
  }

  pieces
}

// Returns the most that the passes are all ahead, or all behind, at one time.
fn shared_height(passes: [Pass]) -> F64 {
  most_at_one_time(passes, (least, most) => max(least, -most))
}

fn widest_difference(passes: [Pass]) -> F64 {
  most_at_one_time(passes, (least, most) => most - least)
}

// Measures the least and the greatest of the passes' leads, at each bend of the latest one, but
// before any jump there.
fn most_at_one_time(passes: [Pass], measure: fn(F64, F64) -> F64) -> F64 {
  var largest = 0.0
  latest = passes.last() else return largest
  for bend in latest {
    var least = F64.infinity(), most = -F64.infinity()
    for pass in passes {
      lead = lead_at(bend.after - 1us, pass)
      least = min(least, lead)
      most = max(most, lead)
    }

    largest = max(largest, measure(least, most))
  }

  largest
}
