// Forecasts when a bakery's oil tank will run dry, from four weeks of made-up readings.
import random
import untilempty { Pattern, Reading, forecast }
import zone

const opening_day = Moment.from_seconds(1_799_020_800)  // 4 January 2027

fn main() {
  readings = bakery_readings()
  latest = readings[readings.size - 1]
  tank = forecast(readings, :falls_to(0))

  Console.print("The tank went from {readings[0].level} to {latest.level} liters.")
  Console.print(
    "It used {tank.ledger.total_used()}, and was refilled with {tank.ledger.total_refilled()}:"
  )
  for refill in tank.ledger.refills() { Console.print("  {shown(refill.to)}  +{refill.refilled}") }
  if tank.pattern is some(pattern) { print_pattern(pattern) }

  match tank.outlook {
    :approaching(times) => {
      Console.print("It's now {shown(latest.at)}, and the tank will run dry:")
      Console.print("  early   {shown(times.early)}")
      Console.print("  likely  {shown(times.likely)}")
      Console.print("  late    {times.late.map(late => shown(late)) else "perhaps never"}")
    }
    :reached => Console.print("The tank is dry.")
    :not_approaching | :too_distant => Console.print("The tank isn't running out.")
    :too_few_readings => Console.print("It's too soon to tell.")
  }

  Console.print(match tank.reorder(72h, now: latest.at) {
    :due_by(deadline) => "A delivery takes three days, so order by {shown(deadline)}."
    :overdue => "Order now."
    :not_needed => "There's no need to order."
    :unknown => "Take more readings to find out when to order."
  })
}

fn print_pattern(pattern: Pattern) {
  Console.print("\nLiters used in each hour, with the busy ones starred:")
  busy = pattern.busy_parts()
  for hour, rate in pattern.rates {
    star = if busy.has(hour) { "*" } else { " " }
    bar = "#".repeat(rate.round().to_int_clamped(0, 60))
    Console.print("  {hour.zero_pad(2)}:00 {star} {rate.to_fixed(1).pad_start(4)} {bar}")
  }

  Console.print("")
}

fn shown(at: Moment) -> Text { zone.format("%a %d %b %H:%M", at) }

// Some days are busier than others, and the gauge is off by up to two liters.
fn bakery_readings() -> List<Reading> {
  var rng = random.new(1), readings = List<Reading>(), level = 1800
  for day in 0..28 {
    trade = rng.between(-3, 3)
    for hour in 0..24 {
      if hour == 15 and level < 500 { level = 2500 }
      at = opening_day + 24h * day + 1h * hour
      readings.push(Reading { at, level: level + rng.between(-2, 2) })
      level -= match hour {
        3..=7 => 20 + trade
        8..=12 => 10 + trade
        else => 2
      }
    }
  }

  readings
}
