// Asks how much to order, where the answer is known.
import untilempty { Forecast, Order, Plan, forecast }
import ../src/samples { after, early_with, once, repeating, shop, steady_tank, tank_using }

fn needs(level: Forecast, plan: Plan, arrival: Int, until: Int) -> Order {
  level.order_size(plan, after(arrival), after(until))
}

test "an order makes up what's missing, and is 0 if nothing is" {
  expect needs(steady_tank(), Plan {}, 24, 100) == :amount(700)
  expect needs(steady_tank(), Plan {}, each(24, 40), each(30, -5)) == :amount(0)
}

test "an order counts on the plan's refills, but has to last until they come" {
  expect needs(steady_tank(), Plan { refills: [once(500, 50)] }, 24, 100) == :amount(200)
  expect needs(steady_tank(), Plan { refills: [once(900, 90)] }, 24, 100) == :amount(600)
  expect needs(steady_tank(), Plan { refills: [repeating(200, 12)] }, 24, 200) == :amount(100)
}

test "an order that would have to overflow won't fit" {
  expect needs(steady_tank(), Plan { full_level: 500 }, 24, 74) == :amount(440)
  expect needs(steady_tank(), Plan { full_level: 500 }, 24, 75) == :wont_fit
}

test "an order that arrives after the early time is sized as if it came then" {
  expect needs(steady_tank(), Plan {}, 30, 100) == :amount(700)
  expect needs(steady_tank(), Plan {}, each(40, 500), 100) == :too_late(700)
  expect needs(steady_tank(), Plan { full_level: 500 }, 40, 80) == :too_late(500)
  expect needs(steady_tank(), Plan { full_level: 500 }, 40, 81) == :wont_fit
}

test "an order is sized even if the early time is the last reading's" {
  // Its gauge jitters by 5, and it uses 2 an hour.
  level = tank_using(List.filled_by(720, i => [-5, 9][i % 2]), 4)
  expect early_with(level, Plan {}) == after(0)
  expect needs(level, Plan { refills: [once(900, 0)] }, 1, 100) == :too_late(201)
}

test "an order has to last past a shop's closing time" {
  expect needs(shop(), Plan {}, 20, 96) == :amount(751)
  expect early_with(shop(), Plan { refills: [once(750, 20)] }) == after(90)
}

test "an order that's to last for ever lasts through the year 9999" {
  for_ever = Moment.epoch() + 8760h * 17_000
  expect steady_tank().order_size(Plan {}, after(1), for_ever) == :amount(698_897_040 - 300)
  expect steady_tank().order_size(Plan { refills: [repeating(240, 36)] }, after(1), for_ever)
    == :amount(60)
  expect tank_using(List.filled(4, 1 << 50), 1 << 60).order_size(Plan {}, after(1), for_ever)
    == :wont_fit
}

test "with no date there's no order to size" {
  expect needs(tank_using(List.filled(720, 10), 0), Plan {}, 24, 100) == :reached
  expect needs(each(tank_using([10], 300), forecast([], :falls_to(0))), Plan {}, 24, 100)
    == :too_few_readings
  expect needs(each(tank_using([0, 0, 0], 300), tank_using([1, 1, 1], 1 << 50)), Plan {}, 24, 100)
    == :amount(0)
}

test "an arrival that isn't after the last reading is refused, and so is a bad plan" {
  level = each(steady_tank(), tank_using([], 0))
  expect needs(level, Plan {}, each(0, -1), 100) fails :arrival_too_soon
  expect needs(level, Plan { refills: [once(0, 5)] }, 24, 100) fails :amount_under_one(0)
  expect needs(level, Plan { full_level: 0 }, 24, 100) fails :full_level_at_limit
}
