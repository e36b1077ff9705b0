// Forecasts when a rising or falling level will reach its limit.

pub module

import ./src/readings as input

pub type Reading = input.Reading
pub type Limit = input.Limit
pub type BadReading = input.BadReading
pub type Flaw = input.Flaw

// Turns a fractional measurement into the nearest whole number of smaller units, so 41.73 liters
// at 1000 to the liter is 41730. Returns none if that isn't a number or doesn't fit in an Int.
pub fn whole_units(measured: F64, per_unit: Int) -> Int? {
  require per_unit >= 1

  (measured * F64(per_unit)).round().to_int()
}
