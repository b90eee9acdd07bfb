// Turns fuel into useful heat, and shares that heat among days.
import ./delivery { Fuel, FuelUnits }
import ./home { FloorArea }
import ./policy { Policy }
import ./units { DegreeDays, Kwh }

// The heat that stays in the house, after what goes up the chimney.
pub fn useful(fuel: Fuel, quantity: FuelUnits, terms: Policy) -> Kwh {
  value = match fuel {
    :oil => terms.oil
    :wood => terms.wood
    :electricity => terms.electricity
  }

  // A quantity is in thousandths, and the efficiency in hundredths.
  scaled = Kwh.units(value.kwh_per_unit.units * value.efficiency_percent)
  scaled.mul_div(quantity.units, 100_000, :half_up)
    else panic("no home has had 400,000 of the largest deliveries")
}

// The heat that a house of this size needs if it's in good repair.
pub fn expected(area: FloorArea, cold: DegreeDays, terms: Policy) -> Kwh {
  // Millionths, times tenths, times tenths, where a Kwh is in thousandths.
  Kwh.units(terms.kwh_per_m2_degree_day.units * area.units * cold.units).div(100_000, :half_up)
}

// Shares `total` among days in proportion to their cold, or evenly if none of them was cold.
pub fn spread(total: Kwh, cold: [DegreeDays]) -> List<Kwh> {
  require not cold.is_empty() and cold.all(day => day >= 0)
  claim result.size == cold.size and result.sum(share => share.units) == total.units
  claim if total >= 0 {
    every share in result { share >= 0 }
  }

  weights = if cold.any(day => day > 0) {
    cold.map(day => day.units)
  } else {
    List.filled(cold.size, 1)
  }

  total.split_by_weights(weights) else panic("some weight is positive, and none is negative")
}
