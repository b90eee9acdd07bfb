// The council's policy for one season. It's no secret, so it's stored and sent in the same form.
import json { Json }
import time { Date }
import ./calendar
import ./delivery { Delivery, Fuel, Quantity }
import ./units { Amount, Celsius, Dollars, Kwh }

pub type Rate = Decimal(6)

// So much for each square metre of floor and each degree day.
pub type AreaRate = Rate where 0 <= it <= 1
pub type HeatLoss = Rate where 0.001 <= it <= 1

pub type EnergyContent = Kwh where 0.001 <= it <= 20_000
pub type Efficiency = Int where 1 <= it <= 100
pub type RepairThreshold = Int where 100 <= it <= 1_000

// For a litre of oil or a cord of wood.
pub type UnitPrice = Decimal(3)
pub type PriceLimit = UnitPrice where 0.001 <= it <= 100_000

pub data HeatValue { kwh_per_unit: EnergyContent, efficiency_percent: Efficiency }

pub data Policy {
  // What every home gets, whatever its size and the weather.
  base_dollars: Amount,
  dollars_per_m2_degree_day: AreaRate,
  hardship_budget: Amount,
  // A day is dangerously cold if its low is at or below this.
  dangerous_cold_c: Celsius,
  // Each month's usual mean, from January to December. It stands in for a day with no reading.
  normal_means_c: [Celsius; 12],
  base_temperature_c: Celsius = 18,
  // The useful heat that a house in good repair needs.
  kwh_per_m2_degree_day: HeatLoss = 0.035,
  // A home is worth checking if it uses more than this share of that heat.
  repair_threshold_percent: RepairThreshold = 130,
  oil: HeatValue = HeatValue { kwh_per_unit: 10.7, efficiency_percent: 80 },
  wood: HeatValue = HeatValue { kwh_per_unit: 5_500, efficiency_percent: 60 },
  electricity: HeatValue = HeatValue { kwh_per_unit: 1, efficiency_percent: 100 },
  // The most that a supplier may charge, if the council has set a limit.
  max_dollars_per_litre: PriceLimit? = none,
  max_dollars_per_cord: PriceLimit? = none,
}

pub Policy is Json

// For claims: even a cent less would pay for the whole quantity at the council's top price.
pub spec fn is_over_price(terms: Policy?, fuel: Fuel, quantity: Quantity, amount: Amount) -> Bool {
  millionths = (amount.units - 1) * 10_000
  (fuel is :oil
      and terms?.max_dollars_per_litre is some(per_litre)
      and millionths >= per_litre.units * quantity.units)
    or (fuel is :wood
      and terms?.max_dollars_per_cord is some(per_cord)
      and millionths >= per_cord.units * quantity.units)
}

// The most that may be charged for a delivery, rounded up to a cent, or none if there's no limit.
pub fn Policy.max_amount(self, delivered: Delivery) -> Dollars? {
  claim every amount: Amount {
    (result is some(most) and amount > most)
      == is_over_price(self, delivered.fuel, delivered.quantity, amount)
  }

  limit = match delivered.fuel {
    :oil => try @max_dollars_per_litre
    :wood => try @max_dollars_per_cord
    :electricity => return none
  }

  // Thousandths of a dollar, times thousandths of a litre or a cord.
  Dollars.units((limit.units * delivered.quantity.units).ceil_div(10_000))
}

pub fn Policy.has_limits(self) -> Bool {
  @max_dollars_per_litre is not none or @max_dollars_per_cord is not none
}

pub fn Policy.without_limits(self) -> Policy {
  Policy { ..self, max_dollars_per_litre: none, max_dollars_per_cord: none }
}

// Each season that has a policy, oldest first.
pub data Policies { by_season: List<(Int, Policy)> } where not by_season.is_empty()

// For heat, a policy stays in force until the next, and the first also covers the days before it.
pub fn Policies.on(self, day: Date) -> read Policy {
  year = calendar.starting_year(day)
  begun = @by_season.partition_point(row => row.0 <= year)
  @by_season[max(begun - 1, 0)].1
}
