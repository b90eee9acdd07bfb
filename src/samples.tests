// Values that the tests share.
import time { Date }
import ./delivery { Delivery, Fuel, Quantity }
import ./invoice { Report }
import ./level { Level, OnHand }
import ./policy { Policies, Policy }
import ./supply { House }
import ./units { Amount }
import ./weather { Weather }

pub fn date(text: Str) -> Date { Date.read(text) else panic("a test's date is malformed") }

// Round numbers, to make answers easy to work out by hand. Every normal day has 20 degree days, on
// which a home of 100 square metres earns $10 and needs 100 kWh. A litre of oil gives 8 kWh, and a
// cord of wood 3,000.
pub const plain_policy = Policy {
  base_dollars: 350,
  dollars_per_m2_degree_day: 0.005,
  hardship_budget: 1_000,
  dangerous_cold_c: -30,
  normal_means_c: [-2; 12],
  kwh_per_m2_degree_day: 0.05,
  oil: policy.HeatValue { kwh_per_unit: 10, efficiency_percent: 80 },
  wood: policy.HeatValue { kwh_per_unit: 5_000, efficiency_percent: 60 },
}

// Every home gets $1,000, whatever its size and the weather.
pub const flat_policy = Policy {
  ..plain_policy,
  base_dollars: 1_000,
  dollars_per_m2_degree_day: 0,
  hardship_budget: 5_000,
}

pub fn oil_report(amount: Amount) -> Report {
  Report {
    supplier_id: "north",
    business: "North Fuels",
    number: "1",
    home_id: "h",
    delivery: Delivery { fuel: :oil, quantity: 500, date: date("2027-01-05") },
    amount,
    is_emergency: false,
  }
}

pub fn plain_house(winter: Weather = Weather {}) -> House {
  policies = Frozen.of(Policies { by_season: [(2026, plain_policy)] })
  House { area: 100, policies, winter: Frozen.of(winter) }
}

pub fn stocked(fuel: Fuel, quantity: Quantity, day: Str) -> Delivery {
  Delivery { fuel, quantity, date: date(day) }
}

pub fn measured(fuel: Fuel, quantity: OnHand, day: Str) -> Level {
  Level { fuel, date: date(day), quantity, source: :entered }
}
