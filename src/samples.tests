// Values that the tests share.
import time { Date }
import ./calendar
import ./delivery { Delivery, Fuel, FuelUnits, Quantity }
import ./history { History }
import ./invoice { Report }
import ./level { Level, OnHand }
import ./policy { Policies, Policy }
import ./supply { House }
import ./units { Amount, Kwh }
import ./weather { Weather }

pub fn date(text: Str) -> Date { Date.read(text) else panic("a test's date is malformed") }

// Round numbers, to make answers easy to work out by hand. Every normal day has 20 degree days, on
// which a home of 100 square metres earns $10 and needs 100 kWh. A litre of oil gives 8 kWh, and a
// cord of wood 3,000.
pub const plain_policy = Policy {
  base_dollars: 350,
  dollars_per_m2_degree_day: 0.005,
  hardship_budget: 1_000,
  dangerous_cold_c: -30,
  normal_means_c: [-2; 12],
  kwh_per_m2_degree_day: 0.05,
  oil: policy.HeatValue { kwh_per_unit: 10, efficiency_percent: 80 },
  wood: policy.HeatValue { kwh_per_unit: 5_000, efficiency_percent: 60 },
}

// Every home gets $1,000, whatever its size and the weather.
pub const flat_policy = Policy {
  ..plain_policy,
  base_dollars: 1_000,
  dollars_per_m2_degree_day: 0,
  hardship_budget: 5_000,
}

// Every home gets $2,000. The most that 500 L of oil may cost is $929.50.
pub const priced_policy = Policy {
  ..flat_policy,
  base_dollars: 2_000,
  max_dollars_per_litre: 1.859,
  max_dollars_per_cord: 400,
}

// README.md's normal means and the default heat values. Every home gets $2,000.
pub const prairie_policy = Policy {
  base_dollars: 2_000,
  dollars_per_m2_degree_day: 0,
  hardship_budget: 25_000,
  dangerous_cold_c: -30,
  normal_means_c: [-22, -19, -11, -1, 7, 14, 18, 16, 9, 2, -9, -18],
  max_dollars_per_litre: 1.859,
}

pub fn oil_report(amount: Amount) -> Report {
  Report {
    supplier_id: "north",
    business: "North Fuels",
    number: "1",
    home_id: "h",
    delivery: Delivery { fuel: :oil, quantity: 500, date: date("2027-01-05") },
    amount,
    is_emergency: false,
  }
}

pub fn plain_house(winter: Weather = Weather {}) -> House {
  policies = Frozen.of(Policies { by_season: [(2026, plain_policy)] })
  House { area: 100, policies, winter: Frozen.of(winter) }
}

pub fn stocked(fuel: Fuel, quantity: Quantity, day: Str) -> Delivery {
  Delivery { fuel, quantity, date: date(day) }
}

pub fn measured(fuel: Fuel, quantity: OnHand, day: Str) -> Level {
  Level { fuel, date: date(day), quantity, source: :entered }
}

// In drawn histories, time goes in turns of three days. A sound house burns one portion in each.
pub const portion_kwh: Kwh = 300

fn portions(fuel: Fuel, count: Int) -> FuelUnits {
  if fuel is :oil { FuelUnits(37.5) * count } else { FuelUnits(0.1) * count }
}

pub fn fill_at(turn: Int, fuel: Fuel, count: Int) -> Delivery {
  Delivery { fuel, quantity: portions(fuel, count), date: calendar.days(2026)[turn * 3] }
}

pub fn level_at(turn: Int, fuel: Fuel, count: Int) -> Level {
  day = calendar.days(2026)[turn * 3]
  Level { fuel, quantity: portions(fuel, count), date: day, source: :entered }
}

pub type Stored = Fuel where it is not :electricity
pub type Turns = Int where 1 <= it <= 15
pub type Portions = Int where 0 <= it <= 30

// So many turns after the last visit, the gauge may be read, and then fuel may be delivered.
pub data Visit { wait: Turns, level: Portions?, delivered: Portions }
pub type Visits = List<Visit> where it.size <= 7

pub fn history_from(visits: [Visit], fuel: Fuel) -> History {
  var deliveries = List<Delivery>(), levels = List<Level>(), turn = 0
  for visit in visits {
    turn += visit.wait
    if visit.level is some(count) { levels.push(level_at(turn, fuel, count)) }
    if visit.delivered > 0 { deliveries.push(fill_at(turn, fuel, visit.delivered)) }
  }

  History(deliveries, levels)
}
