import ./calendar
import ./delivery { Delivery, Fuel, Quantity }
import ./history { History }
import ./level { Level }
import ./samples {
  Portions, Stored, Turns, Visits, date, fill_at, history_from, level_at, plain_house, plain_policy,
  portion_kwh, stocked,
}
import ./units { Celsius }
import ./weather { Weather }

fn steady(mean: Celsius) -> Weather {
  Weather { means_c: Map.of(calendar.days(2026), day => (day, mean)) }
}

fn assessed(deliveries: [Delivery], winter: Weather) -> Assessment? {
  assess(usage.by_day(plain_house(winter), History(deliveries), 2026), plain_policy)
}

fn percent(deliveries: [Delivery]) -> Int? {
  assessed(deliveries, steady(-2))?.percent_of_expected()
}

// The 30 days of November, for which the house is expected to need 3,000 kWh.
fn power(quantity: Quantity) -> Delivery {
  Delivery {
    fuel: :electricity,
    quantity,
    date: date("2026-11-30"),
    period_start: date("2026-11-01"),
  }
}

test "a home is flagged above the threshold, and not at it" {
  expect assessed([power(3_900)], steady(-2))?.needs_check(plain_policy) == false
  expect assessed([power(3_900.001)], steady(-2))?.needs_check(plain_policy) == true
}

test "fuels that each look modest are added together" {
  oil = ["2026-11-01", "2026-12-01"].map(day => stocked(:oil, 250, day))
  wood = ["2026-11-01", "2026-12-01"].map(day => stocked(:wood, 0.5, day))
  expect percent(oil + wood + [power(1_000)]) == 150
}

test "an unfinished woodpile neither condemns a home nor hides its other heat" {
  pile = stocked(:wood, 6, "2026-10-01")
  expect percent([pile, power(1_500)]) is none
  expect percent([pile, power(6_000)]) == 200
}

test "a home isn't judged on days that are too few, mild or unrecorded" {
  expect percent([]) is none
  expect percent([Delivery { ..power(9_000), date: date("2026-11-29") }]) is none
  expect assessed([power(9_000)], steady(8.1)) is none
  expect assessed([power(9_000)], Weather {}) is none
}

test "thousands of the largest deliveries don't overflow the comparison" {
  absurd = Assessment { days: 365, used_kwh: 100_000_000_000_000, expected_kwh: 1_000 }
  expect absurd.needs_check(plain_policy) and absurd.percent_of_expected() == 10_000_000_000_000
}

test "a bill for the lights doesn't hide a home that burns twice the oil it should" {
  oil = ["2026-12-01", "2027-01-10"].map(day => stocked(:oil, 1_000, day))
  lights = Delivery { ..power(600), period_start: date("2026-10-01") }
  expect percent(oil) == 200
  expect percent(oil + [lights]) == 200
}

// Enough for so many tenths of the heat that's expected in a month of 30 days.
fn load(fuel: Fuel, month: Int, tenths: Int) -> Delivery {
  day = calendar.days(2026)[month * 30]
  tenth: Quantity = match fuel {
    :oil => 37.5
    :wood => 0.1
    :electricity => 300
  }

  period_start = if fuel is :electricity { day.plus_days(-29) } else { none }
  Delivery { fuel, quantity: tenth * tenths, date: day, period_start }
}

type Month = Int where 0 <= it <= 11
type Tenths = Int where 1 <= it <= 30
type TooManyTenths = Int where 14 <= it <= 30

test "a home that uses too much of one fuel for a month is listed, whatever else it uses" (
  fuel: Fuel,
  month: Month,
  tenths: TooManyTenths,
  others: List<(Fuel, Month, Tenths)>,
) {
  var deliveries =
    others.filter(other => other.0 != fuel).map(other => load(other.0, other.1, other.2))
  deliveries.extend([load(fuel, month, tenths), load(fuel, month + 1, tenths)])
  expect assessed(deliveries, steady(-2))?.needs_check(plain_policy) == true
}

test "no more is held against a home than it has had, less what was on hand at its latest level" (
  fuel: Stored,
  visits: Visits,
) {
  // `gone` is what the levels show to have been burned. `since` is what came after the latest one.
  var on_hand = 0, gone = 0, since = 0
  for visit in visits {
    if visit.level is some(count) {
      gone += max(on_hand + since - count, 0)
      on_hand = count
      since = 0
    }

    since += visit.delivered
  }

  known = history_from(visits, fuel)
  latest = known.levels.last() else return
  days = usage.by_day(plain_house(steady(-2)), known, 2026)
  expect days.filter(day => day.date < latest.date).sum(known_heat) <= portion_kwh * gone
  expect days.filter(day => day.date >= latest.date).sum(known_heat) <= portion_kwh * since
}

// The tank is filled if it wouldn't last the next `wait` turns, and its gauge is then read again.
data Spell { wait: Turns, spare: Portions }
type Spells = List<Spell> where it.size <= 7

test "a sound house is judged on just what its levels measured, whenever its next delivery comes" (
  fuel: Stored,
  at_first: Portions,
  spells: Spells,
  next: Spell,
) {
  var deliveries = List<Delivery>(), levels: List<Level> = [level_at(0, fuel, at_first)]
  var turn = 0, on_hand: Int = at_first
  for spell in spells {
    if on_hand < spell.wait {
      deliveries.push(fill_at(turn, fuel, spell.wait + spell.spare))
      on_hand += spell.wait + spell.spare
    }

    turn += spell.wait
    on_hand -= spell.wait
    levels.push(level_at(turn, fuel, on_hand))
  }

  deliveries.push(fill_at(turn + next.wait, fuel, 1 + next.spare))
  days = usage.by_day(plain_house(steady(-2)), History(deliveries, levels), 2026)
  needed = portion_kwh * turn
  expect assess(days, plain_policy)
    == if turn * 3 >= 30 {
      some(Assessment { days: turn * 3, used_kwh: needed, expected_kwh: needed })
    } else {
      none
    }
}

// The percentage at which a home is listed, or 0 if it isn't.
fn listed_at(days: [DayOfHeat]) -> Int {
  found = assess(days, plain_policy) else return 0
  if found.needs_check(plain_policy) { found.percent_of_expected() } else { 0 }
}

test "a tank or woodpile that's only been seen once never makes a home look worse" (
  fuel: Stored,
  visits: Visits,
  bills: List<(Month, Tenths)>,
  spare: (Month, Tenths),
) {
  (house, known) = (plain_house(steady(-2)), history_from(visits, fuel))
  deliveries = known.deliveries + bills.map(bill => load(:electricity, bill.0, bill.1))
  without = listed_at(usage.by_day(house, History(deliveries, known.levels), 2026))

  other: Fuel = if fuel is :oil { :wood } else { :oil }
  delivered = History(deliveries + [load(other, spare.0, spare.1)], known.levels)
  measured = History(deliveries, known.levels + [level_at(spare.0 * 10, other, spare.1 * 3)])
  for history in [delivered, measured] {
    expect listed_at(usage.by_day(house, history, 2026)) <= without
  }
}

type RunDays = Int where 1 <= it <= 45
type DailyKwh = Int where 1 <= it <= 250

// Days that are all alike, on each of which a sound house needs 100 kWh.
data Run { days: RunDays, known: [DailyKwh?; 3], estimated: DailyKwh? }
type Runs = List<Run> where it.size <= 8

fn days_of(runs: [Run]) -> List<DayOfHeat> {
  runs.flat_map(run => {
    (known, estimated) = (run.known.map(kwh => Kwh(kwh else 0)), Kwh(run.estimated else 0))
    (oil, wood, electricity) = (known[0], known[1], known[2])
    List.filled(run.days, DayOfHeat {
      date: date("2026-11-01"),
      degree_days: 20,
      has_reading: true,
      expected_kwh: 100,
      oil_kwh: oil,
      wood_kwh: wood + estimated,
      electricity_kwh: electricity,
      estimated_kwh: estimated,
      is_known: [oil > 0, wood > 0, electricity > 0],
    })
  })
}

test "whatever days they fall on, estimates never make a home look worse" (runs: Runs) {
  without = runs.map(run => Run { ..run, estimated: none })
  expect listed_at(days_of(runs)) <= listed_at(days_of(without))
}

test "no estimate hides a home that's over the threshold while one fuel is known" (runs: Runs) {
  for fuel in Fuel.all {
    own = runs.filter(run => run.known[Int(fuel)] is not none)
    days = own.sum(run => run.days)
    used = own.sum(run => run.days * run.known.sum(kwh => kwh else 0))
    if days >= 30 and used > 130 * days { expect listed_at(days_of(runs)) >= used / days }
  }
}
