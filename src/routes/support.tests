import server/scenarios
import /src/delivery { FuelUnits, Quantity }
import /src/policy { HeatValue, Policy }
import /src/units { Kwh }
import /src/samples { Stored, date, plain_policy }
import /src/scenes {
  Slip, Town, add_home, add_household, record_day, set_policy, set_up, set_up_prairie, with_server,
}

with scenarios

test "a household's allowance follows the cold and the size of the home" {
  with_server(() => {
    town = set_up()
    expect town.support("allowance") == "4000.00"

    record_day(town.office, "2027-01-05", -42)
    record_day(town.office, "2026-01-05", -42)  // That's another season.
    expect town.support("allowance") == "4020.00"
    expect town.support("allowance_in_normal_winter") == "4000.00"
    expect town.support("degree_days") == "7340.0" and town.support("days_with_readings") == "1"

    larger = `{"address":"1 River Road","floor_area_m2":200}`
    expect town.office.put("/homes/{town.home_id}", larger).status() == 200
    expect town.support("allowance") == "7690.00"
  })
}

test "only the household and staff see a home's support" {
  with_server(() => {
    town = set_up()
    neighbour = add_household(town.office, "bo", add_home(town.office, "2 River Road"))
    path = "/seasons/2026/homes/{town.home_id}/support"
    expect town.office.get(path).status() == 200
    expect neighbour.get(path).status() == 404 and town.supplier.get(path).status() == 404
    expect town.household.get(path.replace("/2026/", "/2025/")).contains("no_policy")
  })
}

test "a household sees when to refill, by its own deliveries" {
  with_server(() => {
    town = set_up()
    _ = town.report(Slip { ..town.slip("0", 900), home_id: add_home(town.office, "2 River Road") })
    expect town.support("refills") == "[]"

    _ = town.report(town.slip("1", 900))
    overdue = `[{"fuel":"oil","likely_date":"2027-02-14","is_overdue":true}]`
    expect town.support("refills") == overdue

    // The first tank lasted 50 days.
    second = town.report(Slip { ..town.slip("2", 900), date: date("2027-02-24") })
    expect town.support("refills")
      == `[{"fuel":"oil","likely_date":"2027-04-15","is_overdue":false}]`
    _ = town.cancel(second)
    expect town.support("refills") == overdue
  })
}

test "a home that ran dry with no levels seems thrifty, and so gets a later date" {
  with_server(() => {
    town = set_up_prairie()
    town.deliver([town.oil("1", "2027-01-05", 200, 1)])
    expect town.refill() == "2027-01-17"
    town.deliver([town.oil("2", "2026-10-01", 200, 1)])
    expect town.refill() == "2027-03-17"
  })
}

// What staff see of a new home that has had one delivery of wood.
fn refills_after(town: Town, cords: Quantity, day: Str) -> Text {
  name = "{cords} cords on {day}"
  home_id = add_home(town.office, name)
  slip = Slip { ..town.wood(name, day, cords, 1), home_id }
  expect town.outcome(slip) == "201"
  town.office.get("/seasons/2026/homes/{home_id}/support").json_at("refills")
}

test "a home that buys over a year's wood is told when that runs out" {
  with_server(() => {
    town = set_up_prairie()
    expect refills_after(town, 8, "2025-09-01")
      == `[{"fuel":"wood","likely_date":"2026-10-20","is_overdue":true}]`
    expect refills_after(town, 12, "2025-09-01")
      == `[{"fuel":"wood","likely_date":"2027-02-12","is_overdue":false}]`
    expect refills_after(town, 8, "2026-09-01")
      == `[{"fuel":"wood","likely_date":"2027-10-20","is_overdue":false}]`
    expect refills_after(town, 20, "2026-09-01") == `[{"fuel":"wood","is_overdue":false}]`
    expect refills_after(town, 8, "2020-09-01") == "[]"
  })
}

expect refill_view(Refill { fuel: :oil, date: date("2026-01-01") }, date("2027-03-01")) is none

test "a colder day takes more of each fuel's heat" {
  with_server(() => {
    town = set_up()
    record_day(town.office, "2026-07-02", -42)
    oil = Slip { ..town.slip("1", 900), date: date("2026-07-01") }
    _ = town.report(oil)
    _ = town.report(Slip {
      ..town.slip("2", 9),
      fuel: :electricity,
      quantity: 80,
      period_start: oil.date,
      date: date("2026-07-02"),
    })

    days = town.heat()
    expect days.size == 365
    expect days[..3].map(day => day.oil_kwh) == [100, 300, 100]
    expect days[..3].map(day => day.electricity_kwh) == [20, 60, 0]
  })
}

test "a new season's policy loses none of the heat that was delivered in June" {
  with_server(() => {
    town = set_up()
    set_policy(town.office, plain_policy, season: 2025)
    set_policy(town.office, Policy { ..plain_policy, kwh_per_m2_degree_day: 0.1 })
    _ = town.report(Slip { ..town.slip("1", 900), date: date("2026-06-21") })
    expect (town.heat(2025) + town.heat(2026)).sum(day => day.oil_kwh) == 4_000
  })
}

type DayOffset = Int where 0 <= it < 365
type Loads = List<(Fuel, DayOffset)> where 1 <= it.size <= 4

test "whatever their policies, the seasons share out a delivery's heat and agree on its refill" (
  policies: [Policy; 3],
  loads: Loads,
) {
  set_time_limit(120s)
  with_server(() => {
    town = set_up()
    seasons: [Season; 3] = [2024, 2025, 2026]
    for at, season in seasons { set_policy(town.office, policies[at], season) }

    var delivered = Kwh(0)
    for number, (fuel, offset) in loads {
      day = calendar.days(2025)[offset]
      period_start = if fuel is :electricity { day.plus_days(-200) } else { none }
      urgent = town.emergency("{number}", 900)  // so that bills may overlap
      slip = Slip { ..urgent, fuel, quantity: 100, date: day, period_start }
      expect town.report(slip).status() == 201
      value = [policies[1].oil, policies[1].wood, policies[1].electricity][Int(fuel)]
      delivered += value.kwh_per_unit * value.efficiency_percent
    }

    expect seasons.sum(season => town.heat(season).sum(day => day.total())) == delivered
    for season in seasons {
      expect town.household.get("/seasons/{season}/homes/{town.home_id}/support").json_at("refills")
        == town.support("refills")
    }
  })
}

// A hundredth of a cord, or of a litre, heats the house for a day.
const rich_fuel = HeatValue { kwh_per_unit: 10_000, efficiency_percent: 100 }
const rich_policy = Policy { ..plain_policy, oil: rich_fuel, wood: rich_fuel }

// A stock came or was measured `age` days ago, and is enough for `lasts` days.
fn expect_refill(fuel: Stored, is_measured: Bool, age: Int, lasts: Int) {
  with_server(() => {
    town = set_up()
    start = date("2027-03-01").plus_days(-age) else panic("it's near 2026")
    for season in [calendar.starting_year(start), 2026] {
      set_policy(town.office, rich_policy, season)
    }

    quantity = FuelUnits(0.01) * lasts
    if is_measured {
      town.enter(fuel, "{start}", quantity)
    } else {
      expect town.outcome(Slip { ..town.slip("1", 1), fuel, quantity, date: start }) == "201"
    }

    days_left = lasts - age
    likely_date = if days_left <= 365 { start.plus_days(lasts) } else { none }
    refill = RefillView { fuel, likely_date, is_overdue: days_left < 0 }
    reply = town.household.get("/seasons/2026/homes/{town.home_id}/support")
    expect json.decode<Support>(reply.body).refills == if days_left < -365 { [] } else { [refill] }
  })
}

test "a refill has its date from a year before it's due until a year after" {
  expect_refill(:wood, is_measured: false, age: 800, lasts: 800 + each(-366, -365, -1, 0, 365, 366))
}

type Age = Int where 0 <= it <= 2_000
type Lifetime = Int where 1 <= it <= 2_000

test "however long ago a stock came, it's due on the day that it runs out" (
  fuel: Stored,
  is_measured: Bool,
  age: Age,
  lasts: Lifetime,
) {
  set_time_limit(120s)
  expect_refill(fuel, is_measured, age, lasts)
}
