import tasks
import server/scenarios { TestClient, anonymous, power_loss, start }
import /src/delivery { FuelUnits, Quantity }
import /src/policy { HeatValue, Policy }
import /src/samples { date, flat_policy }
import /src/scenes {
  Slip, Town, add_home, add_household, outcome_of, record_days, set_policy, set_up, with_server,
}
import /src/units { Kwh }

with scenarios

// A sound house needs 70 kWh a day, which is 10 litres or a fiftieth of a cord.
const terms = Policy {
  ..flat_policy,
  kwh_per_m2_degree_day: 0.035,
  oil: HeatValue { kwh_per_unit: 10, efficiency_percent: 70 },
  wood: HeatValue { kwh_per_unit: 7_000, efficiency_percent: 50 },
}

fn with_town(scene: fn(Town)) {
  with_server(() => {
    town = set_up()
    set_policy(town.office, terms)
    days = date("2026-07-01").through(date("2027-01-05")).map(day => "{day}")
    record_days(town.office, days.map(day => day[..]), -2)
    scene(town)
  })
}

fn Town.levels(self, season: Season = 2026) -> List<Text> {
  reply = @household.get("/seasons/{season}/homes/{@home_id}/levels")
  json.decode<Levels>(reply.body).levels.map(one => {
    var line = "{one.date} {one.fuel.name} {short(one.quantity)} {one.source.name}"
    if one.burned is some(burned) { line += ", burned {short(burned)}" }
    if one.unexplained is some(extra) { line += ", unexplained {short(extra)}" }
    line
  })
}

// Each of these days has so much heat from `fuel`, and none from any other.
fn Town.expect_heat(self, first: Str, last: Str, fuel: Fuel, kwh: Kwh, is_estimate: Bool = false) {
  days = @heat(calendar.season_of(date(first)) else panic("it's near 2026"))
    .filter(day => date(first) <= day.date <= date(last))
  expect days.map(day => day.date) == date(first).through(date(last))
  for day in days {
    expect day.total() == kwh and [day.oil_kwh, day.wood_kwh][Int(fuel)] == kwh
    expect day.estimated_kwh == if is_estimate { kwh } else { 0 }
  }
}

fn short(quantity: FuelUnits) -> Text { quantity.text().without_trailing_zeros() }

test "the lowest level that's reported for a day counts, until its invoice is cancelled" {
  with_town(town => {
    town.deliver([town.oil("A", "2026-12-01", 300, level_before: 500)])
    second = town.report(town.oil("B", "2026-12-01", 300, level_before: 200))
    expect town.levels() == ["2026-12-01 oil 200 delivery"]

    expect town.outcome(town.oil("B", "2026-12-01", 300, level_before: 100)) == "200"
    expect town.levels() == ["2026-12-01 oil 200 delivery"]

    expect town.cancel(second).status() == 200
    expect town.levels() == ["2026-12-01 oil 500 delivery"]
    expect town.outcome(town.oil("B", "2026-12-01", 300, level_before: 150)) == "409 was_cancelled"

    brimming = town.oil("C", "2027-01-06", 300, level_before: 1_000_000)
    expect town.outcome(Slip { ..brimming, is_emergency: true }) == "201"
  })
}

test "a season lists its own levels, by date and oil first, even if it has no policy" {
  with_town(town => {
    town.deliver([
      town.wood("1", "2026-12-01", 1, level_before: 2),
      town.oil("2", "2026-12-01", 300, level_before: 400),
      town.wood("3", "2026-07-01", 1, level_before: 3),
      town.oil("4", "2026-12-02", 300),
      Slip { ..town.oil("5", "2025-06-30", 300, level_before: 0), is_emergency: true },
    ])
    expect town.levels() == [
      "2026-07-01 wood 3 delivery",
      "2026-12-01 oil 400 delivery",
      "2026-12-01 wood 2 delivery, burned 2, unexplained 0",
    ]
    expect town.levels(2025).is_empty()
    expect town.levels(2024) == ["2025-06-30 oil 0 delivery"]
  })
}

test "an entered level outranks a reported one until it's removed, and outlasts a power loss" {
  with_town(town => {
    town.deliver([town.oil("1", "2026-12-01", 300, level_before: 200)])
    path = town.level_path(:oil, "2026-12-01")
    expect town.household.delete(path).status() == 404

    town.enter(:oil, "2026-12-01", 0)
    town.enter(:wood, "2026-12-01", 1)
    expect town.office.put(path, `{"quantity":600.5}`).status() == 204
    power_loss()
    start([])
    expect town.levels() == ["2026-12-01 oil 600.5 entered", "2026-12-01 wood 1 entered"]

    expect town.household.delete(path).status() == 204 and town.office.delete(path).status() == 404
    expect town.levels() == ["2026-12-01 oil 200 delivery", "2026-12-01 wood 1 entered"]
  })
}

fn statuses(client: TestClient, home_id: Str, form: Str) -> [Int; 3] {
  path = "/homes/{home_id}/levels/oil/2026-12-01"
  [
    client.get("/seasons/2026/homes/{home_id}/levels").status(),
    client.put(path, form).status(),
    client.delete(path).status(),
  ]
}

test "only the household and staff see or change a home's levels" {
  with_town(town => {
    neighbour = add_household(town.office, "bo", add_home(town.office, "2 River Road"))
    town.enter(:oil, "2026-12-01", 500)
    for form in [`{"quantity":1}`, `{"quantity":-1}`] {
      expect statuses(neighbour, town.home_id, form) == [404, 404, 404]
      expect statuses(town.supplier, town.home_id, form) == [404, 404, 404]
      expect statuses(anonymous(), town.home_id, form) == [401, 401, 401]
      expect statuses(town.office, "nowhere", form) == [404, 404, 404]
    }

    expect town.levels() == ["2026-12-01 oil 500 entered"]
    expect statuses(town.office, town.home_id, `{"quantity":1}`) == [200, 204, 204]
  })
}

test "a level that can't be right is refused" {
  with_town(town => {
    cases = [
      (town.level_path(:electricity, "2026-12-01"), "400 bad_fuel", 400),
      (town.level_path(:oil, "2027-03-02"), "400 future_date", 400),
      (town.level_path(:oil, "1999-12-01"), "400 date_too_early", 400),
      (town.level_path(:oil, "2025-12-01"), "409 no_policy", 404),
      (town.level_path(:oil, "2027-02-30"), "404 not_found", 404),
      ("/homes/{town.home_id}/levels/coal/2026-12-01", "404 not_found", 404),
    ]
    for (path, on_entry, on_removal) in cases {
      expect outcome_of(town.office.put(path, `{"quantity":1}`)) == on_entry
      expect town.office.delete(path).status() == on_removal
    }

    for form in [`{"quantity":-1}`, `{"quantity":1000000.001}`, `{"quantity":0.0001}`, `{}`] {
      expect town.office.put(town.level_path(:oil, "2026-12-01"), form).status() == 400
    }

    town.enter(:oil, "2027-03-01", 1_000_000)  // That's today.
    expect town.levels() == ["2027-03-01 oil 1000000 entered"]
  })
}

test "of several callers who remove a level at once, one succeeds, and a report's level is kept" {
  with_town(town => {
    town.enter(:oil, "2026-12-01", 600)
    path = town.level_path(:oil, "2026-12-01")
    found = tasks.map_index(4, turn => match turn {
      0 => town.report(town.oil("1", "2026-12-01", 300, level_before: 200)).status()
      1 => town.office.delete(path).status()
      else => town.household.delete(path).status()
    })

    expect found.sorted() == [201, 204, 404, 404]
    expect town.levels() == ["2026-12-01 oil 200 delivery"]
  })
}

test "a level that ends a stretch shows what was burned, or what's unexplained" {
  with_town(town => {
    town.deliver([town.wood("1", "2026-11-01", 1), town.wood("2", "2026-12-01", 4)])
    _ = town.cancel(town.report(town.wood("3", "2026-11-10", 8)))
    town.enter(:wood, "2026-11-01", 1)
    town.enter(:wood, "2026-12-01", 3)
    town.enter(:wood, "2026-12-02", 6.5)
    expect town.household.get("/seasons/2026/homes/{town.home_id}/levels").json_at("levels.0")
      == `{"date":"2026-11-01","fuel":"wood","quantity":1.000,"source":"entered"}`
    expect town.levels()[1..] == [
      "2026-12-01 wood 3 entered, burned 0, unexplained 1",
      "2026-12-02 wood 6.5 entered, burned 0.5, unexplained 0",
    ]
  })
}

fn Town.expect_drafty_november(self) {
  expect @levels()
    == ["2026-11-01 oil 600 delivery", "2026-12-01 oil 390 delivery, burned 510, unexplained 0"]
  @expect_heat("2026-11-01", "2026-11-30", :oil, 119)
  expect @finding() == "170% on 30 days" and @refill() == "2027-01-22"
}

test "the levels on two fills show a drafty house, until one is corrected or cancelled" {
  with_town(town => {
    town.deliver([town.oil("1", "2026-11-01", 300, level_before: 600)])
    second = town.report(town.oil("2", "2026-12-01", 510, level_before: 390))
    town.expect_drafty_november()
    invoices = town.office.get("/seasons/2026/invoices").body

    town.enter(:oil, "2026-12-01", 600)
    expect town.levels()[1] == "2026-12-01 oil 600 entered, burned 300, unexplained 0"
    expect town.finding() == "sound" and town.refill() == "2027-03-22"
    expect town.office.get("/seasons/2026/invoices").body == invoices

    path = town.level_path(:oil, "2026-12-01")
    expect town.household.delete(path).status() == 204
    town.expect_drafty_november()
    expect town.household.delete(path).status() == 404
    expect town.office.get("/seasons/2026/invoices").body == invoices

    expect town.cancel(second).status() == 200
    expect town.levels() == ["2026-11-01 oil 600 delivery"]
    expect town.finding() == "not assessed" and town.refill() == "2027-01-30"
  })
}

test "two levels clear a sound house that stacked wood all fall" {
  with_town(town => {
    town.deliver(["09", "10", "11", "12"].map(month => town.wood(month, "2026-{month}-15", 2)))
    expect town.finding().starts_with("327% ")

    town.enter(:wood, "2027-01-03", 5.8)
    town.enter(:wood, "2026-09-15", 0)
    expect town.levels()[1] == "2027-01-03 wood 5.8 entered, burned 2.2, unexplained 0"
    town.expect_heat("2026-09-15", "2027-01-02", :wood, 70)
    expect town.finding() == "sound" and town.refill() == "2027-10-20"
  })
}

test "a stretch with wood that nobody delivered has no heat, and sets no rate" {
  with_town(town => {
    town.enter(:wood, "2026-11-01", 1)
    town.deliver([town.wood("1", "2026-11-10", 1)])
    town.enter(:wood, "2026-12-01", 3)
    expect town.levels()[1] == "2026-12-01 wood 3 entered, burned 0, unexplained 1"
    town.expect_heat("2026-11-01", "2026-11-30", :wood, 0)
    expect town.finding() == "not assessed" and town.refill() == "2027-04-30"
  })
}

test "a first level is taken off the latest deliveries, and the stocks beside it stay estimates" {
  with_town(town => {
    town.deliver(["09-01", "10-11", "11-20"].map(day => town.oil(day, "2026-{day}", 400)))
    town.enter(:oil, "2026-11-30", 500)
    town.expect_heat("2026-09-01", "2026-10-10", :oil, 70)
    town.expect_heat("2026-10-11", "2026-11-29", :oil, 42, is_estimate: true)
    expect town.refill() == "2027-01-19"

    town.deliver([town.oil("12-20", "2026-12-20", 200)])
    town.expect_heat("2026-11-30", "2026-12-19", :oil, 175, is_estimate: true)
    expect town.finding() == "sound" and town.refill() == "2027-01-09"
  })
}

test "a stretch may cross seasons, but not last over 400 days" {
  with_town(town => {
    set_policy(town.office, terms, season: 2025)
    town.enter(:wood, "2025-11-01", 9)
    town.enter(:wood, "2026-12-06", 1)
    expect town.levels() == ["2026-12-06 wood 1 entered, burned 8, unexplained 0"]
    town.expect_heat("2026-06-30", "2026-06-30", :wood, 70)
    town.expect_heat("2026-07-01", "2026-07-01", :wood, 70)

    expect town.household.delete(town.level_path(:wood, "2026-12-06")).status() == 204
    town.enter(:wood, "2026-12-07", 1)
    expect town.levels() == ["2026-12-07 wood 1 entered"]
    days = town.heat(2025) + town.heat(2026)
    expect days.all(day => day.estimated_kwh == day.wood_kwh)
    expect days.sum(day => day.wood_kwh) == 9 * 3_500
  })
}

test "the largest levels and deliveries, under the richest policy, break no reply" {
  with_town(town => {
    richest = HeatValue { kwh_per_unit: 20_000, efficiency_percent: 100 }
    set_policy(town.office, Policy { ..terms, wood: richest })
    for number in 0..9 {
      town.deliver([town.wood("{number}", "2026-11-01", 1_000_000, level_before: 1_000_000)])
    }

    town.enter(:wood, "2026-12-11", 0)
    town.expect_heat("2026-11-01", "2026-12-10", :wood, 5_000_000_000)
    expect town.finding() == "7142857142% on 40 days" and town.refill() == "2026-12-11"

    urgent = Slip { ..town.wood("9", "2027-01-06", 1, level_before: 0), is_emergency: true }
    expect town.outcome(urgent) == "201"
  })
}

// The house burned just what it should in October, and then took a delivery with no level.
fn Town.measure_october_and_fill(self) {
  @enter(:oil, "2026-10-01", 900)
  @enter(:oil, "2026-10-31", 600)
  @deliver([@oil("1", "2026-11-25", 550)])
}

fn Town.expect_only_october_counts(self) {
  @expect_heat("2026-10-01", "2026-10-30", :oil, 70)
  @expect_heat("2026-10-31", "2026-11-24", :oil, 168, is_estimate: true)
  expect @finding() == "sound" and @refill() == "2027-01-19"
}

test "what was on hand after a stretch stays an estimate, until a level shows what was burned" {
  with_town(town => {
    town.measure_october_and_fill()
    town.expect_only_october_counts()

    town.enter(:oil, "2026-12-25", 600)
    expect town.levels()[2] == "2026-12-25 oil 600 entered, burned 550, unexplained 0"
    town.expect_heat("2026-10-01", "2026-12-24", :oil, 70)
    expect town.finding() == "sound" and town.refill() == "2027-02-23"

    expect town.household.delete(town.level_path(:oil, "2026-12-25")).status() == 204
    town.expect_only_october_counts()
  })
}

test "the stocks after the one that a level begins still count" {
  with_town(town => {
    town.measure_october_and_fill()
    town.deliver([town.oil("2", "2026-12-15", 510)])
    town.expect_heat("2026-10-31", "2026-11-24", :oil, 168, is_estimate: true)
    town.expect_heat("2026-11-25", "2026-12-14", :oil, 192.5)
    expect town.finding() == "170% on 50 days" and town.refill() == "2027-01-14"
  })
}

test "a drafty house is listed on what was measured, and not on what it had left" {
  with_town(town => {
    town.enter(:oil, "2026-10-01", 900)
    town.enter(:oil, "2026-10-31", 390)
    town.deliver([town.oil("1", "2026-11-20", 850)])
    expect town.finding() == "170% on 30 days" and town.refill() == "2027-01-09"
  })
}

test "a home that ran dry is overdue, and its next delivery burns as if it heats the whole house" {
  with_town(town => {
    town.enter(:oil, "2026-11-01", 0)
    town.enter(:oil, "2026-12-01", 0)
    expect town.levels()[1] == "2026-12-01 oil 0 entered, burned 0, unexplained 0"
    expect town.refill() == "2026-12-01" and town.support("refills.0.is_overdue") == "true"

    town.deliver([town.oil("1", "2026-12-20", 300)])
    expect town.refill() == "2027-01-19"
  })
}

test "two months with an empty tank leave a drafty house's rate as it was" {
  with_town(town => {
    town.enter(:oil, "2026-10-01", 510)
    town.enter(:oil, "2026-10-31", 0)
    town.enter(:oil, "2026-12-30", 0)
    town.deliver([town.oil("1", "2026-12-30", 340)])
    expect town.finding() == "170% on 30 days" and town.refill() == "2027-01-19"
  })
}

test "a tank that went unused has no heat, and still gets a refill date" {
  with_town(town => {
    town.enter(:oil, "2026-11-01", 600)
    town.enter(:oil, "2026-12-01", 600)
    town.expect_heat("2026-11-01", "2026-11-30", :oil, 0)
    expect town.finding() == "not assessed" and town.refill() == "2027-01-30"
  })
}
