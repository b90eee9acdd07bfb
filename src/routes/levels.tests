import tasks
import server/scenarios { TestClient, anonymous, power_loss, start }
import /src/delivery { FuelUnits, Quantity }
import /src/level { OnHand }
import /src/policy { HeatValue, Policy }
import /src/samples { date, flat_policy }
import /src/scenes {
  Slip, Town, add_home, add_household, outcome_of, record_days, set_policy, set_up, with_server,
}

with scenarios

// A sound house needs 70 kWh a day, which is 10 litres or a fiftieth of a cord.
const terms = Policy {
  ..flat_policy,
  kwh_per_m2_degree_day: 0.035,
  oil: HeatValue { kwh_per_unit: 10, efficiency_percent: 70 },
  wood: HeatValue { kwh_per_unit: 7_000, efficiency_percent: 50 },
}

fn with_town(scene: fn(Town)) {
  with_server(() => {
    town = set_up()
    set_policy(town.office, terms)
    days = date("2026-07-01").through(date("2027-01-05")).map(day => "{day}")
    record_days(town.office, days.map(day => day[..]), -2)
    scene(town)
  })
}

fn Town.oil(self, number: Str, day: Str, quantity: Quantity, level_before: OnHand? = none) -> Slip {
  Slip { ..@slip(number, 600), date: date(day), quantity, level_before }
}

fn Town.wood(self, number: Str, day: Str, cords: Quantity, level_before: OnHand? = none) -> Slip {
  Slip { ..@oil(number, day, cords, level_before), fuel: :wood }
}

fn Town.deliver(self, slips: [Slip]) {
  for slip in slips { expect @outcome(slip) == "201" }
}

fn Town.levels(self, season: Season = 2026) -> List<Text> {
  reply = @household.get("/seasons/{season}/homes/{@home_id}/levels")
  json.decode<Levels>(reply.body).levels.map(one => {
    var line = "{one.date} {one.fuel.name} {short(one.quantity)} {one.source.name}"
    if one.burned is some(burned) { line += ", burned {short(burned)}" }
    if one.unexplained is some(extra) { line += ", unexplained {short(extra)}" }
    line
  })
}

fn short(quantity: FuelUnits) -> Text { quantity.text().without_trailing_zeros() }

test "the lowest level that's reported for a day counts, until its invoice is cancelled" {
  with_town(town => {
    town.deliver([town.oil("A", "2026-12-01", 300, level_before: 500)])
    second = town.report(town.oil("B", "2026-12-01", 300, level_before: 200))
    expect town.levels() == ["2026-12-01 oil 200 delivery"]

    expect town.outcome(town.oil("B", "2026-12-01", 300, level_before: 100)) == "200"
    expect town.levels() == ["2026-12-01 oil 200 delivery"]

    expect town.cancel(second).status() == 200
    expect town.levels() == ["2026-12-01 oil 500 delivery"]
    expect town.outcome(town.oil("B", "2026-12-01", 300, level_before: 150)) == "409 was_cancelled"

    brimming = town.oil("C", "2027-01-06", 300, level_before: 1_000_000)
    expect town.outcome(Slip { ..brimming, is_emergency: true }) == "201"
  })
}

test "a season lists its own levels, by date and oil first, even if it has no policy" {
  with_town(town => {
    town.deliver([
      town.wood("1", "2026-12-01", 1, level_before: 2),
      town.oil("2", "2026-12-01", 300, level_before: 400),
      town.wood("3", "2026-07-01", 1, level_before: 3),
      town.oil("4", "2026-12-02", 300),
      Slip { ..town.oil("5", "2025-06-30", 300, level_before: 0), is_emergency: true },
    ])
    expect town.levels() == [
      "2026-07-01 wood 3 delivery",
      "2026-12-01 oil 400 delivery",
      "2026-12-01 wood 2 delivery, burned 2, unexplained 0",
    ]
    expect town.levels(2025).is_empty()
    expect town.levels(2024) == ["2025-06-30 oil 0 delivery"]
  })
}

test "an entered level outranks a reported one until it's removed, and outlasts a power loss" {
  with_town(town => {
    town.deliver([town.oil("1", "2026-12-01", 300, level_before: 200)])
    path = town.level_path(:oil, "2026-12-01")
    expect town.household.delete(path).status() == 404

    town.enter(:oil, "2026-12-01", 0)
    town.enter(:wood, "2026-12-01", 1)
    expect town.office.put(path, `{"quantity":600.5}`).status() == 204
    power_loss()
    start([])
    expect town.levels() == ["2026-12-01 oil 600.5 entered", "2026-12-01 wood 1 entered"]

    expect town.household.delete(path).status() == 204 and town.office.delete(path).status() == 404
    expect town.levels() == ["2026-12-01 oil 200 delivery", "2026-12-01 wood 1 entered"]
  })
}

fn statuses(client: TestClient, home_id: Str, form: Str) -> [Int; 3] {
  path = "/homes/{home_id}/levels/oil/2026-12-01"
  [
    client.get("/seasons/2026/homes/{home_id}/levels").status(),
    client.put(path, form).status(),
    client.delete(path).status(),
  ]
}

test "only the household and staff see or change a home's levels" {
  with_town(town => {
    neighbour = add_household(town.office, "bo", add_home(town.office, "2 River Road"))
    town.enter(:oil, "2026-12-01", 500)
    for form in [`{"quantity":1}`, `{"quantity":-1}`] {
      expect statuses(neighbour, town.home_id, form) == [404, 404, 404]
      expect statuses(town.supplier, town.home_id, form) == [404, 404, 404]
      expect statuses(anonymous(), town.home_id, form) == [401, 401, 401]
      expect statuses(town.office, "nowhere", form) == [404, 404, 404]
    }

    expect town.levels() == ["2026-12-01 oil 500 entered"]
    expect statuses(town.office, town.home_id, `{"quantity":1}`) == [200, 204, 204]
  })
}

test "a level that can't be right is refused" {
  with_town(town => {
    cases = [
      (town.level_path(:electricity, "2026-12-01"), "400 bad_fuel", 400),
      (town.level_path(:oil, "2027-03-02"), "400 future_date", 400),
      (town.level_path(:oil, "1999-12-01"), "400 date_too_early", 400),
      (town.level_path(:oil, "2025-12-01"), "409 no_policy", 404),
      (town.level_path(:oil, "2027-02-30"), "404 not_found", 404),
      ("/homes/{town.home_id}/levels/coal/2026-12-01", "404 not_found", 404),
    ]
    for (path, on_entry, on_removal) in cases {
      expect outcome_of(town.office.put(path, `{"quantity":1}`)) == on_entry
      expect town.office.delete(path).status() == on_removal
    }

    for form in [`{"quantity":-1}`, `{"quantity":1000000.001}`, `{"quantity":0.0001}`, `{}`] {
      expect town.office.put(town.level_path(:oil, "2026-12-01"), form).status() == 400
    }

    town.enter(:oil, "2027-03-01", 1_000_000)  // That's today.
    expect town.levels() == ["2027-03-01 oil 1000000 entered"]
  })
}

test "of several callers who remove a level at once, one succeeds, and a report's level is kept" {
  with_town(town => {
    town.enter(:oil, "2026-12-01", 600)
    path = town.level_path(:oil, "2026-12-01")
    found = tasks.map_index(4, turn => match turn {
      0 => town.report(town.oil("1", "2026-12-01", 300, level_before: 200)).status()
      1 => town.office.delete(path).status()
      else => town.household.delete(path).status()
    })

    expect found.sorted() == [201, 204, 404, 404]
    expect town.levels() == ["2026-12-01 oil 200 delivery"]
  })
}

test "a level that ends a stretch shows what was burned, or what's unexplained" {
  with_town(town => {
    town.deliver([town.wood("1", "2026-11-01", 1), town.wood("2", "2026-12-01", 4)])
    _ = town.cancel(town.report(town.wood("3", "2026-11-10", 8)))
    town.enter(:wood, "2026-11-01", 1)
    town.enter(:wood, "2026-12-01", 3)
    town.enter(:wood, "2026-12-02", 6.5)
    expect town.household.get("/seasons/2026/homes/{town.home_id}/levels").json_at("levels.0")
      == `{"date":"2026-11-01","fuel":"wood","quantity":1.000,"source":"entered"}`
    expect town.levels()[1..] == [
      "2026-12-01 wood 3 entered, burned 0, unexplained 1",
      "2026-12-02 wood 6.5 entered, burned 0.5, unexplained 0",
    ]
  })
}
