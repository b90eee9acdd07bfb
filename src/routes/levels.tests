import server/scenarios
import /src/delivery { FuelUnits, Quantity }
import /src/level { OnHand }
import /src/policy { HeatValue, Policy }
import /src/samples { date, flat_policy }
import /src/scenes { Slip, Town, record_days, set_policy, set_up, with_server }

with scenarios

// A sound house needs 70 kWh a day, which is 10 litres or a fiftieth of a cord.
const terms = Policy {
  ..flat_policy,
  kwh_per_m2_degree_day: 0.035,
  oil: HeatValue { kwh_per_unit: 10, efficiency_percent: 70 },
  wood: HeatValue { kwh_per_unit: 7_000, efficiency_percent: 50 },
}

fn with_town(scene: fn(Town)) {
  with_server(() => {
    town = set_up()
    set_policy(town.office, terms)
    days = date("2026-07-01").through(date("2027-01-05")).map(day => "{day}")
    record_days(town.office, days.map(day => day[..]), -2)
    scene(town)
  })
}

fn Town.oil(self, number: Str, day: Str, quantity: Quantity, level_before: OnHand? = none) -> Slip {
  Slip { ..@slip(number, 600), date: date(day), quantity, level_before }
}

fn Town.wood(self, number: Str, day: Str, cords: Quantity, level_before: OnHand? = none) -> Slip {
  Slip { ..@oil(number, day, cords, level_before), fuel: :wood }
}

fn Town.deliver(self, slips: [Slip]) {
  for slip in slips { expect @outcome(slip) == "201" }
}

fn Town.levels(self, season: Season = 2026) -> List<Text> {
  reply = @household.get("/seasons/{season}/homes/{@home_id}/levels")
  json.decode<Levels>(reply.body).levels.map(one => {
    "{one.date} {one.fuel.name} {short(one.quantity)} {one.source.name}"
  })
}

fn short(quantity: FuelUnits) -> Text { quantity.text().without_trailing_zeros() }

test "the lowest level that's reported for a day counts, until its invoice is cancelled" {
  with_town(town => {
    town.deliver([town.oil("A", "2026-12-01", 300, level_before: 500)])
    second = town.report(town.oil("B", "2026-12-01", 300, level_before: 200))
    expect town.levels() == ["2026-12-01 oil 200 delivery"]

    expect town.outcome(town.oil("B", "2026-12-01", 300, level_before: 100)) == "200"
    expect town.levels() == ["2026-12-01 oil 200 delivery"]

    expect town.cancel(second).status() == 200
    expect town.levels() == ["2026-12-01 oil 500 delivery"]
    expect town.outcome(town.oil("B", "2026-12-01", 300, level_before: 150)) == "409 was_cancelled"

    brimming = town.oil("C", "2027-01-06", 300, level_before: 1_000_000)
    expect town.outcome(Slip { ..brimming, is_emergency: true }) == "201"
  })
}

test "a season lists its own levels, by date and oil first, even if it has no policy" {
  with_town(town => {
    town.deliver([
      town.wood("1", "2026-12-01", 1, level_before: 2),
      town.oil("2", "2026-12-01", 300, level_before: 400),
      town.wood("3", "2026-07-01", 1, level_before: 3),
      town.oil("4", "2026-12-02", 300),
      Slip { ..town.oil("5", "2025-06-30", 300, level_before: 0), is_emergency: true },
    ])
    expect town.levels()
      == ["2026-07-01 wood 3 delivery", "2026-12-01 oil 400 delivery", "2026-12-01 wood 2 delivery"]
    expect town.levels(2025).is_empty()
    expect town.levels(2024) == ["2025-06-30 oil 0 delivery"]
  })
}
