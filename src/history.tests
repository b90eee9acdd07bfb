import ./samples { measured, stocked }

fn burned(known: History) -> List<FuelUnits?> {
  known.periods(:oil).map(period => period.stretch()?.burned)
}

test "a stretch has its own fuel's deliveries, from its first day to the day before its last level" {
  deliveries = [
    stocked(:oil, 1, "2026-12-01"),
    stocked(:oil, 20, "2026-11-30"),
    stocked(:oil, 300, "2026-11-01"),
    stocked(:oil, 4_000, "2026-10-31"),
    stocked(:wood, 50_000, "2026-11-15"),
  ]
  levels = [
    measured(:oil, 0.25, "2026-12-01"),
    measured(:wood, 7, "2026-11-15"),
    measured(:oil, 0.75, "2026-11-01"),
  ]
  expect burned(History(deliveries, levels)) == [none, 320.5, none]
}

test "levels make a stretch if they're at most 400 days apart" {
  first = measured(:oil, 9, "2025-11-01")
  expect burned(History([], [first, measured(:oil, 1, "2026-12-06")])) == [none, 8, none]
  expect burned(History([], [first, measured(:oil, 1, "2026-12-07")])) == [none, none, none]
}
