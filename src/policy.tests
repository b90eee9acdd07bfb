import ./samples { date, plain_policy }

test "a policy is in force from its July 1 until the next, and the first covers earlier days" {
  later = Policy { ..plain_policy, base_temperature_c: 15 }
  both = Policies { by_season: [(2023, plain_policy), (2026, later)] }
  expect both.on(date(each("1999-07-02", "2023-07-01", "2026-06-30"))) == plain_policy
  expect both.on(date(each("2026-07-01", "3000-12-31"))) == later
}
