import ./delivery { Quantity }
import ./samples { date, plain_policy, stocked }

test "a policy is in force from its July 1 until the next, and the first covers earlier days" {
  later = Policy { ..plain_policy, base_temperature_c: 15 }
  both = Policies { by_season: [(2023, plain_policy), (2026, later)] }
  expect both.on(date(each("1999-07-02", "2023-07-01", "2026-06-30"))) == plain_policy
  expect both.on(date(each("2026-07-01", "3000-12-31"))) == later
}

fn most_for(quantity: Quantity, limit: PriceLimit) -> Dollars? {
  terms = Policy { ..plain_policy, max_dollars_per_litre: limit }
  terms.max_amount(stocked(:oil, quantity, "2026-12-01"))
}

test "the smallest and the largest limits are exact" {
  expect most_for(0.001, limit: 0.001) == 0.01
  expect most_for(10, limit: 0.001) == 0.01 and most_for(10.001, limit: 0.001) == 0.02
  expect most_for(1_000_000, limit: 100_000) == 100_000_000_000
}
