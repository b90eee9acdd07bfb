import ./samples { date, plain_policy }
import ./units { Celsius }

fn with_one_reading(area: FloorArea, mean: Celsius) -> Dollars {
  for_season(plain_policy, area, 2026, Weather {
    means_c: Map.of_pairs([(date("2027-01-05"), mean)]),
  })
}

expect for_season(plain_policy, 100, 2026, Weather {}) == 4_000
expect for_season(plain_policy, 200, 2026, Weather {}) == 7_650
expect with_one_reading(100, -42) == 4_020
expect with_one_reading(100, 30) == 3_990
expect with_one_reading(10, -2.1) == 715.01  // Half a cent goes to the household.

test "the largest allowance that the limits allow fits" {
  terms = Policy {
    ..plain_policy,
    base_dollars: 100_000_000,
    dollars_per_m2_degree_day: 1,
    base_temperature_c: 60,
    normal_means_c: [-90; 12],
  }

  expect for_season(terms, 2_000, 2027, Weather {}) == 209_800_000
}
