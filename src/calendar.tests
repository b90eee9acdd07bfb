import ./samples { date }

expect days(2026).size == 365 and days(2027).size == 366
expect season_of(date("2027-06-30")) == 2026 and season_of(date("2027-07-01")) == 2027
expect season_of(date("2000-06-30")) is none and season_of(date("9999-12-31")) is none

test "each of a season's days is in that season" (season: Season) {
  expect days(season).all(day => season_of(day) == season)
}
