import ./samples { date, plain_policy }

test "degree days come from readings, or else from the month's normal" {
  var terms = plain_policy
  terms.normal_means_c[1] = -12
  days = date("2027-01-29").through(date("2027-02-01"))
  var recorded = Weather {}
  expect recorded.degree_days(days, terms) == 90

  recorded.means_c[days[0]] = -30.5
  recorded.means_c[days[1]] = 25  // A warm day doesn't cancel a cold one.
  expect recorded.degree_days(days, terms) == 98.5
}
