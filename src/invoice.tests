import ./samples { oil_report, plain_policy }
import ./units { Celsius }

const routine = oil_report(500)
const emergency = Report { ..routine, is_emergency: true }

fn with_low(low_c: Celsius, allowance_left: Amount) -> Circumstances {
  Circumstances { terms: plain_policy, reading: Reading { mean_c: 0, low_c }, allowance_left }
}

fn Invoice.split(self) -> Text {
  "{@shares.allowance} {@shares.hardship_fund} {@shares.household}"
}

test "the allowance pays first, and the household pays the rest of a routine delivery" {
  expect Invoice(routine, with_low(-40, 900)).split() == "500.00 0.00 0.00"
  expect Invoice(routine, with_low(-40, 499.99)).split() == "499.99 0.00 0.01"
  expect Invoice(routine, with_low(-40, 0)).split() == "0.00 0.00 500.00"
}

test "the fund pays an emergency's excess if the low reaches the threshold" {
  expect Invoice(emergency, with_low(-30, 120.01)).split() == "120.01 379.99 0.00"
  expect Invoice(emergency, with_low(-29.9, 120.01)).split() == "120.01 0.00 379.99"
}
