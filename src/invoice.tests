import ./samples { oil_report, plain_policy }
import ./units { Celsius }

const routine = oil_report(500)
const emergency = Report { ..routine, is_emergency: true }

fn with_low(low_c: Celsius, allowance_left: Amount) -> Circumstances {
  Circumstances { terms: plain_policy, reading: Reading { mean_c: 0, low_c }, allowance_left }
}

fn Invoice.split(self) -> Text {
  "{@shares.allowance} {@shares.hardship_fund} {@shares.household}"
}

test "the allowance pays first, and the household pays the rest of a routine delivery" {
  expect accept(routine, with_low(-40, 900), Clashes {}).split() == "500.00 0.00 0.00"
  expect accept(routine, with_low(-40, 499.99), Clashes {}).split() == "499.99 0.00 0.01"
  expect accept(routine, with_low(-40, 0), Clashes {}).split() == "0.00 0.00 500.00"
}

test "the fund pays an emergency's excess if the low reaches the threshold" {
  expect accept(emergency, with_low(-30, 120.01), Clashes {}).split() == "120.01 379.99 0.00"
  expect accept(emergency, with_low(-29.9, 120.01), Clashes {}).split() == "120.01 0.00 379.99"
}

test "an emergency needs neither a policy nor a reading" {
  nothing_known = Circumstances { terms: none, reading: none, allowance_left: 0 }
  expect accept(routine, nothing_known, Clashes {}) fails :no_policy
  expect accept(emergency, nothing_known, Clashes {}).split() == "0.00 500.00 0.00"
}

test "a reused invoice number doesn't stop an emergency in dangerous cold" {
  reused = Clashes { is_number_used: true }
  expect accept(routine, with_low(-40, 0), reused) fails :invoice_number_used
  expect accept(emergency, with_low(-5, 0), reused) fails :invoice_number_used
  expect accept(emergency, with_low(-40, 0), reused).urgency is :dangerous_cold
}
