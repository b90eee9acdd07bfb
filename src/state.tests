// These tests break each rule in `State.rules` on purpose. The routes never do, so nothing else
// would notice if a rule were weakened or removed.
import ./invoice { Circumstances, Report }
import ./samples { date, oil_report, plain_policy }
import ./units { Amount }

// Returns the rule that's broken if `user_id` makes this edit. Only "clerk" is staff.
fn broken_rule(before: State, user_id: Str, make_edit: fn(edit State)) -> Text? {
  rank = if user_id == "clerk" { staff_rank } else { 0 }
  var after = copy before, tx = saved_state.fake_tx(user_id, Moment.epoch(), rank)
  make_edit(edit after)
  saved_state.run_rules(before, after, edit tx)
  tx.broken_rule.map(rule => "{rule.text()}")
}

test "only staff change the office's records" {
  rule = "only staff change the office's records"
  home = Home { address: "1 River Road", floor_area_m2: 100 }
  expect broken_rule(State {}, "ann", state => state.homes.put("h", home)) == rule
  expect broken_rule(State {}, "ann", state => state.policies.put(2026, plain_policy)) == rule
  expect broken_rule(State {}, "ann", state => state.roles.put("ann", :household("h"))) == rule
  (day, reading) = (date("2027-01-05"), Reading { mean_c: -35, low_c: -40 })
  expect broken_rule(State {}, "ann", state => state.readings.put(day, reading)) == rule
}

fn oil_invoice(amount: Amount) -> Invoice {
  known = Circumstances { terms: plain_policy, reading: none, allowance_left: 0 }
  Invoice(oil_report(amount), known)
}

fn with_an_invoice() -> State {
  var state = State {}
  for id in ["north", "south"] { state.roles.put(id, :supplier("Fuels")) }
  state.invoices.put("1", oil_invoice(500))
  state
}

test "a report is never altered or removed" {
  (before, rule) = (with_an_invoice(), "a report is never altered or removed")
  expect broken_rule(before, "north", state => state.invoices.remove("1")) == rule
  expect broken_rule(before, "north", state => state.invoices.put("1", oil_invoice(9))) == rule
}

test "only its supplier reports a delivery" {
  var before = with_an_invoice()
  before.invoices.remove("1")
  expect broken_rule(before, "north", state => state.invoices.put("1", oil_invoice(9))) is none
  expect broken_rule(before, "south", state => state.invoices.put("1", oil_invoice(9)))
    == "only its supplier reports a delivery"
}

test "no delivery is paid for twice, but a duplicate that's already stored can be cancelled" {
  var before = with_an_invoice(), second = oil_invoice(9)
  expect broken_rule(before, "north", state => state.invoices.put("2", second))
    == "no delivery is paid for twice"

  before.invoices.put("2", second)
  second.cancellation = invoice.Cancellation {
    reason: "twice",
    staff_id: "clerk",
    at: Moment.epoch(),
  }

  expect broken_rule(before, "clerk", state => state.invoices.put("2", second)) is none
}

test "no household pays for an emergency in dangerous cold" {
  rule = "no household pays for an emergency in dangerous cold"
  report = Report { ..oil_report(500), is_emergency: true }
  (day, mild) = (report.delivery.date, Reading { mean_c: -5, low_c: -10 })
  bitter = Reading { mean_c: -35, low_c: -40 }
  known = Circumstances { terms: plain_policy, reading: mild, allowance_left: 0 }
  billed = Invoice(report, known)

  var before = State {}
  before.roles.put("north", :supplier("Fuels"))
  before.policies.put(2026, plain_policy)
  before.readings.put(day, bitter)
  expect broken_rule(before, "north", state => state.invoices.put("1", billed)) == rule

  before.readings.put(day, mild)
  before.invoices.put("1", billed)
  cautious = Policy { ..plain_policy, dangerous_cold_c: -10 }
  expect broken_rule(before, "clerk", state => state.readings.put(day, bitter)) == rule
  expect broken_rule(before, "clerk", state => state.policies.put(2026, cautious)) == rule
}

test "only staff cancel an invoice, and that's final" {
  rule = "only staff cancel an invoice, and that's final"
  var before = with_an_invoice(), cancelled = oil_invoice(500)
  cancelled.cancellation = invoice.Cancellation {
    reason: "wrong home",
    staff_id: "clerk",
    at: Moment.epoch(),
  }

  expect broken_rule(before, "clerk", state => state.invoices.put("1", cancelled)) is none
  expect broken_rule(before, "north", state => state.invoices.put("1", cancelled)) == rule

  before.invoices.put("1", cancelled)
  expect broken_rule(before, "clerk", state => state.invoices.put("1", oil_invoice(500))) == rule
}

test "only staff and its household change a home's entered levels" {
  rule = "only staff and its household change a home's entered levels"
  key: (Text, Date, Text) = ("h", date("2027-01-05"), "oil")
  var before = with_an_invoice()
  before.roles.put("ann", :household("h"))
  before.roles.put("bo", :household("next door"))
  before.levels.put(key, 500)
  for user_id in ["clerk", "ann"] {
    expect broken_rule(before, user_id, state => state.levels.put(key, 0)) is none
  }

  for user_id in ["bo", "north", ""] {
    expect broken_rule(before, user_id, state => state.levels.put(key, 0)) == rule
    expect broken_rule(before, user_id, state => state.levels.remove(key)) == rule
  }
}
