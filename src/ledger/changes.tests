// Makes the ledger's changes to a State directly, with no server.
import time { Date }
import /src/delivery { Delivery }
import /src/home { Home }
import /src/invoice { Cancellation, Report, Shares }
import /src/policy { Policy }
import /src/samples { oil_report, plain_policy, stocked }
import /src/state { State }
import /src/units { Celsius, Dollars }
import /src/weather { Reading }
import ./balances { balance, payable_invoices }
import ./cancelling { cancel }
import ./charging { charge }
import ./emergencies { record_readings, set_policy }

const routine = oil_report(500)
const emergency = Report { ..routine, is_emergency: true }

fn with_one_home() -> State {
  var state = State {}
  state.homes.put("h", Home { address: "1 River Road", floor_area_m2: 100 })
  state
}

fn record(edit state: State, day: Date, temperature: Celsius) {
  reading = Reading { mean_c: temperature, low_c: temperature }
  record_readings(edit state, Map.of_pairs([(day, reading)]))
}

test "an emergency needs neither a policy nor a reading" {
  var state = with_one_home()
  expect charge(edit state, "1", routine) fails :no_policy
  expect charge(edit state, "1", emergency).shares
    == Shares { allowance: 0, hardship_fund: 500, household: 0 }
}

test "a reused invoice number doesn't stop an emergency in dangerous cold" {
  var state = with_one_home()
  set_policy(edit state, 2026, plain_policy)
  _ = charge(edit state, "1", Report { ..routine, delivery: stocked(:oil, 500, "2026-12-01") })

  record(edit state, routine.delivery.date, -5)
  expect charge(edit state, "2", emergency) fails :invoice_number_used
  record(edit state, routine.delivery.date, -40)
  expect charge(edit state, "2", routine) fails :invoice_number_used
  expect charge(edit state, "2", emergency).urgency is :dangerous_cold
}

// Few days and large amounts, so that steps collide and the allowance runs out.
type DayOfMonth = Int where 1 <= it <= 3
type Thousands = Int where 0 <= it <= 5

type Step =
  | deliver(day: DayOfMonth, price: Thousands, is_emergency: Bool)
  | record(day: DayOfMonth, temperature: Celsius)
  | set_threshold(Celsius)
  | cancel_oldest

fn january(day: DayOfMonth) -> Date { Date { year: 2027, month: 1, day } }

fn take_step(edit state: State, number: Int, step: Step) {
  match step {
    :deliver(day, price, is_emergency) => {
      oil = oil_report(Dollars(price * 1_000))
      report = Report {
        ..oil,
        number: "{number}",
        is_emergency,
        delivery: Delivery { ..oil.delivery, date: january(day) },
      }

      _ = charge(edit state, number.zero_pad(6), report) catch _ {
        expect not is_emergency and not state.policies.has(2026)
      }
    }
    :record(day, temperature) => record(edit state, january(day), temperature)
    :set_threshold(dangerous_cold_c) =>
      set_policy(edit state, 2026, Policy { ..plain_policy, dangerous_cold_c })
    :cancel_oldest => {
      (id, _) = payable_invoices(state, "h", 2026).first() else return
      _ = cancel(edit state, id, Cancellation {
        reason: "wrong",
        staff_id: "s",
        at: Moment.epoch(),
      })
    }
  }
}

test "no order of events overspends an allowance, or sends an excess to the wrong payer" (
  steps: List<Step>,
) {
  var state = with_one_home(), known_dangerous = Set<Text>()
  for number, step in steps {
    paid_before = balance(state, "h", 2026).paid
    take_step(edit state, number, step)
    now = balance(state, "h", 2026)
    expect now.paid.allowance <= max(now.allowance, paid_before.allowance)
    if now.paid.household > paid_before.household { expect now.paid.allowance >= now.allowance }

    for (id, bill) in payable_invoices(state, "h", 2026) {
      var is_covered = bill.report.is_emergency
      if is_covered
          and state.policies.get(2026) is some(terms)
          and state.readings.get(bill.report.delivery.date) is some(reading) {
        if reading.low_c <= terms.dangerous_cold_c { known_dangerous.add(id) }
        is_covered = known_dangerous.has(id)
      }

      excess = if is_covered { bill.shares.hardship_fund } else { bill.shares.household }
      expect bill.shares.allowance + excess == bill.report.amount
    }
  }
}
