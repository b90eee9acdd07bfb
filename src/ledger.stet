// Charges invoices to the stored allowances. No balance is stored, so none can go stale: each is
// added up from the invoices.
import error
import time { Date }
import ./allowance
import ./calendar { Season }
import ./invoice { Cancellation, Circumstances, Invoice, Report, Shares }
import ./state { State }
import ./units { Dollars }

// In the order that they were reported.
fn payable_invoices(state: State, home_id: Str, season: Season) -> List<(Text, Invoice)> {
  state.invoices
    .all_with_key(it => it.home, (home_id, season))
    .to_list()
    .filter(((_, bill)) => bill.is_payable())
}

pub data Balance { allowance: Dollars, paid: Shares }

// A mild spell can lower an allowance to less than it has already paid. Nothing is taken back.
pub fn Balance.remaining(self) -> Dollars { max(@allowance - @paid.allowance, 0) }

// A season has no allowance until it has a policy.
pub fn balance(state: State, home_id: Str, season: Season) -> Balance {
  home = state.homes.get(home_id) else panic("a home that's been found is never removed")
  granted = match state.policies.get(season) {
    some(terms) => allowance.for_season(terms, home.floor_area_m2, season, state.weather_in(season))
    none => Dollars(0)
  }

  shares = payable_invoices(state, home_id, season).map(((_, bill)) => bill.shares)
  Balance { allowance: granted, paid: invoice.total(shares) }
}

fn circumstances(state: State, report: Report) -> Circumstances {
  season = report.delivery.season()
  Circumstances {
    terms: state.policies.get(season),
    reading: state.readings.get(report.delivery.date),
    allowance_left: balance(state, report.home_id, season).remaining(),
  }
}

// Returns the invoice for this delivery, if it has been reported before.
pub fn earlier_invoice(state: State, report: Report) -> (Text, Invoice)? {
  state.invoices.find(it => it.delivery, report.delivery_key())
}

// Saves a new delivery's invoice under `id`, or fails with an invoice.Refusal.
pub fn charge(edit state: State, id: Str, report: Report) -> Invoice {
  spec may_be_in_danger = report.is_emergency
    and not invoice.is_known_safe(
      (old state).policies.row(report.delivery.season()),
      (old state).readings.row(report.delivery.date),
    )
  claim if may_be_in_danger { succeeds and result.shares.household == 0 }
  claim if succeeds { result.report == report and state.invoices.row(id) == result }

  is_number_used = state.invoices.count_by(it => it.number, report.number_key()) > 0
  bill = invoice.accept(report, circumstances(state, report), is_number_used)
  state.invoices.insert(id, bill)
  bill
}

// Call this after changing the day's reading or its season's policy.
pub fn review_emergencies(edit state: State, day: Date) {
  for (id, bill) in state.invoices.all_with_key(it => it.emergency, day).to_list() {
    known = circumstances(state, bill.report)
    _ = state.invoices.update(id, stored => stored.review(known))
  }
}

// The allowance that this frees goes first to anything that the household was billed for.
pub fn cancel(edit state: State, id: Str, cancellation: Cancellation) -> Invoice {
  var bill = error.found(state.invoices.get(id))
  if not bill.is_payable() {
    fail error.conflict("It's already cancelled.", code: "already_cancelled")
  }

  bill.cancellation = cancellation
  state.invoices.put(id, bill)

  (home_id, season) = (bill.report.home_id, bill.report.delivery.season())
  var left = balance(state, home_id, season).remaining()
  for (other_id, other) in payable_invoices(state, home_id, season) {
    var relieved = other
    relieved.relieve_household(left)
    left -= relieved.shares.allowance - other.shares.allowance
    if relieved != other { state.invoices.put(other_id, relieved) }
  }

  bill
}
