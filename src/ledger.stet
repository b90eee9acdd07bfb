// Changes to the invoices that are already on record.
import error
import time { Date }
import ./allowance
import ./calendar { Season }
import ./doubts
import ./invoice { Cancellation, Circumstances, Invoice, Payer, Report, Shares }
import ./ledger/balances { balance_in, payable_invoices }
import ./ledger/dividing { circumstances, redivide }
import ./state {
  State, counts_for, is_same_delivery, levels_change_no_balance, redividing_twice,
  saving_one_invoice,
}
import ./units { Dollars }
import ./weather { Reading, Weather }
import ./policy { Policy }

// In the order that they were reported.
fn payable_emergencies(state: State, season: Season) -> List<(Text, Invoice)> {
  claim result.strictly_sorted((a, b) => a.0 < b.0)
  claim every (id, bill) in result {
    state.invoices.row(id) == bill and bill.is_payable() and bill.report.delivery.season() == season
  }

  claim every id: Text {
    if state.invoices.row(id) is some(bill)
        and bill.is_payable()
        and bill.report.is_emergency
        and bill.report.delivery.season() == season {
      result.map(row => row.0).has(id)
    }
  }

  state.invoices.all_with_key(it => it.emergency_season, season).to_list()
}

// Call this after changing one of the season's readings, or its policy. The emergencies draw on
// their allowances in the order that they were reported.
fn review_emergencies(edit state: State, season: Season) {
  claim state.is_redivided_from(old state)
  claim every id: Text {
    if state.is_wrongly_billed(id) {
      (old state).is_wrongly_billed(id) and not state.is_in_season(id, season)
    }
  }

  (winter, emergencies) = (state.weather_in(season), payable_emergencies(state, season))

  // Other writers wait for this, so each home's balance is only added up once.
  var remaining = Map<Text, Dollars>()
  for done, (id, bill) in emergencies {
    invariant state.is_redivided_from(old state)
    invariant every i in done..emergencies.size {
      state.invoices.row(emergencies[i].0) == emergencies[i].1
    }

    invariant every home: Text {
      if remaining.get(home) is some(known) {
        known.units == max(state.cents_left(home, season), 0)
      }
    }

    invariant every key: Text {
      if state.is_wrongly_billed(key) { (old state).is_wrongly_billed(key) }
    }

    invariant every i in 0..done { not state.is_wrongly_billed(emergencies[i].0) }

    home_id = bill.report.home_id
    edit left = remaining.get_or_insert_by(
      home_id,
      () => balance_in(state, home_id, season, winter).remaining(),
    )
    var reviewed = copy bill
    reviewed.review(circumstances(state, bill.report, left))
    spec so_far = state
    redivide(edit state, id, bill, reviewed, edit left)
    proof redividing_twice(old state, so_far, state)
  }
}

// Whether saving `now` over `was` divides the season's emergencies again. That can move money even
// if the two are equal, since a waiting emergency takes whatever its allowance has gained.
fn needs_review(was: Policy?, now: Policy) -> Bool {
  earlier = was else return true
  if earlier.without_limits() != now.without_limits() { return true }

  // Only the limits can differ. They have no bearing on who pays, so a save that sets, changes or
  // removes one moves no money. Nor does one that repeats a limit, which may be the same request
  // sent again. With no limit on either side, the save isn't about limits, so it's like any other.
  not earlier.has_limits() and not now.has_limits()
}

// For claims: the season has a policy, and it agrees with `now` on all but perhaps the price
// limits.
spec fn agrees_but_for_limits(was: Policy?, now: Policy) -> Bool {
  was is some(earlier)
    and now == (Policy {
      ..earlier,
      max_dollars_per_litre: now.max_dollars_per_litre,
      max_dollars_per_cord: now.max_dollars_per_cord,
    })
}

pub fn set_policy(edit state: State, season: Season, terms: Policy) {
  spec was = (old state).policies.row(season)
  spec changes_only_limits = was != terms and agrees_but_for_limits(was, terms)
  spec repeats_a_limit = was == terms
    and (terms.max_dollars_per_litre is not none or terms.max_dollars_per_cord is not none)
  claim state.policies.row(season) == terms
  claim if changes_only_limits or repeats_a_limit {
    identical(state.invoices, (old state).invoices)
  }

  claim state.is_redivided_from(State { ..old state, policies: state.policies })
  claim if (old state).protects_every_emergency() { state.protects_every_emergency() }

  is_reviewed = needs_review(state.policies.get(season), terms)
  state.policies.put(season, terms)
  if is_reviewed { review_emergencies(edit state, season) }
}

// Adds or corrects some days' readings.
pub fn record_readings(edit state: State, readings: Map<Date, Reading>) {
  claim every day: Date {
    state.readings.row(day) == (readings.get(day) else (old state).readings.row(day))
  }

  claim state.is_redivided_from(State { ..old state, readings: state.readings })
  claim if (old state).protects_every_emergency() { state.protects_every_emergency() }

  for day, reading in readings { state.readings.put(day, reading) }

  // This comes second, so that the allowances it draws on reflect the whole batch.
  spec recorded = state
  seasons = Set.of(readings.keys().filter_map(calendar.season_of)).keys()
  prove every day: Date {
    if readings.has(day) and calendar.season_of(day) is some(season) { seasons.has(season) }
  }

  for done, season in seasons {
    invariant state.is_redivided_from(recorded)
    invariant every id: Text {
      if state.is_wrongly_billed(id) {
        recorded.is_wrongly_billed(id)
          and every i in 0..done { not recorded.is_in_season(id, seasons[i]) }
      }
    }

    spec so_far = state
    review_emergencies(edit state, season)
    proof redividing_twice(recorded, so_far, state)
  }
}

// The home's season is then settled, with the allowance that this frees.
pub fn cancel(edit state: State, id: Str, cancellation: Cancellation) -> Invoice {
  spec was = (old state).invoices.row(id)
  claim succeeds == (was is some(stored) and stored.is_payable())
  claim if succeeds {
    state.invoices.row(id) == result
      and result.cancellation == cancellation
      and result.report == was?.report
      and result.shares == was?.shares
  }

  claim if succeeds {
    state.bills_only_if_spent(result.report.home_id, result.report.delivery.season())
  }

  claim every key: Text { state.is_fairly_drawn(old state, key) }
  claim state.bills_nobody_more(old state)
  claim state.repeats_no_delivery(old state)
  claim identical(state, State { ..old state, invoices: state.invoices })
  claim every key: Text {
    state.invoices.row(key) == (old state).invoices.row(key)
      or ((old state).invoices.row(key) is some(stored)
        and stored.is_payable()
        and state.invoices.row(key)?.report == stored.report)
  }

  claim if succeeds {
    state.differs_only_for(old state, result.report.home_id, result.report.delivery.season())
  }

  claim every other: Text {
    other == id
      or state.invoices.row(other)?.cancellation == (old state).invoices.row(other)?.cancellation
  }

  var bill = error.found(state.invoices.get(id))
  if not bill.is_payable() {
    fail error.conflict("It's already cancelled.", code: "already_cancelled")
  }

  bill.cancellation = cancellation
  state.invoices.put(id, bill)
  season = bill.report.delivery.season()
  settle_home(edit state, bill.report.home_id, season, state.weather_in(season))
  bill
}

// What an allowance took over of one invoice.
pub data Refund {
  invoice_id: Text,
  home_id: Text,
  from_household: Dollars,
  from_hardship_fund: Dollars,
}

spec fn Refund.is_true_of(self, was: State, now: State) -> Bool {
  now.invoices.row(@invoice_id)?.report.home_id == @home_id
    and @from_household.units == -now.cents_added(was, @invoice_id, shares => shares.household)
    and @from_hardship_fund.units
      == -now.cents_added(was, @invoice_id, shares => shares.hardship_fund)
    and @from_household + @from_hardship_fund > 0
}

// Settles every home's season. The refunds are in the order that their invoices were reported.
pub fn settle(edit state: State, season: Season) -> List<Refund> {
  claim succeeds == ((old state).policies.row(season) is not none)
  claim if succeeds {
    every home_id: Text { state.bills_only_if_spent(home_id, season) }
  }

  claim state.is_redivided_from(old state)
  claim state.bills_nobody_more(old state)
  claim every id: Text {
    state.is_in_season(id, season) or state.invoices.row(id) == (old state).invoices.row(id)
  }

  claim if succeeds {
    every refund in result { refund.is_true_of(old state, state) }
  }

  state.check_has_policy(season)
  (winter, owed) = (state.weather_in(season), owed_invoices(state, season))
  home_ids = Set.of(owed.map(((_, bill)) => bill.report.home_id)).keys()
  prove every (_, bill) in owed { home_ids.has(bill.report.home_id) }
  prove every home_id: Text {
    home_ids.has(home_id) or state.bills_only_if_spent(home_id, season)
  }

  for done, home_id in home_ids {
    invariant state.is_redivided_from(old state)
    invariant state.bills_nobody_more(old state)
    invariant every home: Text {
      home_ids[done..].has(home) or state.bills_only_if_spent(home, season)
    }

    invariant every id: Text {
      state.is_in_season(id, season) or state.invoices.row(id) == (old state).invoices.row(id)
    }

    spec so_far = state
    settle_home(edit state, home_id, season, winter)
    proof redividing_twice(old state, so_far, state)
  }

  owed.filter_map(((id, was)) => refund_since(state, id, was))
}

// Those that a household or the fund pays some of, in the order that they were reported.
fn owed_invoices(state: State, season: Season) -> List<(Text, Invoice)> {
  claim every (id, bill) in result { state.invoices.row(id) == bill }
  claim every id: Text {
    if state.invoices.row(id) is some(bill)
        and counts_for(bill, bill.report.home_id, season)
        and bill.shares.allowance < bill.report.amount {
      result.map(row => row.0).has(id)
    }
  }

  state.invoices
    .all_with_key(it => it.season, season)
    .to_list()
    .filter(((_, bill)) => bill.is_payable() and bill.shares.allowance < bill.report.amount)
}

fn refund_since(state: State, id: Str, was: Invoice) -> Refund? {
  now = state.invoices.get(id) else panic("an invoice is never removed")
  if now.shares == was.shares { return none }
  Refund {
    invoice_id: id,
    home_id: was.report.home_id,
    from_household: was.shares.household - now.shares.household,
    from_hardship_fund: was.shares.hardship_fund - now.shares.hardship_fund,
  }
}

// What's left of the home's allowance pays the household's shares first, and then the fund's.
fn settle_home(edit state: State, home_id: Str, season: Season, winter: Weather) {
  proved require state.has_weather(season, winter)
  claim state.is_redivided_from(old state)
  claim state.bills_only_if_spent(home_id, season)
  claim state.differs_only_for(old state, home_id, season)
  claim state.bills_nobody_more(old state)

  var left = balance_in(state, home_id, season, winter).remaining()
  repay(edit state, :household, home_id, season, edit left)
  repay(edit state, :hardship_fund, home_id, season, edit left)
}

// Pays one payer's shares out of `left`, in the order that they were reported.
fn repay(edit state: State, payer: Payer, home_id: Str, season: Season, edit left: Dollars) {
  proved require left.units == max(state.cents_left(home_id, season), 0)
  claim left.units == max(state.cents_left(home_id, season), 0)
  claim state.is_redivided_from(old state)
  claim state.differs_only_for(old state, home_id, season)
  claim state.bills_nobody_more(old state)
  claim left == 0 or every id: Text {
    if state.invoices.row(id) is some(bill) and counts_for(bill, home_id, season) {
      bill.shares.of(payer) == 0
    }
  }

  if left == 0 { return }
  bills = payable_invoices(state, home_id, season)
  for done, (id, bill) in bills {
    invariant left.units == max(state.cents_left(home_id, season), 0)
    invariant every i in done..bills.size { state.invoices.row(bills[i].0) == bills[i].1 }
    invariant every i in 0..done {
      left == 0 or (state.invoices.row(bills[i].0) is some(paid) and paid.shares.of(payer) == 0)
    }

    if bill.shares.of(payer) == 0 { continue }
    var repaid = copy bill
    repaid.draw_more(left)
    spec so_far = state
    redivide(edit state, id, bill, repaid, edit left)
    proof redividing_twice(old state, so_far, state)
  }
}
