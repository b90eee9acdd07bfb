// Charges invoices to the stored allowances. No balance is stored, so none can go stale: each is
// added up from the invoices.
import error
import time { Date }
import ./allowance
import ./calendar { Season }
import ./doubts
import ./invoice { Cancellation, Circumstances, Invoice, Payer, Report, Shares }
import ./level { OnHand }
import ./state {
  State, counts_for, is_same_delivery, levels_change_no_balance, redividing_twice,
  saving_one_invoice,
}
import ./units { Dollars }
import ./weather { Reading, Weather }
import ./policy { Policy }

// In the order that they were reported.
fn payable_invoices(state: State, home_id: Str, season: Season) -> List<(Text, Invoice)> {
  spec counted = state.invoices.entries().filter(row => counts_for(row.1, home_id, season))
  claim identical(result, counted)
  claim result.strictly_sorted((a, b) => a.0 < b.0)
  claim every (id, bill) in result {
    state.invoices.row(id) == bill and counts_for(bill, home_id, season)
  }

  claim every id: Text {
    if state.invoices.row(id) is some(bill) and counts_for(bill, home_id, season) {
      result.map(row => row.0).has(id)
    }
  }

  found = state.invoices
    .all_with_key(it => it.home, (home_id, season))
    .to_list()
    .filter(((_, bill)) => bill.is_payable())
  prove every row in found { counted.has(row) }
  prove every row in counted { found.has(row) }
  proof same_members_sorted(found, counted, (a, b) => a.0 < b.0)
  found
}

// In the order that they were reported.
fn payable_emergencies(state: State, season: Season) -> List<(Text, Invoice)> {
  claim result.strictly_sorted((a, b) => a.0 < b.0)
  claim every (id, bill) in result {
    state.invoices.row(id) == bill and bill.is_payable() and bill.report.delivery.season() == season
  }

  claim every id: Text {
    if state.invoices.row(id) is some(bill)
        and bill.is_payable()
        and bill.report.is_emergency
        and bill.report.delivery.season() == season {
      result.map(row => row.0).has(id)
    }
  }

  state.invoices.all_with_key(it => it.emergency_season, season).to_list()
}

pub data Balance { allowance: Dollars, paid: Shares }

// A mild spell can lower an allowance to less than it has already paid. Nothing is taken back.
pub fn Balance.remaining(self) -> Dollars { max(@allowance - @paid.allowance, 0) }

pub spec fn Balance.is_true_of(self, state: State, home_id: Str, season: Season) -> Bool {
  @allowance.units == state.cents_granted(home_id, season)
    and @paid.allowance.units == state.cents_paid(home_id, season, shares => shares.allowance)
    and @paid.hardship_fund.units
      == state.cents_paid(home_id, season, shares => shares.hardship_fund)
    and @paid.household.units == state.cents_paid(home_id, season, shares => shares.household)
}

pub fn balance(state: State, home_id: Str, season: Season) -> Balance {
  claim result.is_true_of(state, home_id, season)

  balance_in(state, home_id, season, state.weather_in(season))
}

// For a caller that has already read the weather.
pub fn balance_in(state: State, home_id: Str, season: Season, winter: Weather) -> Balance {
  proved require state.has_weather(season, winter)
  claim result.is_true_of(state, home_id, season)

  shares = payable_invoices(state, home_id, season).map(((_, bill)) => bill.shares)
  Balance { allowance: granted(state, home_id, season, winter), paid: invoice.total(shares) }
}

// A season has no allowance until it has a policy.
fn granted(state: State, home_id: Str, season: Season, winter: Weather) -> Dollars {
  proved require state.has_weather(season, winter)
  claim result.units == state.cents_granted(home_id, season)

  home = state.homes.get(home_id) else panic("a home that's been found is never removed")
  terms = state.policies.get(season) else return 0
  spec days = calendar.days(season)
  proof sum_same(
    days,
    day => winter.degree_days_on(day, terms).units,
    day => max(terms.base_temperature_c.units - state.mean_on(day, terms), 0),
  )
  allowance.for_season(terms, home.floor_area_m2, season, winter)
}

// Of two sets of records for the same home and policy, the one whose season is as cold or colder on
// every day has no less of an allowance. Their invoices and other seasons may differ in any way.
pub proof fn colder_readings_never_lower_it(
  mild: State,
  cold: State,
  home_id: Str,
  season: Season,
  terms: Policy,
) {
  require mild.homes.row(home_id) == cold.homes.row(home_id)
  require mild.policies.row(season) == terms and cold.policies.row(season) == terms

  spec is_colder_each_day = every day in calendar.days(season) {
    cold.mean_on(day, terms) <= mild.mean_on(day, terms)
  }

  spec is_colder_in_all = cold.degree_days(season, terms) >= mild.degree_days(season, terms)
  claim if is_colder_each_day or is_colder_in_all {
    cold.cents_granted(home_id, season) >= mild.cents_granted(home_id, season)
  }
}

fn circumstances(state: State, report: Report, allowance_left: Dollars) -> Circumstances {
  Circumstances {
    terms: state.policies.get(report.delivery.season()),
    reading: state.readings.get(report.delivery.date),
    allowance_left,
  }
}

// Returns the invoice for this delivery, if it has been reported before. Data from an earlier build
// can have several, so this prefers one that has the report's details.
pub fn earlier_invoice(state: State, report: Report) -> (Text, Invoice)? {
  claim if result is some((id, bill)) {
    state.invoices.row(id) == bill and bill.is_payable() and is_same_delivery(bill.report, report)
  }

  claim every id: Text {
    if state.invoices.row(id) is some(bill)
        and bill.is_payable()
        and is_same_delivery(bill.report, report) {
      result is some((_, found))
        and (found.report.has_details_of(report) or not bill.report.has_details_of(report))
    }
  }

  earlier = state.invoices.all_with_key(it => it.delivery, report.delivery_key()).to_list()
  earlier.first_where(row => row.1.report.has_details_of(report)) else earlier.first()
}

// Saves a new delivery's invoice under `id`, or fails with the Doubt that refuses it.
pub fn charge(edit state: State, id: Str, report: Report) -> Invoice {
  spec may_be_in_danger = report.is_emergency
    and not invoice.is_known_safe(
      (old state).policies.row(report.delivery.season()),
      (old state).readings.row(report.delivery.date),
    )
  claim if may_be_in_danger { succeeds and result.shares.household == 0 }
  spec has_policy = (old state).policies.row(report.delivery.season()) is not none
  spec is_number_free = (old state).is_number_free(report.business, report.number)
  spec is_period_free = (old state).is_period_free(report)
  spec was_cancelled = (old state).has_cancelled(report)
  spec is_over_price = (old state).is_over_price(report)
  claim succeeds
    == (may_be_in_danger
      or (has_policy
        and is_number_free
        and not was_cancelled
        and is_period_free
        and not is_over_price))
  claim if fails {
    if not has_policy {
      fails :no_policy
    } else if not is_number_free {
      fails :invoice_number_used
    } else if was_cancelled {
      fails :was_cancelled
    } else if not is_period_free {
      fails :period_overlaps
    } else {
      fails :price_too_high
    }
  }

  claim if succeeds { result.report == report and state.invoices.row(id) == result }
  claim if succeeds {
    result.is_payable() and result.urgency.is_protected == may_be_in_danger
  } else {
    identical(state, old state)
  }

  spec was_left = (old state).cents_left(report.home_id, report.delivery.season())
  claim if succeeds {
    result.shares.allowance.units == min(report.amount.units, max(was_left, 0))
  }

  claim every key: Text { state.is_fairly_drawn(old state, key) }
  claim state.differs_only_for(old state, report.home_id, report.delivery.season())
  claim if (old state).has_no_other_invoice(report, id) { state.repeats_no_delivery(old state) }
  claim state.bills_no_days_twice(old state)
  claim state.undoes_no_cancellation(old state)
  claim state.adds_nothing_over_price(old state)

  left = balance(state, report.home_id, report.delivery.season()).remaining()
  bill = Invoice(report, circumstances(state, report, left))
  if not bill.urgency.is_protected and doubts.refusal(state, report) is some(doubt) { fail doubt }
  state.invoices.insert(id, bill)
  proof saving_one_invoice(old state, state, id)
  bill
}

// Reports a delivery twice, with any two levels, to records whose entered levels differ in any way.
// Both are refused or both are divided alike. Nothing runs this.
pub fn levels_change_no_charge(
  edit a: State,
  edit b: State,
  id: Str,
  report: Report,
  level_before: OnHand?,
) -> Bool fails nothing {
  proved require identical(b, State { ..a, levels: b.levels })
  claim result

  proof levels_change_no_balance(a, b, report.home_id, report.delivery.season())
  first: Shares? = some(charge(edit a, id, report).shares) catch _ { none }
  second: Shares? = some(charge(edit b, id, Report { ..report, level_before }).shares) catch _ {
    none
  }

  first == second
}

// Saves a new division of a stored invoice, and takes what it draws from `left`.
fn redivide(edit state: State, id: Str, was: Invoice, now: Invoice, edit left: Dollars) {
  spec own = (was.report.home_id, was.report.delivery.season())
  spec drawn = now.shares.allowance.units - was.shares.allowance.units
  proved require state.invoices.row(id) == was and was.is_payable()
  proved require now.report == was.report and now.is_payable()
  proved require left.units == max(state.cents_left(own.0, own.1), 0)
  proved require now == was
    or now.shares.allowance.units
      == min(was.report.amount.units, was.shares.allowance.units + left.units)
  claim state.invoices.row(id) == now
  claim every other: Text {
    other == id or state.invoices.row(other) == (old state).invoices.row(other)
  }

  claim every home_id: Text {
    every season: Season {
      state.cents_left(home_id, season)
        == (old state).cents_left(home_id, season)
          - if counts_for(was, home_id, season) { drawn } else { 0 }
    }
  }

  claim left.units == max(state.cents_left(own.0, own.1), 0)
  claim state.is_redivided_from(old state)

  left -= now.shares.allowance - was.shares.allowance
  if now == was { return }
  state.invoices.put(id, now)
  proof saving_one_invoice(old state, state, id)
}

// Call this after changing one of the season's readings, or its policy. The emergencies draw on
// their allowances in the order that they were reported.
pub fn review_emergencies(edit state: State, season: Season) {
  claim state.is_redivided_from(old state)
  claim every id: Text {
    if state.is_wrongly_billed(id) {
      (old state).is_wrongly_billed(id) and not state.is_in_season(id, season)
    }
  }

  (winter, emergencies) = (state.weather_in(season), payable_emergencies(state, season))

  // Other writers wait for this, so each home's balance is only added up once.
  var remaining = Map<Text, Dollars>()
  for done, (id, bill) in emergencies {
    invariant state.is_redivided_from(old state)
    invariant every i in done..emergencies.size {
      state.invoices.row(emergencies[i].0) == emergencies[i].1
    }

    invariant every home: Text {
      if remaining.get(home) is some(known) {
        known.units == max(state.cents_left(home, season), 0)
      }
    }

    invariant every key: Text {
      if state.is_wrongly_billed(key) { (old state).is_wrongly_billed(key) }
    }

    invariant every i in 0..done { not state.is_wrongly_billed(emergencies[i].0) }

    home_id = bill.report.home_id
    edit left = remaining.get_or_insert_by(
      home_id,
      () => balance_in(state, home_id, season, winter).remaining(),
    )
    var reviewed = copy bill
    reviewed.review(circumstances(state, bill.report, left))
    spec so_far = state
    redivide(edit state, id, bill, reviewed, edit left)
    proof redividing_twice(old state, so_far, state)
  }
}

// Whether saving `now` over `was` divides the season's emergencies again. That can move money even
// if the two are equal, since a waiting emergency takes whatever its allowance has gained.
fn needs_review(was: Policy?, now: Policy) -> Bool {
  earlier = was else return true
  if earlier.without_limits() != now.without_limits() { return true }

  // Only the limits can differ. They have no bearing on who pays, so a save that sets, changes or
  // removes one moves no money. Nor does one that repeats a limit, which may be the same request
  // sent again. With no limit on either side, the save isn't about limits, so it's like any other.
  not earlier.has_limits() and not now.has_limits()
}

// For claims: the season has a policy, and it agrees with `now` on all but perhaps the price
// limits.
spec fn agrees_but_for_limits(was: Policy?, now: Policy) -> Bool {
  was is some(earlier)
    and now == (Policy {
      ..earlier,
      max_dollars_per_litre: now.max_dollars_per_litre,
      max_dollars_per_cord: now.max_dollars_per_cord,
    })
}

pub fn set_policy(edit state: State, season: Season, terms: Policy) {
  spec was = (old state).policies.row(season)
  spec changes_only_limits = was != terms and agrees_but_for_limits(was, terms)
  spec repeats_a_limit = was == terms
    and (terms.max_dollars_per_litre is not none or terms.max_dollars_per_cord is not none)
  claim state.policies.row(season) == terms
  claim if changes_only_limits or repeats_a_limit {
    identical(state.invoices, (old state).invoices)
  }

  claim state.is_redivided_from(State { ..old state, policies: state.policies })
  claim if (old state).protects_every_emergency() { state.protects_every_emergency() }

  is_reviewed = needs_review(state.policies.get(season), terms)
  state.policies.put(season, terms)
  if is_reviewed { review_emergencies(edit state, season) }
}

// Adds or corrects some days' readings.
pub fn record_readings(edit state: State, readings: Map<Date, Reading>) {
  claim every day: Date {
    state.readings.row(day) == (readings.get(day) else (old state).readings.row(day))
  }

  claim state.is_redivided_from(State { ..old state, readings: state.readings })
  claim if (old state).protects_every_emergency() { state.protects_every_emergency() }

  for day, reading in readings { state.readings.put(day, reading) }

  // This comes second, so that the allowances it draws on reflect the whole batch.
  spec recorded = state
  seasons = Set.of(readings.keys().filter_map(calendar.season_of)).keys()
  prove every day: Date {
    if readings.has(day) and calendar.season_of(day) is some(season) { seasons.has(season) }
  }

  for done, season in seasons {
    invariant state.is_redivided_from(recorded)
    invariant every id: Text {
      if state.is_wrongly_billed(id) {
        recorded.is_wrongly_billed(id)
          and every i in 0..done { not recorded.is_in_season(id, seasons[i]) }
      }
    }

    spec so_far = state
    review_emergencies(edit state, season)
    proof redividing_twice(recorded, so_far, state)
  }
}

// The home's season is then settled, with the allowance that this frees.
pub fn cancel(edit state: State, id: Str, cancellation: Cancellation) -> Invoice {
  spec was = (old state).invoices.row(id)
  claim succeeds == (was is some(stored) and stored.is_payable())
  claim if succeeds {
    state.invoices.row(id) == result
      and result.cancellation == cancellation
      and result.report == was?.report
      and result.shares == was?.shares
  }

  claim if succeeds {
    state.bills_only_if_spent(result.report.home_id, result.report.delivery.season())
  }

  claim every key: Text { state.is_fairly_drawn(old state, key) }
  claim state.bills_nobody_more(old state)
  claim state.repeats_no_delivery(old state)
  claim identical(state, State { ..old state, invoices: state.invoices })
  claim every key: Text {
    state.invoices.row(key) == (old state).invoices.row(key)
      or ((old state).invoices.row(key) is some(stored)
        and stored.is_payable()
        and state.invoices.row(key)?.report == stored.report)
  }

  claim if succeeds {
    state.differs_only_for(old state, result.report.home_id, result.report.delivery.season())
  }

  claim every other: Text {
    other == id
      or state.invoices.row(other)?.cancellation == (old state).invoices.row(other)?.cancellation
  }

  var bill = error.found(state.invoices.get(id))
  if not bill.is_payable() {
    fail error.conflict("It's already cancelled.", code: "already_cancelled")
  }

  bill.cancellation = cancellation
  state.invoices.put(id, bill)
  season = bill.report.delivery.season()
  settle_home(edit state, bill.report.home_id, season, state.weather_in(season))
  bill
}

// What an allowance took over of one invoice.
pub data Refund {
  invoice_id: Text,
  home_id: Text,
  from_household: Dollars,
  from_hardship_fund: Dollars,
}

spec fn Refund.is_true_of(self, was: State, now: State) -> Bool {
  now.invoices.row(@invoice_id)?.report.home_id == @home_id
    and @from_household.units == -now.cents_added(was, @invoice_id, shares => shares.household)
    and @from_hardship_fund.units
      == -now.cents_added(was, @invoice_id, shares => shares.hardship_fund)
    and @from_household + @from_hardship_fund > 0
}

// Settles every home's season. The refunds are in the order that their invoices were reported.
pub fn settle(edit state: State, season: Season) -> List<Refund> {
  claim succeeds == ((old state).policies.row(season) is not none)
  claim if succeeds {
    every home_id: Text { state.bills_only_if_spent(home_id, season) }
  }

  claim state.is_redivided_from(old state)
  claim state.bills_nobody_more(old state)
  claim every id: Text {
    state.is_in_season(id, season) or state.invoices.row(id) == (old state).invoices.row(id)
  }

  claim if succeeds {
    every refund in result { refund.is_true_of(old state, state) }
  }

  state.check_has_policy(season)
  (winter, owed) = (state.weather_in(season), owed_invoices(state, season))
  home_ids = Set.of(owed.map(((_, bill)) => bill.report.home_id)).keys()
  prove every (_, bill) in owed { home_ids.has(bill.report.home_id) }
  prove every home_id: Text {
    home_ids.has(home_id) or state.bills_only_if_spent(home_id, season)
  }

  for done, home_id in home_ids {
    invariant state.is_redivided_from(old state)
    invariant state.bills_nobody_more(old state)
    invariant every home: Text {
      home_ids[done..].has(home) or state.bills_only_if_spent(home, season)
    }

    invariant every id: Text {
      state.is_in_season(id, season) or state.invoices.row(id) == (old state).invoices.row(id)
    }

    spec so_far = state
    settle_home(edit state, home_id, season, winter)
    proof redividing_twice(old state, so_far, state)
  }

  owed.filter_map(((id, was)) => refund_since(state, id, was))
}

// Those that a household or the fund pays some of, in the order that they were reported.
fn owed_invoices(state: State, season: Season) -> List<(Text, Invoice)> {
  claim every (id, bill) in result { state.invoices.row(id) == bill }
  claim every id: Text {
    if state.invoices.row(id) is some(bill)
        and counts_for(bill, bill.report.home_id, season)
        and bill.shares.allowance < bill.report.amount {
      result.map(row => row.0).has(id)
    }
  }

  state.invoices
    .all_with_key(it => it.season, season)
    .to_list()
    .filter(((_, bill)) => bill.is_payable() and bill.shares.allowance < bill.report.amount)
}

fn refund_since(state: State, id: Str, was: Invoice) -> Refund? {
  now = state.invoices.get(id) else panic("an invoice is never removed")
  if now.shares == was.shares { return none }
  Refund {
    invoice_id: id,
    home_id: was.report.home_id,
    from_household: was.shares.household - now.shares.household,
    from_hardship_fund: was.shares.hardship_fund - now.shares.hardship_fund,
  }
}

// What's left of the home's allowance pays the household's shares first, and then the fund's.
fn settle_home(edit state: State, home_id: Str, season: Season, winter: Weather) {
  proved require state.has_weather(season, winter)
  claim state.is_redivided_from(old state)
  claim state.bills_only_if_spent(home_id, season)
  claim state.differs_only_for(old state, home_id, season)
  claim state.bills_nobody_more(old state)

  var left = balance_in(state, home_id, season, winter).remaining()
  repay(edit state, :household, home_id, season, edit left)
  repay(edit state, :hardship_fund, home_id, season, edit left)
}

// Pays one payer's shares out of `left`, in the order that they were reported.
fn repay(edit state: State, payer: Payer, home_id: Str, season: Season, edit left: Dollars) {
  proved require left.units == max(state.cents_left(home_id, season), 0)
  claim left.units == max(state.cents_left(home_id, season), 0)
  claim state.is_redivided_from(old state)
  claim state.differs_only_for(old state, home_id, season)
  claim state.bills_nobody_more(old state)
  claim left == 0 or every id: Text {
    if state.invoices.row(id) is some(bill) and counts_for(bill, home_id, season) {
      bill.shares.of(payer) == 0
    }
  }

  if left == 0 { return }
  bills = payable_invoices(state, home_id, season)
  for done, (id, bill) in bills {
    invariant left.units == max(state.cents_left(home_id, season), 0)
    invariant every i in done..bills.size { state.invoices.row(bills[i].0) == bills[i].1 }
    invariant every i in 0..done {
      left == 0 or (state.invoices.row(bills[i].0) is some(paid) and paid.shares.of(payer) == 0)
    }

    if bill.shares.of(payer) == 0 { continue }
    var repaid = copy bill
    repaid.draw_more(left)
    spec so_far = state
    redivide(edit state, id, bill, repaid, edit left)
    proof redividing_twice(old state, so_far, state)
  }
}
