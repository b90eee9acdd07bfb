// What an allowance has left repays its household, and then the hardship fund.
import /src/calendar { Season }
import /src/invoice { Invoice, Payer }
import /src/state { State, counts_for, redividing_twice }
import /src/units { Dollars }
import /src/weather { Weather }
import ./balances { balance_in, payable_invoices }
import ./dividing { redivide }

// What an allowance took over of one invoice.
pub data Refund {
  invoice_id: Text,
  home_id: Text,
  from_household: Dollars,
  from_hardship_fund: Dollars,
}

spec fn Refund.is_true_of(self, was: State, now: State) -> Bool {
  now.invoices.row(@invoice_id)?.report.home_id == @home_id
    and @from_household.units == -now.cents_added(was, @invoice_id, shares => shares.household)
    and @from_hardship_fund.units
      == -now.cents_added(was, @invoice_id, shares => shares.hardship_fund)
    and @from_household + @from_hardship_fund > 0
}

// Settles every home's season. The refunds are in the order that their invoices were reported.
pub fn settle(edit state: State, season: Season) -> List<Refund> {
  claim succeeds == ((old state).policies.row(season) is not none)
  claim if succeeds {
    every home_id: Text { state.bills_only_if_spent(home_id, season) }
  }

  claim state.is_redivided_from(old state)
  claim state.bills_nobody_more(old state)
  claim every id: Text {
    state.is_in_season(id, season) or state.invoices.row(id) == (old state).invoices.row(id)
  }

  claim if succeeds {
    every refund in result { refund.is_true_of(old state, state) }
  }

  state.check_has_policy(season)
  (winter, owed) = (state.weather_in(season), owed_invoices(state, season))
  home_ids = Set.of(owed.map(((_, bill)) => bill.report.home_id)).keys()
  prove every (_, bill) in owed { home_ids.has(bill.report.home_id) }
  prove every home_id: Text {
    home_ids.has(home_id) or state.bills_only_if_spent(home_id, season)
  }

  for done, home_id in home_ids {
    invariant state.is_redivided_from(old state)
    invariant state.bills_nobody_more(old state)
    invariant every home: Text {
      home_ids[done..].has(home) or state.bills_only_if_spent(home, season)
    }

    invariant every id: Text {
      state.is_in_season(id, season) or state.invoices.row(id) == (old state).invoices.row(id)
    }

    spec so_far = state
    settle_home(edit state, home_id, season, winter)
    proof redividing_twice(old state, so_far, state)
  }

  owed.filter_map(((id, was)) => refund_since(state, id, was))
}

// Those that a household or the fund pays some of, in the order that they were reported.
fn owed_invoices(state: State, season: Season) -> List<(Text, Invoice)> {
  claim every (id, bill) in result { state.invoices.row(id) == bill }
  claim every id: Text {
    if state.invoices.row(id) is some(bill)
        and counts_for(bill, bill.report.home_id, season)
        and bill.shares.allowance < bill.report.amount {
      result.map(row => row.0).has(id)
    }
  }

  state.invoices
    .all_with_key(it => it.season, season)
    .to_list()
    .filter(((_, bill)) => bill.is_payable() and bill.shares.allowance < bill.report.amount)
}

fn refund_since(state: State, id: Str, was: Invoice) -> Refund? {
  now = state.invoices.get(id) else panic("an invoice is never removed")
  if now.shares == was.shares { return none }
  Refund {
    invoice_id: id,
    home_id: was.report.home_id,
    from_household: was.shares.household - now.shares.household,
    from_hardship_fund: was.shares.hardship_fund - now.shares.hardship_fund,
  }
}

// What's left of the home's allowance pays the household's shares first, and then the fund's.
internal fn settle_home(edit state: State, home_id: Str, season: Season, winter: Weather) {
  proved require state.has_weather(season, winter)
  claim state.is_redivided_from(old state)
  claim state.bills_only_if_spent(home_id, season)
  claim state.differs_only_for(old state, home_id, season)
  claim state.bills_nobody_more(old state)

  var left = balance_in(state, home_id, season, winter).remaining()
  repay(edit state, :household, home_id, season, edit left)
  repay(edit state, :hardship_fund, home_id, season, edit left)
}

// Pays one payer's shares out of `left`, in the order that they were reported.
fn repay(edit state: State, payer: Payer, home_id: Str, season: Season, edit left: Dollars) {
  proved require left.units == max(state.cents_left(home_id, season), 0)
  claim left.units == max(state.cents_left(home_id, season), 0)
  claim state.is_redivided_from(old state)
  claim state.differs_only_for(old state, home_id, season)
  claim state.bills_nobody_more(old state)
  claim left == 0 or every id: Text {
    if state.invoices.row(id) is some(bill) and counts_for(bill, home_id, season) {
      bill.shares.of(payer) == 0
    }
  }

  if left == 0 { return }
  bills = payable_invoices(state, home_id, season)
  for done, (id, bill) in bills {
    invariant left.units == max(state.cents_left(home_id, season), 0)
    invariant every i in done..bills.size { state.invoices.row(bills[i].0) == bills[i].1 }
    invariant every i in 0..done {
      left == 0 or (state.invoices.row(bills[i].0) is some(paid) and paid.shares.of(payer) == 0)
    }

    if bill.shares.of(payer) == 0 { continue }
    var repaid = copy bill
    repaid.draw_more(left)
    spec so_far = state
    redivide(edit state, id, bill, repaid, edit left)
    proof redividing_twice(old state, so_far, state)
  }
}
