// What an auditor would find by reading the stored rows, with no index and no help from the ledger.
// Claims are written in these terms, and none of it runs.
part of state

// `winter` agrees with the stored readings on each of the season's days.
pub spec fn State.has_weather(self, season: Season, winter: Weather) -> Bool {
  every day in calendar.days(season) { winter.means_c.get(day) == @readings.row(day)?.mean_c }
}

// In tenths of a degree. A day with no reading counts as normal for its month.
pub spec fn State.mean_on(self, day: Date, terms: Policy) -> Int {
  if @readings.row(day) is some(reading) { return reading.mean_c.units }
  terms.normal_means_c[day.month - 1].units
}

// In tenths of a degree day.
pub spec fn State.degree_days(self, season: Season, terms: Policy) -> Int {
  calendar.days(season).sum(day => max(terms.base_temperature_c.units - @mean_on(day, terms), 0))
}

// README.md's formula, to the nearest cent.
pub spec fn State.cents_granted(self, home_id: Str, season: Season) -> Int {
  opaque
  home = @homes.row(home_id) else return 0
  terms = @policies.row(season) else return 0
  earned =
    terms.dollars_per_m2_degree_day.units * home.floor_area_m2.units * @degree_days(season, terms)
  terms.base_dollars.units + (earned + 500_000).floor_div(1_000_000)
}

pub spec fn counts_for(bill: Invoice, home_id: Str, season: Season) -> Bool {
  bill.cancellation is none
    and bill.report.home_id == home_id
    and bill.report.delivery.season() == season
}

// One payer's total for a home and season.
pub spec fn State.cents_paid(
  self,
  home_id: Str,
  season: Season,
  share: fn(Shares) -> Dollars,
) -> Int {
  @invoices.entries()
    .sum(row => if counts_for(row.1, home_id, season) { share(row.1.shares).units } else { 0 })
}

// This is negative if an allowance has fallen below what it had already paid.
pub spec fn State.cents_left(self, home_id: Str, season: Season) -> Int {
  opaque
  @cents_granted(home_id, season) - @cents_paid(home_id, season, shares => shares.allowance)
}

// Neither the household nor the fund pays anything of the season, unless the allowance is spent.
pub spec fn State.bills_only_if_spent(self, home_id: Str, season: Season) -> Bool {
  @cents_left(home_id, season) <= 0 or every id: Text {
    if @invoices.row(id) is some(bill) and counts_for(bill, home_id, season) {
      bill.shares.household == 0 and bill.shares.hardship_fund == 0
    }
  }
}

// The stored reading and policy show that a delivery's day wasn't dangerously cold.
pub spec fn State.is_known_safe(self, delivered: Delivery) -> Bool {
  invoice.is_known_safe(@policies.row(delivered.season()), @readings.row(delivered.date))
}

// A household is paying for this emergency, on a day that may have been dangerous.
pub spec fn State.is_wrongly_billed(self, id: Str) -> Bool {
  @invoices.row(id) is some(bill)
    and bill.is_payable()
    and bill.report.is_emergency
    and bill.shares.household > 0
    and not @is_known_safe(bill.report.delivery)
}

pub spec fn State.is_in_season(self, id: Str, season: Season) -> Bool {
  @invoices.row(id) is some(bill) and bill.report.delivery.season() == season
}

pub spec fn State.protects_every_emergency(self) -> Bool {
  every id: Text { not @is_wrongly_billed(id) }
}

pub proof fn new_state_protects_every_emergency() { claim State {}.protects_every_emergency() }

// Case and outer spaces are ignored.
pub spec fn is_at(stored: Home?, address: Address) -> Bool {
  home = stored else return false
  if unicode.name_key(home.address) returns own and unicode.name_key(address) returns asked {
    own == asked
  }
}

// No home has been given an address since `was` that another home has.
pub spec fn State.repeats_no_address(self, was: State) -> Bool {
  every id: Text {
    if @homes.row(id) is some(home) and not is_at(was.homes.row(id), home.address) {
      every other: Text { other == id or not is_at(@homes.row(other), home.address) }
    }
  }
}

pub spec fn is_from(report: Report, business: Text) -> Bool {
  unicode.name_key(report.business) == unicode.name_key(business)
}

// A delivery is known by what's on its invoice, whoever sent that in.
pub spec fn is_same_delivery(one: Report, other: Report) -> Bool {
  is_from(one, other.business)
    and unicode.name_key(one.number) == unicode.name_key(other.number)
    and one.home_id == other.home_id
    and one.delivery.fuel == other.delivery.fuel
    and one.delivery.date == other.delivery.date
}

pub proof fn keys_tell_deliveries_apart(one: Report, other: Report) {
  claim (one.delivery_key() == other.delivery_key()) == is_same_delivery(one, other)
}

// No payable invoice is for this delivery, except perhaps the one with this id.
pub spec fn State.has_no_other_invoice(self, report: Report, id: Str) -> Bool {
  opaque
  every other: Text {
    if other != id and @invoices.row(other) is some(bill) and bill.is_payable() {
      if bill.report.delivery_key() returns stored and report.delivery_key() returns reported {
        stored != reported
      }
    }
  }
}

// A payable invoice from before this id, from any business, has this report's home, fuel, date,
// quantity and amount. Its number, period and emergency flag may differ.
pub spec fn State.has_earlier_copy(self, report: Report, id: Text) -> Bool {
  any other: Text {
    other < id
      and @invoices.row(other) is some(bill)
      and bill.is_payable()
      and bill.report.home_id == report.home_id
      and bill.report.delivery.fuel == report.delivery.fuel
      and bill.report.delivery.date == report.delivery.date
      and bill.report.delivery.quantity == report.delivery.quantity
      and bill.report.amount == report.amount
  }
}

// This is "" for an account that isn't a supplier's.
pub spec fn State.business_of(self, account_id: Str) -> Text {
  some(:supplier(business)) = @roles.row(account_id) else return ""
  business
}

pub spec fn State.is_number_free(self, business: Text, number: InvoiceNumber) -> Bool {
  every id: Text {
    if @invoices.row(id) is some(bill) and bill.is_payable() and is_from(bill.report, business) {
      unicode.name_key(bill.report.number) != unicode.name_key(number)
    }
  }
}

// No invoice has been added since `was` for a delivery that has another.
pub spec fn State.repeats_no_delivery(self, was: State) -> Bool {
  every id: Text {
    if was.invoices.row(id) is none and @invoices.row(id) is some(bill) {
      @has_no_other_invoice(bill.report, id)
    }
  }
}

// Both are electricity bills that cover the later of their first days, and the day after it.
pub spec fn share_two_days(one: Delivery, other: Delivery) -> Bool {
  one.period_start is some(start)
    and other.period_start is some(other_start)
    and start < one.date
    and start < other.date
    and other_start < one.date
    and other_start < other.date
}

pub spec fn is_overlap(one: Report, other: Report) -> Bool {
  is_from(one, other.business)
    and one.home_id == other.home_id
    and share_two_days(one.delivery, other.delivery)
}

pub spec fn State.is_period_free(self, report: Report) -> Bool {
  every id: Text {
    if @invoices.row(id) is some(bill) and bill.is_payable() { not is_overlap(bill.report, report) }
  }
}

// This invoice has been added since `was`, and isn't an emergency that may have been in danger.
pub spec fn State.was_refusable(self, was: State, id: Str) -> Bool {
  was.invoices.row(id) is none
    and @invoices.row(id) is some(bill)
    and (not bill.report.is_emergency or @is_known_safe(bill.report.delivery))
}

// Only an emergency has been added since `was` for days that another payable bill covers.
pub spec fn State.bills_no_days_twice(self, was: State) -> Bool {
  every id: Text {
    if @was_refusable(was, id) and @invoices.row(id) is some(added) {
      every other: Text {
        if other != id and @invoices.row(other) is some(bill) and bill.is_payable() {
          not is_overlap(bill.report, added.report)
        }
      }
    }
  }
}

pub spec fn is_unchanged(one: Report, other: Report) -> Bool {
  is_same_delivery(one, other)
    and one.delivery.quantity == other.delivery.quantity
    and one.delivery.period_start == other.delivery.period_start
    and one.amount == other.amount
    and one.is_emergency == other.is_emergency
}

pub spec fn State.has_cancelled(self, report: Report) -> Bool {
  any id: Text {
    @invoices.row(id) is some(bill) and not bill.is_payable() and is_unchanged(bill.report, report)
  }
}

// Only an emergency has been added since `was` that repeats what staff had cancelled.
pub spec fn State.undoes_no_cancellation(self, was: State) -> Bool {
  every id: Text {
    if @was_refusable(was, id) and @invoices.row(id) is some(added) {
      not was.has_cancelled(added.report)
    }
  }
}

pub spec fn State.is_over_price(self, report: Report) -> Bool {
  report.is_over_price(@policies.row(report.delivery.season()))
}

// Only an emergency has been added since `was` that costs more than its season's limit allows.
pub spec fn State.adds_nothing_over_price(self, was: State) -> Bool {
  every id: Text {
    if @was_refusable(was, id) and @invoices.row(id) is some(added) {
      not @is_over_price(added.report)
    }
  }
}

// Nothing has changed since `was`, except how some payable invoices are divided.
pub spec fn State.differs_only_in_shares(self, was: State) -> Bool {
  identical(self, State { ..was, invoices: @invoices })
    and @invoices.has_same_origin(was.invoices)
    and every id: Text {
      if was.invoices.row(id) is some(bill) and bill.is_payable() {
        @invoices.row(id) is some(now) and now.is_payable() and now.report == bill.report
      } else {
        @invoices.row(id) == was.invoices.row(id)
      }
    }
}

// Every invoice of another home or season is as it was.
pub spec fn State.differs_only_for(self, was: State, home_id: Str, season: Season) -> Bool {
  opaque
  every id: Text {
    if was.invoices.row(id) is some(bill) and not counts_for(bill, home_id, season) {
      @invoices.row(id) == bill
    }
  }
}

// How much more of an invoice one payer has than in `was`, which may not have had the invoice.
pub spec fn State.cents_added(self, was: State, id: Str, share: fn(Shares) -> Dollars) -> Int {
  now = @invoices.row(id) else return 0
  earlier = was.invoices.row(id) else return share(now.shares).units
  share(now.shares).units - share(earlier.shares).units
}

// No household pays more of any invoice than it did in `was`, and nor does the fund.
pub spec fn State.bills_nobody_more(self, was: State) -> Bool {
  every id: Text {
    @cents_added(was, id, shares => shares.household) <= 0
      and @cents_added(was, id, shares => shares.hardship_fund) <= 0
  }
}

// Since `was`, the allowance has only paid more of this invoice if it had the money, and has taken
// nothing back. Anyone else has only been charged more if the allowance is spent.
pub spec fn State.is_fairly_drawn(self, was: State, id: Str) -> Bool {
  opaque
  bill = @invoices.row(id) else return true
  left = @cents_left(bill.report.home_id, bill.report.delivery.season())
  drawn = @cents_added(was, id, shares => shares.allowance)
  is_billed = @cents_added(was, id, shares => shares.household) > 0
    or @cents_added(was, id, shares => shares.hardship_fund) > 0
  drawn >= 0 and (drawn == 0 or left >= 0) and (not is_billed or left <= 0)
}

// Invoices have only been divided again since `was`, each within what its allowance had left.
pub spec fn State.is_redivided_from(self, was: State) -> Bool {
  @differs_only_in_shares(was)
    and every id: Text { @is_fairly_drawn(was, id) }
    and every home_id: Text {
      every season: Season {
        min(was.cents_left(home_id, season), 0)
          <= @cents_left(home_id, season)
          <= was.cents_left(home_id, season)
      }
    }
}

pub proof fn redividing_twice(first: State, second: State, third: State) {
  require second.is_redivided_from(first), third.is_redivided_from(second)
  claim third.is_redivided_from(first)
}

pub proof fn invoices_change_no_grant(was: State, now: State, home_id: Str, season: Season) {
  require identical(now, State { ..was, invoices: now.invoices })
  claim now.cents_granted(home_id, season) == was.cents_granted(home_id, season)
}

pub proof fn levels_change_no_balance(was: State, now: State, home_id: Str, season: Season) {
  require identical(now, State { ..was, levels: now.levels })
  claim now.cents_granted(home_id, season) == was.cents_granted(home_id, season)
  claim now.cents_left(home_id, season) == was.cents_left(home_id, season)
}

// What one invoice takes from a home's allowance for a season.
pub spec fn State.cents_drawn(self, id: Str, home_id: Str, season: Season) -> Int {
  bill = @invoices.row(id) else return 0
  if counts_for(bill, home_id, season) { bill.shares.allowance.units } else { 0 }
}

// Saving an invoice moves no money between homes or seasons.
pub proof fn saving_one_invoice(was: State, now: State, id: Text) {
  require identical(now, State { ..was, invoices: now.invoices })
  require now.invoices.differs_only_at(was.invoices, id)
  claim every home_id: Text {
    every season: Season {
      now.cents_left(home_id, season) + now.cents_drawn(id, home_id, season)
        == was.cents_left(home_id, season) + was.cents_drawn(id, home_id, season)
    }
  } by {
    invoices_change_no_grant(was, now, home_id, season)
  }
}
