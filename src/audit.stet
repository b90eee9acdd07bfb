// What an auditor would find by reading the stored rows, with no index and no help from the ledger.
// Claims are written in these terms, and none of it runs.
part of state

// `winter` agrees with the stored readings on each of the season's days.
pub spec fn State.has_weather(self, season: Season, winter: Weather) -> Bool {
  every day in calendar.days(season) { winter.means_c.get(day) == @readings.row(day)?.mean_c }
}

// In tenths of a degree. A day with no reading counts as normal for its month.
pub spec fn State.mean_on(self, day: Date, terms: Policy) -> Int {
  if @readings.row(day) is some(reading) { return reading.mean_c.units }
  terms.normal_means_c[day.month - 1].units
}

// In tenths of a degree day.
pub spec fn State.degree_days(self, season: Season, terms: Policy) -> Int {
  calendar.days(season).sum(day => max(terms.base_temperature_c.units - @mean_on(day, terms), 0))
}

// README.md's formula, to the nearest cent.
pub spec fn State.cents_granted(self, home_id: Str, season: Season) -> Int {
  opaque
  home = @homes.row(home_id) else return 0
  terms = @policies.row(season) else return 0
  earned =
    terms.dollars_per_m2_degree_day.units * home.floor_area_m2.units * @degree_days(season, terms)
  terms.base_dollars.units + (earned + 500_000).floor_div(1_000_000)
}

pub spec fn counts_for(bill: Invoice, home_id: Str, season: Season) -> Bool {
  bill.cancellation is none
    and bill.report.home_id == home_id
    and bill.report.delivery.season() == season
}

// One payer's total for a home and season.
pub spec fn State.cents_paid(
  self,
  home_id: Str,
  season: Season,
  share: fn(Shares) -> Dollars,
) -> Int {
  @invoices.entries()
    .sum(row => if counts_for(row.1, home_id, season) { share(row.1.shares).units } else { 0 })
}

// This is negative if an allowance has fallen below what it had already paid.
pub spec fn State.cents_left(self, home_id: Str, season: Season) -> Int {
  opaque
  @cents_granted(home_id, season) - @cents_paid(home_id, season, shares => shares.allowance)
}

// The stored reading and policy show that a delivery's day wasn't dangerously cold.
pub spec fn State.is_known_safe(self, delivered: Delivery) -> Bool {
  invoice.is_known_safe(@policies.row(delivered.season()), @readings.row(delivered.date))
}

// A household is paying for this emergency, on a day that may have been dangerous.
pub spec fn State.is_wrongly_billed(self, id: Str) -> Bool {
  @invoices.row(id) is some(bill)
    and bill.is_payable()
    and bill.report.is_emergency
    and bill.shares.household > 0
    and not @is_known_safe(bill.report.delivery)
}

pub spec fn State.is_in_season(self, id: Str, season: Season) -> Bool {
  @invoices.row(id) is some(bill) and bill.report.delivery.season() == season
}

pub spec fn State.protects_every_emergency(self) -> Bool {
  every id: Text { not @is_wrongly_billed(id) }
}

pub proof fn new_state_protects_every_emergency() { claim State {}.protects_every_emergency() }

// Nothing has changed since `was`, except how some payable invoices are divided.
pub spec fn State.differs_only_in_shares(self, was: State) -> Bool {
  identical(self, State { ..was, invoices: @invoices })
    and @invoices.has_same_origin(was.invoices)
    and every id: Text {
      if was.invoices.row(id) is some(bill) and bill.is_payable() {
        @invoices.row(id) is some(now) and now.is_payable() and now.report == bill.report
      } else {
        @invoices.row(id) == was.invoices.row(id)
      }
    }
}
