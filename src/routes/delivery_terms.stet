// The terms of `take_report`'s claims. They're written from the form and the stored rows, with no
// help from the code that they judge, and none of them runs.
part of deliveries

// All that NOTES.md asks even of an emergency.
spec fn DeliveryForm.is_valid(self, state: State, sender: Str, today: Date) -> Bool {
  has_right_period = if @period_start is some(start) {
    @fuel is :electricity and 0 <= time.days_between(start, @date) <= 365
  } else {
    @fuel is :oil | :wood
  }

  state.roles.row(sender) is some(:supplier(_))
    and state.homes.row(@home_id) is not none
    and @date <= today
    and calendar.season_of(@date) is not none
    and has_right_period
    and (@level_before is none or @fuel is :oil | :wood)
}

// README.md counts this and the report as one delivery.
spec fn DeliveryForm.is_same_delivery(self, business: Text, report: Report) -> Bool {
  is_from(report, business)
    and unicode.name_key(report.number) == unicode.name_key(@invoice_number)
    and report.home_id == @home_id
    and report.delivery.fuel == @fuel
    and report.delivery.date == @date
}

spec fn DeliveryForm.has_details_of(self, report: Report) -> Bool {
  report.amount == @amount
    and report.is_emergency == @is_emergency
    and report.delivery.quantity == @quantity
    and report.delivery.period_start == @period_start
}

spec fn DeliveryForm.is_new(self, state: State, business: Text) -> Bool {
  every id: Text {
    if state.invoices.row(id) is some(bill) and bill.is_payable() {
      not @is_same_delivery(business, bill.report)
    }
  }
}

spec fn DeliveryForm.was_cancelled(self, state: State, business: Text) -> Bool {
  any id: Text {
    state.invoices.row(id) is some(bill)
      and not bill.is_payable()
      and @is_same_delivery(business, bill.report)
      and @has_details_of(bill.report)
  }
}

spec fn DeliveryForm.overlaps_a_bill(self, state: State, business: Text) -> Bool {
  @period_start is some(start) and any id: Text {
    state.invoices.row(id) is some(bill)
      and bill.is_payable()
      and is_from(bill.report, business)
      and bill.report.home_id == @home_id
      and bill.report.delivery.period_start is some(other_start)
      and max(start, other_start) < min(@date, bill.report.delivery.date)
  }
}

spec fn DeliveryForm.may_be_in_danger(self, state: State) -> Bool {
  @is_emergency
    and calendar.season_of(@date) is some(season)
    and not invoice.is_known_safe(state.policies.row(season), state.readings.row(@date))
}
