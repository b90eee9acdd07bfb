// What an auditor would find by reading the stored rows, with no index and no help from the ledger.
// Claims are written in these terms, and none of it runs.
part of state

// The stored reading and policy show that a delivery's day wasn't dangerously cold.
pub spec fn State.is_known_safe(self, delivered: Delivery) -> Bool {
  invoice.is_known_safe(@policies.row(delivered.season()), @readings.row(delivered.date))
}

// A household is paying for this emergency, on a day that may have been dangerous.
pub spec fn State.is_wrongly_billed(self, id: Str) -> Bool {
  @invoices.row(id) is some(bill)
    and bill.is_payable()
    and bill.report.is_emergency
    and bill.shares.household > 0
    and not @is_known_safe(bill.report.delivery)
}

pub spec fn State.is_in_season(self, id: Str, season: Season) -> Bool {
  @invoices.row(id) is some(bill) and bill.report.delivery.season() == season
}

pub spec fn State.protects_every_emergency(self) -> Bool {
  every id: Text { not @is_wrongly_billed(id) }
}

pub proof fn new_state_protects_every_emergency() { claim State {}.protects_every_emergency() }

// Nothing has changed since `was`, except how some payable invoices are divided.
pub spec fn State.differs_only_in_shares(self, was: State) -> Bool {
  identical(self, State { ..was, invoices: @invoices })
    and @invoices.has_same_origin(was.invoices)
    and every id: Text {
      if was.invoices.row(id) is some(bill) and bill.is_payable() {
        @invoices.row(id) is some(now) and now.is_payable() and now.report == bill.report
      } else {
        @invoices.row(id) == was.invoices.row(id)
      }
    }
}
