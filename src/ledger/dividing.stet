// Steps that the ledger's changes share, for dividing an invoice among its payers.
import /src/calendar { Season }
import /src/invoice { Circumstances, Invoice, Report }
import /src/state { State, counts_for, saving_one_invoice }
import /src/units { Dollars }

internal fn circumstances(state: State, report: Report, allowance_left: Dollars) -> Circumstances {
  Circumstances {
    terms: state.policies.get(report.delivery.season()),
    reading: state.readings.get(report.delivery.date),
    allowance_left,
  }
}

// Saves a new division of a stored invoice, and takes what it draws from `left`.
internal fn redivide(edit state: State, id: Str, was: Invoice, now: Invoice, edit left: Dollars) {
  spec own = (was.report.home_id, was.report.delivery.season())
  spec drawn = now.shares.allowance.units - was.shares.allowance.units
  proved require state.invoices.row(id) == was and was.is_payable()
  proved require now.report == was.report and now.is_payable()
  proved require left.units == max(state.cents_left(own.0, own.1), 0)
  proved require now == was
    or now.shares.allowance.units
      == min(was.report.amount.units, was.shares.allowance.units + left.units)
  claim state.invoices.row(id) == now
  claim every other: Text {
    other == id or state.invoices.row(other) == (old state).invoices.row(other)
  }

  claim every home_id: Text {
    every season: Season {
      state.cents_left(home_id, season)
        == (old state).cents_left(home_id, season)
          - if counts_for(was, home_id, season) { drawn } else { 0 }
    }
  }

  claim left.units == max(state.cents_left(own.0, own.1), 0)
  claim state.is_redivided_from(old state)

  left -= now.shares.allowance - was.shares.allowance
  if now == was { return }
  state.invoices.put(id, now)
  proof saving_one_invoice(old state, state, id)
}
