// Staff cancel an invoice that's wrong.
import error
import /src/invoice { Cancellation, Invoice }
import /src/state { State }
import ./settling { settle_home }

// The home's season is then settled, with the allowance that this frees.
pub fn cancel(edit state: State, id: Str, cancellation: Cancellation) -> Invoice {
  spec was = (old state).invoices.row(id)
  claim succeeds == (was is some(stored) and stored.is_payable())
  claim if succeeds {
    state.invoices.row(id) == result
      and result.cancellation == cancellation
      and result.report == was?.report
      and result.shares == was?.shares
  }

  claim if succeeds {
    state.bills_only_if_spent(result.report.home_id, result.report.delivery.season())
  }

  claim every key: Text { state.is_fairly_drawn(old state, key) }
  claim state.bills_nobody_more(old state)
  claim state.repeats_no_delivery(old state)
  claim identical(state, State { ..old state, invoices: state.invoices })
  claim every key: Text {
    state.invoices.row(key) == (old state).invoices.row(key)
      or ((old state).invoices.row(key) is some(stored)
        and stored.is_payable()
        and state.invoices.row(key)?.report == stored.report)
  }

  claim if succeeds {
    state.differs_only_for(old state, result.report.home_id, result.report.delivery.season())
  }

  claim every other: Text {
    other == id
      or state.invoices.row(other)?.cancellation == (old state).invoices.row(other)?.cancellation
  }

  var bill = error.found(state.invoices.get(id))
  if not bill.is_payable() {
    fail error.conflict("It's already cancelled.", code: "already_cancelled")
  }

  bill.cancellation = cancellation
  state.invoices.put(id, bill)
  season = bill.report.delivery.season()
  settle_home(edit state, bill.report.home_id, season, state.weather_in(season))
  bill
}
