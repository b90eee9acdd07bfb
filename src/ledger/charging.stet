// Charges a new delivery to its home's allowance.
import /src/doubts
import /src/invoice { Invoice, Report }
import /src/state { State, is_same_delivery, saving_one_invoice }
import ./balances { balance }
import ./dividing { circumstances }

// Returns the invoice for this delivery, if it has been reported before. Data from an earlier build
// can have several, so this prefers one that has the report's details.
pub fn earlier_invoice(state: State, report: Report) -> (Text, Invoice)? {
  claim if result is some((id, bill)) {
    state.invoices.row(id) == bill and bill.is_payable() and is_same_delivery(bill.report, report)
  }

  claim every id: Text {
    if state.invoices.row(id) is some(bill)
        and bill.is_payable()
        and is_same_delivery(bill.report, report) {
      result is some((_, found))
        and (found.report.has_details_of(report) or not bill.report.has_details_of(report))
    }
  }

  earlier = state.invoices.all_with_key(it => it.delivery, report.delivery_key()).to_list()
  earlier.first_where(row => row.1.report.has_details_of(report)) else earlier.first()
}

// Saves a new delivery's invoice under `id`, or fails with the Doubt that refuses it.
pub fn charge(edit state: State, id: Str, report: Report) -> Invoice {
  spec may_be_in_danger = report.is_emergency
    and not invoice.is_known_safe(
      (old state).policies.row(report.delivery.season()),
      (old state).readings.row(report.delivery.date),
    )
  claim if may_be_in_danger { succeeds and result.shares.household == 0 }
  spec has_policy = (old state).policies.row(report.delivery.season()) is not none
  spec is_number_free = (old state).is_number_free(report.business, report.number)
  spec is_period_free = (old state).is_period_free(report)
  spec was_cancelled = (old state).has_cancelled(report)
  spec is_over_price = (old state).is_over_price(report)
  claim succeeds
    == (may_be_in_danger
      or (has_policy
        and is_number_free
        and not was_cancelled
        and is_period_free
        and not is_over_price))
  claim if fails {
    if not has_policy {
      fails :no_policy
    } else if not is_number_free {
      fails :invoice_number_used
    } else if was_cancelled {
      fails :was_cancelled
    } else if not is_period_free {
      fails :period_overlaps
    } else {
      fails :price_too_high
    }
  }

  claim if succeeds { result.report == report and state.invoices.row(id) == result }
  claim if succeeds {
    result.is_payable() and result.urgency.is_protected == may_be_in_danger
  } else {
    identical(state, old state)
  }

  spec was_left = (old state).cents_left(report.home_id, report.delivery.season())
  claim if succeeds {
    result.shares.allowance.units == min(report.amount.units, max(was_left, 0))
  }

  claim every key: Text { state.is_fairly_drawn(old state, key) }
  claim state.differs_only_for(old state, report.home_id, report.delivery.season())
  claim if (old state).has_no_other_invoice(report, id) { state.repeats_no_delivery(old state) }
  claim state.bills_no_days_twice(old state)
  claim state.undoes_no_cancellation(old state)
  claim state.adds_nothing_over_price(old state)

  left = balance(state, report.home_id, report.delivery.season()).remaining()
  bill = Invoice(report, circumstances(state, report, left))
  if not bill.urgency.is_protected and doubts.refusal(state, report) is some(doubt) { fail doubt }
  state.invoices.insert(id, bill)
  proof saving_one_invoice(old state, state, id)
  bill
}
