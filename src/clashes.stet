// Finds how a report clashes with the invoices that are on record.
import ./invoice { Clashes, Refusal, Report }
import ./state { State }

// For a report that's already stored, pass its id as `before`, to look only at earlier invoices.
pub fn find(state: State, report: Report, before: Text? = none) -> Clashes {
  claim if before is none {
    result.is_number_used == not state.is_number_free(report.business, report.number)
      and result.was_cancelled == state.has_cancelled(report)
      and result.is_overlapping == not state.is_period_free(report)
  }

  Clashes {
    is_number_used: is_number_used(state, report, before),
    was_cancelled: was_cancelled(state, report, before),
    is_overlapping: is_overlapping(state, report, before),
  }
}

// What staff should check about a stored report, as the records stand now.
pub fn doubts_about(state: State, id: Text, report: Report) -> List<Refusal> {
  invoice.doubts(state.policies.has(report.delivery.season()), find(state, report, before: id))
}

fn is_number_used(state: State, report: Report, before: Text?) -> Bool {
  claim if before is none {
    result == not state.is_number_free(report.business, report.number)
  }

  state.invoices.all_with_key(it => it.number, report.number_key()).before(before).any(_ => true)
}

fn was_cancelled(state: State, report: Report, before: Text?) -> Bool {
  claim if before is none { result == state.has_cancelled(report) }

  cancelled = state.invoices.all_with_key(it => it.cancelled, report.delivery_key()).before(before)
  cancelled.any(row => row.value().report.has_details_of(report))
}

// A bill covers at most 366 days, so each of them is in the season of its first or of its last.
fn is_overlapping(state: State, report: Report, before: Text?) -> Bool {
  claim if before is none { result == not state.is_period_free(report) }

  start = report.delivery.period_start else return false
  [start, report.delivery.date].any(day => {
    bills = state.invoices.all_with_key(it => it.meter, report.meter_key(day)).before(before)
    bills.any(row => row.value().report.delivery.overlaps(report.delivery))
  })
}
