// Finds how a report clashes with the invoices that are on record.
import ./invoice { Clashes, Report }
import ./state { State }

pub fn find(state: State, report: Report) -> Clashes {
  claim result.is_number_used == not state.is_number_free(report.business, report.number)
  claim result.was_cancelled == state.has_cancelled(report)
  claim result.is_overlapping == not state.is_period_free(report)

  Clashes {
    is_number_used: is_number_used(state, report),
    was_cancelled: was_cancelled(state, report),
    is_overlapping: is_overlapping(state, report),
  }
}

fn is_number_used(state: State, report: Report) -> Bool {
  claim result == not state.is_number_free(report.business, report.number)

  spec rows = state.invoices.rows_with(it => it.number, report.number_key())
  prove if rows.size() > 0 { rows.has(rows.keys()[0]) }
  prove if rows.size() == 0 {
    every id: Text { not rows.has(id) }
  }

  state.invoices.count_by(it => it.number, report.number_key()) > 0
}

fn was_cancelled(state: State, report: Report) -> Bool {
  claim result == state.has_cancelled(report)

  cancelled = state.invoices.all_with_key(it => it.cancelled, report.delivery_key())
  cancelled.any(row => row.value().report.has_details_of(report))
}

// A bill covers at most 366 days, so each of them is in the season of its first or of its last.
fn is_overlapping(state: State, report: Report) -> Bool {
  claim result == not state.is_period_free(report)

  start = report.delivery.period_start else return false
  [start, report.delivery.date].any(day => {
    bills = state.invoices.all_with_key(it => it.meter, report.meter_key(day))
    bills.any(row => row.value().report.delivery.overlaps(report.delivery))
  })
}
