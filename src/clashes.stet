// Finds how a report clashes with the invoices that are on record.
import time { Date }
import ./calendar { starting_year }
import ./invoice { Clashes, Report }
import ./state { State, is_overlap }

// For a report that's already stored, pass its id as `before`, to look only at earlier invoices.
pub fn find(state: State, report: Report, before: Text? = none) -> Clashes {
  claim if before is none {
    result.is_number_used == not state.is_number_free(report.business, report.number)
      and result.was_cancelled == state.has_cancelled(report)
      and result.is_overlapping == not state.is_period_free(report)
  }

  Clashes {
    is_number_used: is_number_used(state, report, before),
    was_cancelled: was_cancelled(state, report, before),
    is_overlapping: is_overlapping(state, report, before),
  }
}

// The names of what staff should check about a stored report, as the records stand now.
pub fn doubts_about(state: State, id: Text, report: Report) -> List<Text> {
  claim result.has("looks_repeated") == state.has_earlier_copy(report, id)

  terms = state.policies.get(report.delivery.season())
  var names: List<Text> =
    invoice.doubts(report, terms, find(state, report, before: id)).map(refusal => refusal.name)

  // Two equal loads in a day do happen, so this is no reason to refuse one.
  if looks_repeated(state, report, id) { names.push("looks_repeated") }
  names
}

// A walk goes in the order reported, so if its first match isn't earlier, none is.
fn is_earlier(id: Str, before: Text?) -> Bool { id < (before else return true) }

fn looks_repeated(state: State, report: Report, id: Text) -> Bool {
  claim result == state.has_earlier_copy(report, id)

  for row in state.invoices.all_with_key(it => it.load, report.load_key()) {
    return is_earlier(row.key(), id)
  }

  false
}

fn is_number_used(state: State, report: Report, before: Text?) -> Bool {
  claim if before is none {
    result == not state.is_number_free(report.business, report.number)
  }

  for row in state.invoices.all_with_key(it => it.number, report.number_key()) {
    return is_earlier(row.key(), before)
  }

  false
}

fn was_cancelled(state: State, report: Report, before: Text?) -> Bool {
  claim if before is none { result == state.has_cancelled(report) }

  for row in state.invoices.all_with_key(it => it.cancelled, report.delivery_key()) {
    if row.value().report.has_details_of(report) { return is_earlier(row.key(), before) }
  }

  false
}

// A bill covers at most 366 days, so each of them is in the season of its first or of its last.
fn is_overlapping(state: State, report: Report, before: Text?) -> Bool {
  claim if before is none { result == not state.is_period_free(report) }

  start = report.delivery.period_start else return false
  end = report.delivery.date
  start < end
    and (overlaps_in(state, report, start, before) or overlaps_in(state, report, end, before))
}

// Looks at the bills that begin or end in `day`'s season.
fn overlaps_in(state: State, report: Report, day: Date, before: Text?) -> Bool {
  claim if before is none {
    result == any id: Text {
      state.invoices.row(id) is some(bill)
        and bill.is_payable()
        and is_overlap(bill.report, report)
        and bill.report.delivery.period_start is some(start)
        and (starting_year(day) == starting_year(start)
          or starting_year(day) == starting_year(bill.report.delivery.date))
    }
  }

  for row in state.invoices.all_with_key(it => it.meter, report.meter_key(day)) {
    if row.value().report.delivery.overlaps(report.delivery) {
      return is_earlier(row.key(), before)
    }
  }

  false
}
