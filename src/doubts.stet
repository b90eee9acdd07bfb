// What can be wrong with a report, going by the policies and the invoices that are on record.
import json { Json }
import time { Date }
import server/store
import ./calendar { starting_year }
import ./invoice { Invoice, Report }
import ./policy { Policy }
import ./state { State, is_overlap }

// Every doubt, in the order that they're checked and listed. A new report gets the first one that
// refuses, unless it's a protected emergency. Staff see all that are true of a stored one.
pub table Doubt       | refuses: Bool {
  no_policy           | true
  invoice_number_used | true
  was_cancelled       | true
  period_overlaps     | true
  price_too_high      | true
  looks_repeated      | false  // Two equal loads in a day do happen.
}

pub Doubt is Json

// The first reason to refuse a report that isn't stored yet.
pub fn refusal(state: State, report: Report) -> Doubt? {
  claim if result is some(doubt) { doubt.refuses }

  terms = state.policies.get(report.delivery.season())
  Doubt.all.first_where(
    doubt => doubt.refuses and doubt.is_true_of(state, report, terms, before: none)
  )
}

// What staff should check about a stored report, as the records stand now.
pub fn about(state: State, id: Text, report: Report) -> List<Doubt> {
  claim result.has(:looks_repeated) == state.has_earlier_copy(report, id)
  claim result.has(:price_too_high) == state.is_over_price(report)
  claim if state.is_over_price(report) {
    result.filter(doubt => doubt.refuses).last() is some(:price_too_high)
  }

  terms = state.policies.get(report.delivery.season())
  Doubt.all.filter(doubt => doubt.is_true_of(state, report, terms, before: id))
}

// `terms` are the policy of the report's season. For a report that's already stored, pass its id as
// `before`, to look only at earlier invoices.
fn Doubt.is_true_of(self, state: State, report: Report, terms: Policy?, before: Text?) -> Bool {
  claim if self is :invoice_number_used and before is none {
    result == not state.is_number_free(report.business, report.number)
  }

  claim if self is :price_too_high { result == report.is_over_price(terms) }
  claim if self is :looks_repeated and before is some(id) {
    result == state.has_earlier_copy(report, id)
  }

  match self {
    :no_policy => terms is none
    :invoice_number_used =>
      has_earlier(state.invoices.all_with_key(it => it.number, report.number_key()), before)
    :was_cancelled => was_cancelled(state, report, before)
    :period_overlaps => is_overlapping(state, report, before)
    :price_too_high => terms?.max_amount(report.delivery) is some(most) and report.amount > most
    :looks_repeated =>
      has_earlier(state.invoices.all_with_key(it => it.load, report.load_key()), before)
  }
}

// The invoices that share a key in an index. They come in the order that they were reported, so if
// the first that matches isn't earlier, none is.
type Matches = store.Iter<Text, Invoice, store.InMemory, store.ByIndex<Text>>

inline fn has_earlier(take matches: Matches, before: Text?) -> Bool {
  (take matches).first() is some(row) and is_earlier(row.key(), before)
}

fn is_earlier(id: Str, before: Text?) -> Bool { id < (before else return true) }

fn was_cancelled(state: State, report: Report, before: Text?) -> Bool {
  claim if before is none { result == state.has_cancelled(report) }

  for row in state.invoices.all_with_key(it => it.cancelled, report.delivery_key()) {
    if row.value().report.has_details_of(report) { return is_earlier(row.key(), before) }
  }

  false
}

// A bill covers at most 366 days, so each of them is in the season of its first or of its last.
fn is_overlapping(state: State, report: Report, before: Text?) -> Bool {
  claim if before is none { result == not state.is_period_free(report) }

  start = report.delivery.period_start else return false
  end = report.delivery.date
  start < end
    and (overlaps_in(state, report, start, before) or overlaps_in(state, report, end, before))
}

// Looks at the bills that begin or end in `day`'s season.
fn overlaps_in(state: State, report: Report, day: Date, before: Text?) -> Bool {
  claim if before is none {
    result == any id: Text {
      state.invoices.row(id) is some(bill)
        and bill.is_payable()
        and is_overlap(bill.report, report)
        and bill.report.delivery.period_start is some(start)
        and (starting_year(day) == starting_year(start)
          or starting_year(day) == starting_year(bill.report.delivery.date))
    }
  }

  for row in state.invoices.all_with_key(it => it.meter, report.meter_key(day)) {
    if row.value().report.delivery.overlaps(report.delivery) {
      return is_earlier(row.key(), before)
    }
  }

  false
}
