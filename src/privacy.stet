// Proves that replies don't depend on records that their caller may not see. Each proof makes the
// same request of two states, which may differ in any way but those it lists. Nothing runs this.
import error
import time { Date }
import server/http { SignedIn }
import server/saved_state { Tx }
import ./calendar { Season }
import ./doubts
import ./invoice { Report, Shares }
import ./ledger/balances { Balance }
import ./ledger/charging
import ./routes/deliveries { DeliveryForm }
import ./routes/homes
import ./routes/levels
import ./routes/support
import ./state { State, counts_for, is_from, staff_rank }
import ./units { Dollars }

// A refusal can give something away too, so it's compared along with a reply.
type Outcome<T> = replied(T) | refused(error.Error)

fn outcome<T>(answer: fn() -> T fails error.Error) -> Outcome<T> {
  :replied(answer() catch refusal { return :refused(refusal) })
}

// Each of the home's invoices in `a` is in `b` too.
spec fn has_invoices_of_home(a: State, b: State, home_id: Str) -> Bool {
  every id: Text {
    if a.invoices.row(id) is some(bill) and bill.report.home_id == home_id {
      b.invoices.row(id) == bill
    }
  }
}

spec fn have_same_levels(a: State, b: State, home_id: Text) -> Bool {
  every key: (Text, Date, Text) {
    if key.0 == home_id { a.levels.row(key) == b.levels.row(key) }
  }
}

// The caller is this home's household in both states. They agree on the home, its invoices and
// levels, and the policies and readings, which anyone may see.
spec fn agree_for_household(a: State, b: State, caller: SignedIn<Text>, own: Text) -> Bool {
  caller.role < staff_rank
    and a.roles.row(caller.id) == some(:household(own))
    and b.roles.row(caller.id) == some(:household(own))
    and a.homes.row(own) == b.homes.row(own)
    and has_invoices_of_home(a, b, own)
    and has_invoices_of_home(b, a, own)
    and have_same_levels(a, b, own)
    and identical(a.policies, b.policies)
    and identical(a.readings, b.readings)
}

pub fn support_hides_other_homes(
  a: State,
  b: State,
  caller: SignedIn<Text>,
  own: Text,
  season: Season,
  asked: Str,
  today: Date,
) -> ProofOnly<Bool> fails nothing {
  proved require agree_for_household(a, b, caller, own)
  claim result

  proof same_balance(a, b, own, season)
  first = outcome(() => support.support_for(a, caller, season, asked, today))
  second = outcome(() => support.support_for(b, caller, season, asked, today))
  proof same_history(a, b, own)
  proof_only(identical(first, second))
}

pub fn heat_hides_other_homes(
  a: State,
  b: State,
  caller: SignedIn<Text>,
  own: Text,
  season: Season,
  asked: Str,
) -> ProofOnly<Bool> fails nothing {
  proved require agree_for_household(a, b, caller, own)
  claim result

  first = outcome(() => support.heat_for(a, caller, season, asked))
  second = outcome(() => support.heat_for(b, caller, season, asked))
  proof same_history(a, b, own)
  proof_only(identical(first, second))
}

pub fn levels_hide_other_homes(
  a: State,
  b: State,
  caller: SignedIn<Text>,
  own: Text,
  season: Season,
  asked: Str,
) -> ProofOnly<Bool> fails nothing {
  proved require agree_for_household(a, b, caller, own)
  claim result

  first = outcome(() => levels.levels_for(a, caller, season, asked))
  second = outcome(() => levels.levels_for(b, caller, season, asked))
  proof same_history(a, b, own)
  proof_only(identical(first, second))
}

pub fn list_hides_other_homes(a: State, b: State, caller: SignedIn<Text>, own: Text) -> Bool
    fails nothing {
  proved require agree_for_household(a, b, caller, own)
  claim result

  homes.list_for(a, caller) == homes.list_for(b, caller)
}

// Each of the business's invoices in `a` is in `b` too.
spec fn has_invoices_of_business(a: State, b: State, business: Text) -> Bool {
  every id: Text {
    if a.invoices.row(id) is some(bill) and is_from(bill.report, business) {
      b.invoices.row(id) == bill
    }
  }
}

// The account is a supplier's, and the states differ only in their invoices and levels.
spec fn agree_for_supplier(a: State, b: State, supplier_id: Str) -> Bool {
  a.roles.row(supplier_id) is some(:supplier(_))
    and identical(b, State { ..a, invoices: b.invoices, levels: b.levels })
}

pub fn homes_hide_other_suppliers(
  a: State,
  b: State,
  caller: SignedIn<Text>,
  season: Season,
  asked: Str,
  today: Date,
) -> ProofOnly<Bool> fails nothing {
  proved require caller.role < staff_rank and agree_for_supplier(a, b, caller.id)
  claim result

  first = (
    homes.list_for(a, caller),
    outcome(() => support.support_for(a, caller, season, asked, today)),
    outcome(() => support.heat_for(a, caller, season, asked)),
    outcome(() => levels.levels_for(a, caller, season, asked)),
  )
  second = (
    homes.list_for(b, caller),
    outcome(() => support.support_for(b, caller, season, asked, today)),
    outcome(() => support.heat_for(b, caller, season, asked)),
    outcome(() => levels.levels_for(b, caller, season, asked)),
  )
  proof_only(identical(first, second))
}

// A report gets the same refusal or the same status. The body of a 201 isn't compared, since its
// shares do depend on what other suppliers left of the allowance.
pub fn refusals_hide_other_suppliers(
  edit a: State,
  edit b: State,
  edit a_tx: Tx,
  edit b_tx: Tx,
  form: DeliveryForm,
  today: Date,
) -> ProofOnly<Bool> fails nothing {
  proved require a_tx.user_id == b_tx.user_id and agree_for_supplier(a, b, a_tx.user_id)
  proved require has_invoices_of_business(a, b, a.business_of(a_tx.user_id))
  proved require has_invoices_of_business(b, a, a.business_of(a_tx.user_id))
  claim result

  // A report can only clash with, or repeat, an invoice of its own supplier.
  spec business = a.business_of(a_tx.user_id)
  prove every report: Report {
    if is_from(report, business) {
      a.is_number_free(report.business, report.number)
          == b.is_number_free(report.business, report.number)
        and a.has_cancelled(report) == b.has_cancelled(report)
        and a.is_period_free(report) == b.is_period_free(report)
        and a.is_over_price(report) == b.is_over_price(report)
    }
  }

  prove every report: Report {
    if is_from(report, business)
        and charging.earlier_invoice(a, report) returns in_a
        and charging.earlier_invoice(b, report) returns in_b {
      (in_a is none) == (in_b is none)
        and in_a?.1.report.has_details_of(report) == in_b?.1.report.has_details_of(report)
    }
  }

  prove every report: Report {
    if is_from(report, business)
        and doubts.refusal(a, report) returns in_a
        and doubts.refusal(b, report) returns in_b {
      in_a == in_b
    }
  }

  first = outcome(() => deliveries.take_report(edit a, edit a_tx, form, today).status)
  second = outcome(() => deliveries.take_report(edit b, edit b_tx, form, today).status)
  proof_only(identical(first, second))
}

proof fn same_history(a: State, b: State, own: Text) {
  require has_invoices_of_home(a, b, own), has_invoices_of_home(b, a, own)
  require have_same_levels(a, b, own)
  claim if a.history_of(own) returns first and b.history_of(own) returns second {
    identical(first, second)
  }

  if a.invoice_ids_of(own) returns first and b.invoice_ids_of(own) returns second {
    same_members_sorted(first, second, (x, y) => x < y)
  }

  if a.level_rows(own) returns first and b.level_rows(own) returns second {
    same_members_sorted(first, second, (x, y) => x.0 < y.0)
  }
}

proof fn same_balance(a: State, b: State, own: Str, season: Season) {
  require has_invoices_of_home(a, b, own), has_invoices_of_home(b, a, own)
  require a.homes.row(own) == b.homes.row(own),
    identical(a.policies, b.policies),
    identical(a.readings, b.readings)
  claim every balance: Balance {
    balance.is_true_of(a, own, season) == balance.is_true_of(b, own, season)
  }

  same_total(a, b, own, season, shares => shares.allowance)
  same_total(a, b, own, season, shares => shares.hardship_fund)
  same_total(a, b, own, season, shares => shares.household)
}

proof fn same_total(a: State, b: State, own: Str, season: Season, share: fn(Shares) -> Dollars) {
  require has_invoices_of_home(a, b, own), has_invoices_of_home(b, a, own)
  claim a.cents_paid(own, season, share) == b.cents_paid(own, season, share)

  first = a.invoices.entries().filter(row => counts_for(row.1, own, season))
  second = b.invoices.entries().filter(row => counts_for(row.1, own, season))
  prove every row in first { second.has(row) }
  prove every row in second { first.has(row) }
  same_members_sorted(first, second, (x, y) => x.0 < y.0)

  // Each total is the sum of that one list.
  filter_sum(
    a.invoices.entries(),
    row => counts_for(row.1, own, season),
    row => share(row.1.shares).units,
  )
}
