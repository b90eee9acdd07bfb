// Lists the invoices that are on record, and lets staff cancel one.
import format { Flat }
import json { Json }
import time { Date }
import server/http { Request, Response, SignedIn, Staff }
import server/verbs { Verbs }
import /src/access
import /src/calendar { Season }
import /src/delivery { Delivery, Fuel, Quantity }
import /src/doubts { Doubt }
import /src/invoice { Cancellation, Invoice, Reason, Report, Shares, Urgency }
import /src/ledger/cancelling
import /src/level { OnHand }
import /src/state { State, database, staff_rank }
import /src/units { Amount }

pub fn add_routes(edit router: http.Router<Text>) {
  router.read("GET /seasons/:season/invoices", list)
  router.write("POST /invoices/:id/cancel", cancel)

  // A page may have to search every invoice, and staff need it most when the server is struggling.
  router.with(http.Options { slow: :finish }, group => {
    group.read("GET /doubtful-invoices", list_doubtful)
  })
}

pub data InvoiceView is Json {
  id: Text,
  supplier: Text,
  invoice_number: Text,
  home_id: Text,
  fuel: Fuel,
  quantity: Quantity,
  date: Date,
  period_start: Date?,
  level_before: OnHand?,
  amount: Amount,
  urgency: Urgency,
  shares: Shares,
  cancelled_because: Text?,
}

pub fn view(id: Str, bill: Invoice) -> InvoiceView {
  Report { business, number, home_id, amount, level_before, .. } = bill.report
  Delivery { fuel, quantity, date, period_start } = bill.report.delivery
  InvoiceView {
    id,
    supplier: business,
    invoice_number: number,
    home_id,
    fuel,
    quantity,
    date,
    period_start,
    level_before,
    amount,
    urgency: bill.urgency,
    shares: bill.shares,
    cancelled_because: bill.cancellation?.reason,
  }
}

type PageSize = Int where 1 <= it <= 500
data Paging is http.Query { from: Text = "", limit: PageSize = 100 }
pub data Invoices is Json { invoices: List<InvoiceView>, next: Text? }

fn list(caller: SignedIn<Text>, request: Request, season: Season, paging: Paging) -> Invoices {
  database.read(request, state => page_for(state, caller, season, paging))
}

// For claims: this account reported the invoice, or is the household that it's for.
spec fn is_own(state: State, account_id: Str, bill: Invoice) -> Bool {
  bill.report.supplier_id == account_id
    or state.roles.row(account_id) == some(:household(bill.report.home_id))
}

fn page_for(state: State, caller: SignedIn<Text>, season: Season, paging: Paging) -> Invoices {
  claim if caller.role < staff_rank {
    every shown in result.invoices {
      state.invoices.row(shown.id) is some(bill)
        and is_own(state, caller.id, bill)
        and shown == view(shown.id, bill)
    }
  }

  // The index only saves a search. `may_see_invoice` decides what's shown.
  rows = match state.roles.get(caller.id) {
    some(:household(home_id)) => state.invoices.all_with_key(it => it.home, (home_id, season))
    some(:supplier(_)) => state.invoices.all_with_key(it => it.supplier, (caller.id, season))
    none => state.invoices.all_with_key(it => it.season, season)
  }

  page = rows.page(paging.from, paging.limit, (id, bill) => {
    if access.may_see_invoice(state, caller, bill) { some(view(id, bill)) } else { none }
  })

  Invoices { invoices: page.items, next: page.next }
}

data DoubtfulInvoice { invoice: Flat<InvoiceView>, doubts: List<Doubt> }
data DoubtfulInvoices is Json { invoices: List<DoubtfulInvoice>, next: Text? }

fn list_doubtful(_: Staff<Text>, request: Request, paging: Paging) -> DoubtfulInvoices {
  database.read(request, state => {
    page = state.invoices.all().page(paging.from, paging.limit, (id, bill) => {
      if not bill.is_payable() { return none }
      found = doubts.about(state, id, bill.report)
      if found.is_empty() { return none }
      some(DoubtfulInvoice { invoice: Flat(view(id, bill)), doubts: found })
    })

    DoubtfulInvoices { invoices: page.items, next: page.next }
  })
}

data CancelForm is Json { reason: Reason }

fn cancel(staff: Staff<Text>, request: Request, id: Str, form: CancelForm) -> Response {
  database.write(request, staff, (state, tx) => {
    cancellation = Cancellation { reason: form.reason, staff_id: tx.user_id, at: tx.now }
    http.json_of(200, view(id, cancelling.cancel(edit state, id, cancellation)))
  })
}
