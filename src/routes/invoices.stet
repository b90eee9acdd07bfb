// Suppliers report deliveries, and each becomes an invoice.
import error
import json { Json }
import time { Date }
import server/http { Created, Reply, Request, Response, SignedIn, Staff }
import server/verbs { Verbs }
import /src/access
import /src/calendar { Season }
import /src/delivery { Delivery, Fuel, Quantity }
import /src/invoice {
  Cancellation, Invoice, InvoiceNumber, Reason, Refusal, Report, Shares, Urgency,
}
import /src/ledger
import /src/local_time
import /src/state { database }
import /src/units { Amount }

pub fn add_routes(edit router: http.Router<Text>) {
  router.read("GET /seasons/:season/invoices", list)
  router.write("POST /deliveries", report_delivery)
  router.write("POST /invoices/:id/cancel", cancel)
}

data InvoiceView is Json {
  id: Text,
  supplier: Text,
  invoice_number: Text,
  home_id: Text,
  fuel: Fuel,
  quantity: Quantity,
  date: Date,
  period_start: Date?,
  amount: Amount,
  urgency: Urgency,
  shares: Shares,
  cancelled_because: Text?,
}

fn view(id: Str, bill: Invoice) -> InvoiceView {
  Report { business, number, home_id, amount, .. } = bill.report
  Delivery { fuel, quantity, date, period_start } = bill.report.delivery
  InvoiceView {
    id,
    supplier: business,
    invoice_number: number,
    home_id,
    fuel,
    quantity,
    date,
    period_start,
    amount,
    urgency: bill.urgency,
    shares: bill.shares,
    cancelled_because: bill.cancellation?.reason,
  }
}

type PageSize = Int where 1 <= it <= 500
data Paging is http.Query { from: Text = "", limit: PageSize = 100 }
data Invoices is Json { invoices: List<InvoiceView>, next: Text? }

fn list(caller: SignedIn<Text>, request: Request, season: Season, paging: Paging) -> Invoices {
  database.read(request, state => {
    // The index only saves a search. `may_see_invoice` decides what's shown.
    rows = match state.roles.get(caller.id) {
      some(:household(home_id)) => state.invoices.all_with_key(it => it.home, (home_id, season))
      some(:supplier(_)) => state.invoices.all_with_key(it => it.supplier, (caller.id, season))
      none => state.invoices.all_with_key(it => it.season, season)
    }

    page = rows.page(paging.from, paging.limit, (id, bill) => {
      if access.may_see_invoice(state, caller, bill) { some(view(id, bill)) } else { none }
    })

    Invoices { invoices: page.items, next: page.next }
  })
}

data DeliveryForm is Json {
  invoice_number: InvoiceNumber,
  home_id: Text,
  fuel: Fuel,
  quantity: Quantity,
  date: Date,
  period_start: Date?,
  amount: Amount,
  is_emergency: Bool = false,
}

fn DeliveryForm.checked_delivery(self, now: Moment) -> Delivery {
  local_time.check_past_date(@date, now)
  if not delivery.is_valid_period(@fuel, @period_start, @date) {
    fail error.bad_request(
      "Electricity needs a period_start within the year up to its date, and other fuels have none.",
      code: "bad_period",
    )
  }

  Delivery { fuel: @fuel, quantity: @quantity, date: @date, period_start: @period_start }
}

fn report_delivery(caller: SignedIn<Text>, request: Request, form: DeliveryForm) -> Response {
  database.write(request, caller, (state, tx) => {
    report = Report {
      supplier_id: tx.user_id,
      business: access.supplier_business(state, tx),
      number: form.invoice_number,
      home_id: form.home_id,
      delivery: form.checked_delivery(tx.now),
      amount: form.amount,
      is_emergency: form.is_emergency,
    }

    error.check(state.homes.has(report.home_id), "There's no such home.", code: "unknown_home")
    if ledger.earlier_invoice(state, report) is some((id, earlier)) {
      return answer_repeat(id, earlier, report)
    }

    id = tx.new_id()
    bill = ledger.charge(edit state, id, report) catch refusal { fail refused(refusal) }
    if bill.urgency.is_protected { tx.allow_when_full() }
    Created(view(id, bill)).respond()
  })
}

// A supplier who got no reply sends the report again, and is shown the first invoice.
fn answer_repeat(id: Str, earlier: Invoice, report: Report) -> Response {
  if earlier.report != (Report { ..report, number: earlier.report.number }) {
    fail error.conflict(
      "That delivery is already recorded with other details.",
      code: "already_recorded",
    )
  }

  http.json_of(200, view(id, earlier))
}

fn refused(refusal: Refusal) -> error.Error {
  match refusal {
    :no_policy => error.conflict("That season has no policy yet.", code: "no_policy")
    :invoice_number_used =>
      error.conflict("Another delivery has that invoice number.", code: "invoice_number_used")
  }
}

data CancelForm is Json { reason: Reason }

fn cancel(staff: Staff<Text>, request: Request, id: Str, form: CancelForm) -> Response {
  database.write(request, staff, (state, tx) => {
    cancellation = Cancellation { reason: form.reason, staff_id: tx.user_id, at: tx.now }
    http.json_of(200, view(id, ledger.cancel(edit state, id, cancellation)))
  })
}
