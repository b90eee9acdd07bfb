// Suppliers report deliveries, and each becomes an invoice.
import error
import format { Flat }
import json { Json }
import time { Date }
import unicode
import server/http { Created, Reply, Request, Response, SignedIn, Staff }
import server/rules
import server/saved_state { Tx }
import server/verbs { Verbs }
import /src/access
import /src/calendar { Season }
import /src/delivery { Delivery, Fuel, Quantity }
import /src/doubts { Doubt }
import /src/invoice { Cancellation, Invoice, InvoiceNumber, Reason, Report, Shares, Urgency }
import /src/ledger/cancelling
import /src/ledger/charging
import /src/level { OnHand }
import /src/local_time
import /src/policy { Policy }
import /src/state { State, database, is_from, no_policy_error, staff_rank }
import /src/units { Amount }

pub fn add_routes(edit router: http.Router<Text>) {
  router.read("GET /seasons/:season/invoices", list)
  router.write("POST /deliveries", report_delivery)
  router.write("POST /invoices/:id/cancel", cancel)

  // A page may have to search every invoice, and staff need it most when the server is struggling.
  router.with(http.Options { slow: :finish }, group => {
    group.read("GET /doubtful-invoices", list_doubtful)
  })
}

data InvoiceView is Json {
  id: Text,
  supplier: Text,
  invoice_number: Text,
  home_id: Text,
  fuel: Fuel,
  quantity: Quantity,
  date: Date,
  period_start: Date?,
  level_before: OnHand?,
  amount: Amount,
  urgency: Urgency,
  shares: Shares,
  cancelled_because: Text?,
}

fn view(id: Str, bill: Invoice) -> InvoiceView {
  Report { business, number, home_id, amount, level_before, .. } = bill.report
  Delivery { fuel, quantity, date, period_start } = bill.report.delivery
  InvoiceView {
    id,
    supplier: business,
    invoice_number: number,
    home_id,
    fuel,
    quantity,
    date,
    period_start,
    level_before,
    amount,
    urgency: bill.urgency,
    shares: bill.shares,
    cancelled_because: bill.cancellation?.reason,
  }
}

type PageSize = Int where 1 <= it <= 500
data Paging is http.Query { from: Text = "", limit: PageSize = 100 }
data Invoices is Json { invoices: List<InvoiceView>, next: Text? }

fn list(caller: SignedIn<Text>, request: Request, season: Season, paging: Paging) -> Invoices {
  database.read(request, state => page_for(state, caller, season, paging))
}

// For claims: this account reported the invoice, or is the household that it's for.
spec fn is_own(state: State, account_id: Str, bill: Invoice) -> Bool {
  bill.report.supplier_id == account_id
    or state.roles.row(account_id) == some(:household(bill.report.home_id))
}

fn page_for(state: State, caller: SignedIn<Text>, season: Season, paging: Paging) -> Invoices {
  claim if caller.role < staff_rank {
    every shown in result.invoices {
      state.invoices.row(shown.id) is some(bill)
        and is_own(state, caller.id, bill)
        and shown == view(shown.id, bill)
    }
  }

  // The index only saves a search. `may_see_invoice` decides what's shown.
  rows = match state.roles.get(caller.id) {
    some(:household(home_id)) => state.invoices.all_with_key(it => it.home, (home_id, season))
    some(:supplier(_)) => state.invoices.all_with_key(it => it.supplier, (caller.id, season))
    none => state.invoices.all_with_key(it => it.season, season)
  }

  page = rows.page(paging.from, paging.limit, (id, bill) => {
    if access.may_see_invoice(state, caller, bill) { some(view(id, bill)) } else { none }
  })

  Invoices { invoices: page.items, next: page.next }
}

data DoubtfulInvoice { invoice: Flat<InvoiceView>, doubts: List<Doubt> }
data DoubtfulInvoices is Json { invoices: List<DoubtfulInvoice>, next: Text? }

fn list_doubtful(_: Staff<Text>, request: Request, paging: Paging) -> DoubtfulInvoices {
  database.read(request, state => {
    page = state.invoices.all().page(paging.from, paging.limit, (id, bill) => {
      if not bill.is_payable() { return none }
      found = doubts.about(state, id, bill.report)
      if found.is_empty() { return none }
      some(DoubtfulInvoice { invoice: Flat(view(id, bill)), doubts: found })
    })

    DoubtfulInvoices { invoices: page.items, next: page.next }
  })
}

pub data DeliveryForm is Json {
  invoice_number: InvoiceNumber,
  home_id: Text,
  fuel: Fuel,
  quantity: Quantity,
  date: Date,
  period_start: Date?,
  amount: Amount,
  is_emergency: Bool = false,
  level_before: OnHand? = none,
}

fn DeliveryForm.checked_delivery(self, today: Date) -> Delivery {
  local_time.check_past_date(@date, today)
  if not delivery.is_valid_period(@fuel, @period_start, @date) {
    fail error.bad_request(
      "Electricity needs a period_start within the year up to its date, and other fuels have none.",
      code: "bad_period",
    )
  }

  if @level_before is not none { level.check_fuel(@fuel) }
  Delivery { fuel: @fuel, quantity: @quantity, date: @date, period_start: @period_start }
}

// For claims: all that NOTES.md asks even of an emergency.
spec fn DeliveryForm.is_valid(self, state: State, sender: Str, today: Date) -> Bool {
  has_right_period = if @period_start is some(start) {
    @fuel is :electricity and 0 <= time.days_between(start, @date) <= 365
  } else {
    @fuel is :oil | :wood
  }

  state.roles.row(sender) is some(:supplier(_))
    and state.homes.row(@home_id) is not none
    and @date <= today
    and calendar.season_of(@date) is not none
    and has_right_period
    and (@level_before is none or @fuel is :oil | :wood)
}

// For claims: NOTES.md counts this and the report as one delivery.
spec fn DeliveryForm.is_same_delivery(self, business: Text, report: Report) -> Bool {
  is_from(report, business)
    and unicode.name_key(report.number) == unicode.name_key(@invoice_number)
    and report.home_id == @home_id
    and report.delivery.fuel == @fuel
    and report.delivery.date == @date
}

spec fn DeliveryForm.has_details_of(self, report: Report) -> Bool {
  report.amount == @amount
    and report.is_emergency == @is_emergency
    and report.delivery.quantity == @quantity
    and report.delivery.period_start == @period_start
}

spec fn DeliveryForm.is_new(self, state: State, business: Text) -> Bool {
  every id: Text {
    if state.invoices.row(id) is some(bill) and bill.is_payable() {
      not @is_same_delivery(business, bill.report)
    }
  }
}

spec fn DeliveryForm.was_cancelled(self, state: State, business: Text) -> Bool {
  any id: Text {
    state.invoices.row(id) is some(bill)
      and not bill.is_payable()
      and @is_same_delivery(business, bill.report)
      and @has_details_of(bill.report)
  }
}

spec fn DeliveryForm.overlaps_a_bill(self, state: State, business: Text) -> Bool {
  @period_start is some(start) and any id: Text {
    state.invoices.row(id) is some(bill)
      and bill.is_payable()
      and is_from(bill.report, business)
      and bill.report.home_id == @home_id
      and bill.report.delivery.period_start is some(other_start)
      and max(start, other_start) < min(@date, bill.report.delivery.date)
  }
}

spec fn DeliveryForm.may_be_in_danger(self, state: State) -> Bool {
  @is_emergency
    and calendar.season_of(@date) is some(season)
    and not invoice.is_known_safe(state.policies.row(season), state.readings.row(@date))
}

// Its claims leave every refusal to `take_report` and the store.
fn report_delivery(caller: SignedIn<Text>, request: Request, form: DeliveryForm) -> Response {
  claim if fails { saved_state.Database.write failed _ }
  claim if succeeds {
    any saved_state.Database<State>.write(_, _, _, _) returned reply { identical(result, reply) }
  }

  // The store refuses an idempotency key that's been used, or that it has no room to keep. An
  // emergency can do without one, since `take_report` knows a repeat.
  sender = rules.caller(caller)
  author = if form.is_emergency { sender.ignore_idempotency_key() } else { sender }
  database.write(request, author, (state, tx) => {
    claim before take_report(_, _, taken, _) { taken == form }
    claim if fails { take_report failed _ }
    claim if succeeds { last take_report returned reply and identical(result, reply) }

    take_report(edit state, edit tx, form, local_time.date_at(tx.now))
  })
}

pub fn take_report(edit state: State, edit tx: Tx, form: DeliveryForm, today: Date) -> Response {
  spec sender = old tx.user_id
  spec business = (old state).business_of(sender)
  spec is_new = form.is_new(old state, business)
  spec may_be_in_danger = form.may_be_in_danger(old state)

  // An emergency is never refused, and may use the store's reserve.
  claim if form.is_valid(old state, sender, today) and is_new and may_be_in_danger {
    succeeds and result.status == 201 and Tx.allow_when_full called
  }

  // Any other delivery needs a policy, a number and days of its own, and not to have been
  // cancelled or to be over the price.
  claim if form.is_valid(old state, sender, today)
      and calendar.season_of(form.date) is some(season)
      and (old state).policies.row(season) is not none
      and (old state).is_number_free(business, form.invoice_number)
      and not form.was_cancelled(old state, business)
      and not form.overlaps_a_bill(old state, business)
      and not policy.is_over_price(
        (old state).policies.row(season),
        form.fuel,
        form.quantity,
        form.amount,
      ) {
    succeeds and result.status == 201
  }

  // What's accepted is on record as it was sent, though a repeat keeps the first one's level.
  claim if succeeds {
    form.is_valid(old state, sender, today) and any id: Text {
      state.invoices.row(id) is some(bill)
        and bill.is_payable()
        and form.is_same_delivery(business, bill.report)
        and form.has_details_of(bill.report)
        and (not is_new or bill.report.level_before == form.level_before)
    }
  }

  // A repeat or a refusal changes nothing.
  claim if fails or not is_new { identical(state, old state) }
  claim state.repeats_no_delivery(old state)

  report = Report {
    supplier_id: tx.user_id,
    business: access.supplier_business(state, tx),
    number: form.invoice_number,
    home_id: form.home_id,
    delivery: form.checked_delivery(today),
    amount: form.amount,
    is_emergency: form.is_emergency,
    level_before: form.level_before,
  }

  error.check(state.homes.has(report.home_id), "There's no such home.", code: "unknown_home")
  if charging.earlier_invoice(state, report) is some((id, earlier)) {
    return answer_repeat(id, earlier, report)
  }

  id = tx.new_id()
  bill = charging.charge(edit state, id, report) catch refusal {
    fail refused(refusal, report.delivery, state.policies.get(report.delivery.season()))
  }

  if bill.urgency.is_protected { tx.allow_when_full() }
  Created(view(id, bill)).respond()
}

// A supplier who got no reply sends the report again, and is shown the first invoice.
fn answer_repeat(id: Str, earlier: Invoice, report: Report) -> Response {
  if not earlier.report.has_details_of(report) {
    fail error.conflict(
      "That delivery is already recorded with other details.",
      code: "already_recorded",
    )
  }

  http.json_of(200, view(id, earlier))
}

fn refused(refusal: Doubt, delivered: Delivery, terms: Policy?) -> error.Error {
  match refusal {
    :no_policy => no_policy_error()
    :invoice_number_used =>
      error.conflict("Another delivery has that invoice number.", code: "invoice_number_used")
    :was_cancelled => error.conflict("Staff have cancelled that invoice.", code: "was_cancelled")
    :period_overlaps =>
      error.conflict("Another bill covers two or more of those days.", code: "period_overlaps")
    :price_too_high => {
      most = terms?.max_amount(delivered)
        else panic("a report is only over the price if there's a limit")
      error.conflict("The most that this delivery may cost is ${most}.", code: "price_too_high")
    }
    :looks_repeated => panic("that doubt refuses no report")
  }
}

data CancelForm is Json { reason: Reason }

fn cancel(staff: Staff<Text>, request: Request, id: Str, form: CancelForm) -> Response {
  database.write(request, staff, (state, tx) => {
    cancellation = Cancellation { reason: form.reason, staff_id: tx.user_id, at: tx.now }
    http.json_of(200, view(id, cancelling.cancel(edit state, id, cancellation)))
  })
}
