// Suppliers report deliveries, and each becomes an invoice.
part delivery_terms

import error
import json { Json }
import time { Date }
import unicode
import server/http { Created, Reply, Request, Response, SignedIn }
import server/rules
import server/saved_state { Tx }
import server/verbs { Verbs }
import /src/access
import /src/calendar
import /src/delivery { Delivery, Fuel, Quantity }
import /src/doubts { Doubt }
import /src/invoice { Invoice, InvoiceNumber, Report }
import /src/ledger/charging
import /src/level { OnHand }
import /src/local_time
import /src/policy { Policy }
import /src/state { State, database, is_from, no_policy_error }
import /src/units { Amount }
import ./invoices { view }

pub fn add_routes(edit router: http.Router<Text>) {
  router.write("POST /deliveries", report_delivery)
}

pub data DeliveryForm is Json {
  invoice_number: InvoiceNumber,
  home_id: Text,
  fuel: Fuel,
  quantity: Quantity,
  date: Date,
  period_start: Date?,
  amount: Amount,
  is_emergency: Bool = false,
  level_before: OnHand? = none,
}

fn DeliveryForm.checked_delivery(self, today: Date) -> Delivery {
  local_time.check_past_date(@date, today)
  if not delivery.is_valid_period(@fuel, @period_start, @date) {
    fail error.bad_request(
      "Electricity needs a period_start within the year up to its date, and other fuels have none.",
      code: "bad_period",
    )
  }

  if @level_before is not none { level.check_fuel(@fuel) }
  Delivery { fuel: @fuel, quantity: @quantity, date: @date, period_start: @period_start }
}

// Its claims leave every refusal to `take_report` and the store.
fn report_delivery(caller: SignedIn<Text>, request: Request, form: DeliveryForm) -> Response {
  claim if fails { saved_state.Database.write failed _ }
  claim if succeeds {
    any saved_state.Database<State>.write(_, _, _, _) returned reply { identical(result, reply) }
  }

  // The store refuses an idempotency key that's been used, or that it has no room to keep. An
  // emergency can do without one, since `take_report` knows a repeat.
  sender = rules.caller(caller)
  author = if form.is_emergency { sender.ignore_idempotency_key() } else { sender }
  database.write(request, author, (state, tx) => {
    claim before take_report(_, _, taken, _) { taken == form }
    claim if fails { take_report failed _ }
    claim if succeeds { last take_report returned reply and identical(result, reply) }

    take_report(edit state, edit tx, form, local_time.date_at(tx.now))
  })
}

pub fn take_report(edit state: State, edit tx: Tx, form: DeliveryForm, today: Date) -> Response {
  spec sender = old tx.user_id
  spec business = (old state).business_of(sender)
  spec is_new = form.is_new(old state, business)
  spec may_be_in_danger = form.may_be_in_danger(old state)

  // An emergency is never refused, and may use the store's reserve.
  claim if form.is_valid(old state, sender, today) and is_new and may_be_in_danger {
    succeeds and result.status == 201 and Tx.allow_when_full called
  }

  // Any other delivery needs a policy, a number and days of its own, and not to have been
  // cancelled or to be over the price.
  claim if form.is_valid(old state, sender, today)
      and calendar.season_of(form.date) is some(season)
      and (old state).policies.row(season) is not none
      and (old state).is_number_free(business, form.invoice_number)
      and not form.was_cancelled(old state, business)
      and not form.overlaps_a_bill(old state, business)
      and not policy.is_over_price(
        (old state).policies.row(season),
        form.fuel,
        form.quantity,
        form.amount,
      ) {
    succeeds and result.status == 201
  }

  // What's accepted is on record as it was sent, though a repeat keeps the first one's level.
  claim if succeeds {
    form.is_valid(old state, sender, today) and any id: Text {
      state.invoices.row(id) is some(bill)
        and bill.is_payable()
        and form.is_same_delivery(business, bill.report)
        and form.has_details_of(bill.report)
        and (not is_new or bill.report.level_before == form.level_before)
    }
  }

  // A repeat or a refusal changes nothing.
  claim if fails or not is_new { identical(state, old state) }
  claim state.repeats_no_delivery(old state)

  report = Report {
    supplier_id: tx.user_id,
    business: access.supplier_business(state, tx),
    number: form.invoice_number,
    home_id: form.home_id,
    delivery: form.checked_delivery(today),
    amount: form.amount,
    is_emergency: form.is_emergency,
    level_before: form.level_before,
  }

  error.check(state.homes.has(report.home_id), "There's no such home.", code: "unknown_home")
  if charging.earlier_invoice(state, report) is some((id, earlier)) {
    return answer_repeat(id, earlier, report)
  }

  id = tx.new_id()
  bill = charging.charge(edit state, id, report) catch refusal {
    fail refused(refusal, report.delivery, state.policies.get(report.delivery.season()))
  }

  if bill.urgency.is_protected { tx.allow_when_full() }
  Created(view(id, bill)).respond()
}

// A supplier who got no reply sends the report again, and is shown the first invoice.
fn answer_repeat(id: Str, earlier: Invoice, report: Report) -> Response {
  if not earlier.report.has_details_of(report) {
    fail error.conflict(
      "That delivery is already recorded with other details.",
      code: "already_recorded",
    )
  }

  http.json_of(200, view(id, earlier))
}

fn refused(refusal: Doubt, delivered: Delivery, terms: Policy?) -> error.Error {
  match refusal {
    :no_policy => no_policy_error()
    :invoice_number_used =>
      error.conflict("Another delivery has that invoice number.", code: "invoice_number_used")
    :was_cancelled => error.conflict("Staff have cancelled that invoice.", code: "was_cancelled")
    :period_overlaps =>
      error.conflict("Another bill covers two or more of those days.", code: "period_overlaps")
    :price_too_high => {
      most = terms?.max_amount(delivered)
        else panic("a report is only over the price if there's a limit")
      error.conflict("The most that this delivery may cost is ${most}.", code: "price_too_high")
    }
    :looks_repeated => panic("that doubt refuses no report")
  }
}
