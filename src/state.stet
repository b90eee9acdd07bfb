// The stored data, and the rules that every change to it has to pass.
part audit

import error
import time { Date }
import unicode
import server/saved_state { Tx }
import server/store
import ./calendar { Season }
import ./delivery { Delivery, Fuel }
import ./history { History }
import ./home { Address, Home }
import ./invoice { DeliveryKey, Invoice, InvoiceNumber, LoadKey, Report, Shares }
import ./level { Level, OnHand }
import ./policy { Policies, Policy }
import ./supply { Climate }
import ./units { Dollars }
import ./weather { Reading, Weather }

// Ranks in server/members. An admin is staff who can also manage the other staff's accounts. One
// who was added from the settings ranks higher still.
pub const staff_rank = 1
pub const admin_rank = 2

pub type BusinessName = Text where not it.is_blank() and it.size <= 200

// Who an account belongs to, for anyone who isn't staff.
pub type Role = household(home_id: Text) | supplier(business: BusinessName)

pub data InvoiceIndexes {
  season: store.Index<Int>,
  home: store.Index<(Text, Int)>,      // and season
  supplier: store.Index<(Text, Int)>,  // and season
  emergency: store.Index<Date>,
  emergency_season: store.Index<Int>,
  number: store.Index<(Text, Text)>,
  delivery: store.Index<DeliveryKey>,
  load: store.Index<LoadKey>,
  meter: store.Index<(Text, Text, Int)>,
  cancelled: store.Index<DeliveryKey>,
}

pub InvoiceIndexes is store.Indexes<Text, Invoice> {
  fn add_keys(edit self, _id: Text, bill: Invoice) {
    (report, season) = (bill.report, bill.report.delivery.season())
    @season.add(season)
    @home.add((report.home_id, season))
    @supplier.add((report.supplier_id, season))

    // Once an invoice is cancelled, its supplier can report the delivery again, corrected.
    if not bill.is_payable() {
      @cancelled.add(report.delivery_key())
      return
    }

    if report.is_emergency {
      @emergency.add(report.delivery.date)
      @emergency_season.add(season)
    }

    @number.add(report.number_key())
    @load.add(report.load_key())
    if report.delivery.period_start is some(start) {
      @meter.add(report.meter_key(start))
      @meter.add(report.meter_key(report.delivery.date))
    }

    // The rules refuse a second invoice. A unique key would stop older data from opening.
    @delivery.add(report.delivery_key())
  }
}

pub data HomeIndexes { address: store.Index<Text> }

pub HomeIndexes is store.Indexes<Text, Home> {
  // A unique key would stop older data from opening, since homes there may share an address.
  fn add_keys(edit self, _id: Text, home: Home) { @address.add(home.address_key()) }
}

pub type State {
  pub roles: store.Table<Text, Role> = store.Table(),  // by account
  pub homes: store.Table<Text, Home, store.InMemory, HomeIndexes> = store.Table(),
  pub policies: store.Table<Int, Policy> = store.Table(),  // by season
  pub readings: store.Table<Date, Reading> = store.Table(),
  pub invoices: store.Table<Text, Invoice, store.InMemory, InvoiceIndexes> = store.Table(),
  // Just those that were entered. A supplier's is in its report.
  pub levels: store.Table<(Text, Date, Text), OnHand> = store.Table(),  // by home, date and fuel
}

pub State is store.Tables

pub const database = saved_state.Database<State>.new()

pub fn no_policy_error() -> error.Error {
  error.conflict("That season has no policy yet.", code: "no_policy")
}

pub fn State.check_has_policy(self, season: Season) {
  if not @policies.has(season) { fail no_policy_error() }
}

pub fn State.policy_for(self, season: Season) -> Policy {
  @policies.get(season) else fail no_policy_error()
}

pub fn State.weather_in(self, season: Season) -> Weather {
  claim @has_weather(season, result)

  // This looks up each day, since a proof can't tell which rows are in a range of dates.
  var winter = Weather {}
  days = calendar.days(season)
  for done, day in days {
    invariant every key: Date {
      winter.means_c.get(key) is none or winter.means_c.get(key) == @readings.row(key)?.mean_c
    }

    // No reading has been missed so far.
    invariant every i in 0..done {
      winter.means_c.get(days[i]) == @readings.row(days[i])?.mean_c
    }

    if @readings.get(day) is some(reading) { winter.means_c[day] = reading.mean_c }
  }

  winter
}

fn State.all_weather(self) -> Weather {
  claim every day: Date { result.means_c.get(day) == @readings.row(day)?.mean_c }

  Weather { means_c: Map.of(@readings.all().to_list(), ((day, reading)) => (day, reading.mean_c)) }
}

// Some season has to have a policy, so check for one first.
pub fn State.climate(self) -> Climate {
  policies = Policies { by_season: @policies.all().to_list() }
  Climate { policies: Frozen.of(policies), winter: Frozen.of(@all_weather()) }
}

// From every season, in the order that they were reported.
pub fn State.invoice_ids_of(self, home_id: Str) -> List<Text> {
  claim result.strictly_sorted((a, b) => a < b)
  claim every id: Text {
    result.has(id) == (@invoices.row(id) is some(bill) and bill.report.home_id == home_id)
  }

  ids = @invoices.all_by(it => it.home).under(home_id).keys()
  prove every id: Text {
    ids.has(id) == (@invoices.row(id) is some(bill) and bill.report.home_id == home_id)
  }

  // No id comes twice, but a proof can't tell that from the index.
  var in_order = ids.sorted()
  in_order.dedup()
  in_order
}

pub fn State.invoices_of(self, home_id: Str) -> List<Invoice> {
  spec ids = @invoice_ids_of(home_id)
  claim result.size == ids.size and every i, id in ids { @invoices.row(id) == result[i] }

  @invoice_ids_of(home_id).map(id => @invoices.get(id) else panic("the index has just found it"))
}

pub fn State.level_rows(self, home_id: Str) -> List<((Text, Date, Text), OnHand)> {
  claim result.strictly_sorted((a, b) => a.0 < b.0)
  claim every (key, quantity) in result { key.0 == home_id and @levels.row(key) == quantity }
  claim every key: (Text, Date, Text) {
    if key.0 == home_id and @levels.row(key) is some(quantity) { result.has((key, quantity)) }
  }

  @levels.all().under(home_id).to_list()
}

fn State.entered_levels(self, home_id: Str) -> List<Level> {
  @level_rows(home_id).map((((_, date, name), quantity)) => {
    fuel = Fuel.from_name(name) else panic("a level is saved under its fuel's name")
    Level { fuel, date, quantity, source: :entered }
  })
}

// From every season, leaving out the invoices that were cancelled.
pub fn State.history_of(self, home_id: Str) -> History {
  bills = @invoices_of(home_id).filter(bill => bill.is_payable())
  levels = @entered_levels(home_id) + bills.filter_map(bill => bill.report.level())
  History(bills.map(bill => bill.report.delivery), levels)
}

fn State.is_only_invoice(self, report: Report, id: Str) -> Bool {
  claim if @has_no_other_invoice(report, id) { result }

  @invoices.all_with_key(it => it.delivery, report.delivery_key()).keys().all(key => key == id)
}

fn State.protects(self, bill: Invoice) -> Bool {
  if not bill.report.is_emergency or bill.shares.household == 0 { return true }
  delivered = bill.report.delivery
  invoice.emergency_urgency(@policies.get(delivered.season()), @readings.get(delivered.date))
    is :safe_weather
}

fn State.protects_emergencies_on(self, day: Date) -> Bool {
  claim if @protects_every_emergency() { result }

  @invoices.all_with_key(it => it.emergency, day).values().all(bill => @protects(bill))
}

pub State is saved_state.Stored {
  keeps_members = true

  fn rules(before: State, after: State, edit tx: Tx) {
    // A new table won't compile until it's listed here.
    State { roles, homes, policies, readings, invoices, levels } = after
    is_staff = tx.role >= staff_rank

    by_staff = roles.all_changes(before.roles, (_, _, _) => is_staff)
      and homes.all_changes(before.homes, (_, _, _) => is_staff)
      and policies.all_changes(before.policies, (_, _, _) => is_staff)
      and readings.all_changes(before.readings, (_, _, _) => is_staff)
    kept_by_staff = tx.keeps_rule("only staff change the office's records", by_staff)
    proved require kept_by_staff

    by_its_household = levels.all_changes(before.levels, (key, _, _) => {
      is_staff or (roles.get(tx.user_id) is some(:household(own)) and own == key.0)
    })

    kept_by_its_household =
      tx.keeps_rule("only staff and its household change a home's entered levels", by_its_household)
    proved require kept_by_its_household

    reports_are_kept = invoices.all_changes(before.invoices, (_, was, now) => {
      was is none or was?.report == now?.report
    })

    kept_reports = tx.keeps_rule("a report is never altered or removed", reports_are_kept)
    proved require kept_reports

    cancelled_by_staff = invoices.all_changes(before.invoices, (_, was, now) => {
      was?.cancellation is none and (now?.cancellation is none or is_staff)
    })

    kept_cancelled_by_staff =
      tx.keeps_rule("only staff cancel an invoice, and that's final", cancelled_by_staff)
    proved require kept_cancelled_by_staff

    by_its_supplier = invoices.all_new_values(
      before.invoices,
      bill => bill.report.supplier_id,
      id => { id == tx.user_id and roles.get(id) is some(:supplier(_)) },
    )
    kept_by_its_supplier = tx.keeps_rule("only its supplier reports a delivery", by_its_supplier)
    proved require kept_by_its_supplier

    is_paid_once = invoices.all_changes(before.invoices, (id, was, now) => {
      was is not none or (now is some(bill) and after.is_only_invoice(bill.report, id))
    })

    tx.guard_rule("no delivery is paid for twice", is_paid_once)

    // A new reading or policy can break this, as well as a change to an invoice.
    are_protected = readings.all_changes(
      before.readings,
      (day, _, _) => after.protects_emergencies_on(day),
    )
      and policies.all_changes(before.policies, (season, _, _) => {
        calendar.days(season).all(day => after.protects_emergencies_on(day))
      })
      and invoices.all_changes(before.invoices, (_, _, now) => {
        now is some(bill) and after.protects(bill)
      })

    tx.guard_rule("no household pays for an emergency in dangerous cold", are_protected)

    // Only tests skip proofs.
    if not tx.skips_proof {
      // The last rule's proof relies on the earlier changes having kept it.
      proved require if before.protects_every_emergency() { after.protects_every_emergency() }
      proved require if before.protects_every_emergency() { are_protected }

      // So the rule against paying twice never has to refuse a change.
      proved require after.repeats_no_delivery(before)
      proved require is_paid_once

      // Nothing tests these as the service runs.
      proved require after.bills_no_days_twice(before)
      proved require after.undoes_no_cancellation(before)
      proved require after.adds_nothing_over_price(before)
      proved require after.repeats_no_address(before)
      proved require every id: Text { after.is_fairly_drawn(before, id) }
      proved require every id: Text { before.homes.row(id) is none or homes.row(id) is not none }

      // Entering or removing a level changes nothing else, and so nobody's money.
      proved require identical(levels, before.levels)
        or identical(after, State { ..before, levels })
    }
  }
}
