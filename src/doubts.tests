// Draws reports that clash, and compares the server's refusals and doubts with a plain version
// that's written from README.md. It shares no calculation with the service, and counts a bill's
// days.
import json { Json }
import time
import server/scenarios { TestClient }
import ./delivery { Fuel, Quantity }
import ./policy { Policy, PriceLimit }
import ./samples { date, plain_policy }
import ./scenes { Slip, Town, add_driver, add_home, record_day, set_up, with_server }
import ./units { Amount }

with scenarios

// The first two are accounts of one business.
table Account | typed: Str     | business: Int {
  clerk       | "North Fuels"  | 1
  driver      | " NORTH fuels" | 1
  rival       | "South Fuels"  | 2
}

table Number | typed: Str | meant: Int {
  a          | "A"        | 1
  lower_a    | "a "       | 1
  b          | "B"        | 2
  c          | "C"        | 3
}

// Only 2026 has a policy at first. July 1 was safe, July 2 dangerous, and the rest have no reading.
table Load   | fuel: Fuel   | first: Str   | last: Str    | season: Int {
  two_days   | :electricity | "2026-06-30" | "2026-07-01" | 2026
  three_days | :electricity | "2026-06-29" | "2026-07-01" | 2026
  june       | :electricity | "2026-06-01" | "2026-06-30" | 2025
  next_two   | :electricity | "2026-07-01" | "2026-07-02" | 2026
  four_days  | :electricity | "2026-06-30" | "2026-07-03" | 2026
  one_day    | :electricity | "2026-07-01" | "2026-07-01" | 2026
  longest    | :electricity | "2025-06-30" | "2026-06-30" | 2025
  old_season | :electricity | "2025-06-01" | "2025-07-01" | 2025
  oil        | :oil         | "2026-07-01" | "2026-07-01" | 2026
  wood       | :wood        | "2026-07-01" | "2026-07-01" | 2026
  june_oil   | :oil         | "2026-06-30" | "2026-06-30" | 2025
  cold_wood  | :wood        | "2026-07-02" | "2026-07-02" | 2026
}

table Details | dollars: Amount | quantity: Quantity {
  usual       | 100             | 500
  dearer      | 101             | 500
  larger      | 100             | 501
}

// Which reports each limit lets through was worked out by hand.
table Limit | per_unit: PriceLimit? | allows: List<Details> {
  unset     | none                  | [:usual, :dearer, :larger]
  low       | 0.199                 | []
  exact     | 0.2                   | [:usual, :larger]
  high      | 0.202                 | [:usual, :dearer, :larger]
}

data Limits { oil: Limit = :unset, wood: Limit = :unset }

data Sent {
  account: Account = :clerk,
  number: Number = :a,
  is_next_door: Bool = false,
  load: Load,
  details: Details = :usual,
  is_emergency: Bool = false,
}

fn Sent.has_number_of(self, other: Sent) -> Bool {
  @account.business == other.account.business and @number.meant == other.number.meant
}

fn Sent.is_delivery_of(self, other: Sent) -> Bool {
  @has_number_of(other)
    and (@is_next_door, @load.fuel, @load.last)
      == (other.is_next_door, other.load.fuel, other.load.last)
}

fn Sent.repeats(self, other: Sent) -> Bool {
  @is_delivery_of(other)
    and (@load, @details, @is_emergency) == (other.load, other.details, other.is_emergency)
}

fn Sent.looks_like(self, other: Sent) -> Bool {
  (@is_next_door, @load.fuel, @load.last, @details)
    == (other.is_next_door, other.load.fuel, other.load.last, other.details)
}

fn Sent.overlaps(self, other: Sent) -> Bool {
  (days, others) = (@load.days(), other.load.days())
  (@account.business, @is_next_door) == (other.account.business, other.is_next_door)
    and days.count(day => others.has(day)) >= 2
}

fn Load.days(self) -> List<time.Date> { date(@first).through(date(@last)) }

data Entry { id: Text, sent: Sent, is_cancelled: Bool = false }

data Books {
  entries: List<Entry> = [],
  policies: Map<Int, Limits> = Map.of_pairs([(2026, Limits {})]),
}

fn Books.refusals(self, sent: Sent, earlier: [Entry]) -> List<Text> {
  var found = List<Text>()
  (cancelled, open) =
    (earlier.filter(it => it.is_cancelled), earlier.filter(it => not it.is_cancelled))
  if not @policies.has(sent.load.season) { found.push("no_policy") }
  if open.any(it => sent.has_number_of(it.sent)) { found.push("invoice_number_used") }
  if cancelled.any(it => sent.repeats(it.sent)) { found.push("was_cancelled") }
  if open.any(it => sent.overlaps(it.sent)) { found.push("period_overlaps") }
  if not @limit_on(sent.load).allows.has(sent.details) { found.push("price_too_high") }
  found
}

fn Books.limit_on(self, load: Load) -> Limit {
  limits = @policies.get(load.season) else return :unset
  match load.fuel {
    :oil => limits.oil
    :wood => limits.wood
    :electricity => :unset
  }
}

fn Books.outcome(self, sent: Sent) -> Text {
  if @entries.first_where(it => not it.is_cancelled and sent.is_delivery_of(it.sent))
      is some(same) {
    return if sent.repeats(same.sent) { "200" } else { "409 already_recorded" }
  }

  if sent.is_emergency and sent.load.last != "2026-07-01" { return "201" }
  "409 {@refusals(sent, @entries).first() else return "201"}"
}

data Listed { id: Text, doubts: List<Text> }
data Page is Json { invoices: List<Listed>, next: Text? }

fn Books.doubtful(self) -> List<Listed> {
  var listed = List<Listed>()
  for at, entry in @entries {
    var doubts = @refusals(entry.sent, @entries[..at])
    if @entries[..at].any(it => not it.is_cancelled and entry.sent.looks_like(it.sent)) {
      doubts.push("looks_repeated")
    }

    if not entry.is_cancelled and not doubts.is_empty() {
      listed.push(Listed { id: entry.id, doubts })
    }
  }

  listed
}

data Server { town: Town, suppliers: List<TestClient>, next_door: Text }

fn Server.doubtful(self) -> List<Listed> {
  var listed = List<Listed>(), from = ""
  loop {
    page = json.decode<Page>(@town.office.get("/doubtful-invoices?limit=3&from={from}").body)
    listed.extend(page.invoices)
    from = page.next else return listed
    expect page.invoices.size == 3
  }
}

fn Server.report(self, edit books: Books, sent: Sent) {
  reply = @suppliers[Int(sent.account)].post("/deliveries", json.encode(Slip {
    invoice_number: sent.number.typed,
    home_id: if sent.is_next_door { @next_door } else { @town.home_id },
    amount: sent.details.dollars,
    fuel: sent.load.fuel,
    quantity: sent.details.quantity,
    date: date(sent.load.last),
    period_start: if sent.load.fuel is :electricity { date(sent.load.first) } else { none },
    is_emergency: sent.is_emergency,
  }))

  expect scenes.outcome_of(reply) == books.outcome(sent)
  if reply.status() == 201 { books.entries.push(Entry { id: reply.text_at("id"), sent }) }
}

// `retry` cancels an invoice and sends its report again, from any account.
type Step =
  | report(Sent)
  | cancel(choice: u8)
  | retry(choice: u8, from: Account)
  | set_old_policy(Limits)
  | set_limits(Limits)

fn Server.apply(self, edit books: Books, step: Step) {
  match step {
    :report(sent) => @report(edit books, sent)
    :cancel(choice) => _ = @cancel(edit books, choice)
    :retry(choice, account) => {
      cancelled = @cancel(edit books, choice) else return
      @report(edit books, Sent { ..cancelled, account })
    }
    :set_old_policy(limits) => @set_policy(edit books, 2025, limits)
    :set_limits(limits) => @set_policy(edit books, 2026, limits)
  }
}

fn Server.set_policy(self, edit books: Books, season: Int, limits: Limits) {
  terms = Policy {
    ..plain_policy,
    max_dollars_per_litre: limits.oil.per_unit,
    max_dollars_per_cord: limits.wood.per_unit,
  }

  scenes.set_policy(@town.office, terms, season)
  books.policies[season] = limits
}

fn Server.cancel(self, edit books: Books, choice: u8) -> Sent? {
  if books.entries.is_empty() { return none }
  edit entry = books.entries[Int(choice) % books.entries.size]
  reply = @town.office.post("/invoices/{entry.id}/cancel", `{"reason":"a mistake"}`)
  expect reply.status() == if entry.is_cancelled { 409 } else { 200 }
  entry.is_cancelled = true
  entry.sent
}

fn expect_agreement(steps: [Step]) {
  with_server(() => {
    town = set_up()
    record_day(town.office, "2026-07-01", 10)
    record_day(town.office, "2026-07-02", -40)
    suppliers = Account.all.map(account => add_driver(town.office, account.name, account.typed))
    server = Server { town, suppliers, next_door: add_home(town.office, "2 River Road") }
    var books = Books {}
    for step in steps {
      server.apply(edit books, step)
      expect server.doubtful() == books.doubtful()
    }
  })
}

test "each load is checked against every other, before and after it's cancelled" {
  set_time_limit(120s)
  first = Sent { load: each(Load.all), is_emergency: true }
  var steps: List<Step> = [:report(first)]
  for load in Load.all {
    steps.push(:report(Sent { load, number: :b }))
    steps.push(:report(Sent { load, account: :rival, is_emergency: true }))
    steps.push(:report(Sent { load, number: :c, is_next_door: true, is_emergency: true }))
  }

  steps.extend([:retry(0, :driver), :set_old_policy(Limits {})])
  for load in Load.all {
    steps.push(:report(Sent { load, number: :lower_a, is_emergency: true }))
  }

  expect_agreement(steps)
}

test "each load is checked against its own season's limit, before and after that changes" {
  set_time_limit(120s)
  (load, is_emergency) = (each(Load.all), each(false, true))
  var steps: List<Step> = [
    :report(Sent { load, is_emergency }),
    :set_limits(Limits { oil: :low, wood: :exact }),
    :retry(0, :driver),
    :set_old_policy(Limits { oil: :exact }),
  ]

  for number in [Number.b, Number.c] {
    for details in Details.all.reversed() {
      steps.push(:report(Sent { load, number, details, is_emergency }))
      steps.push(:report(Sent { load, number, details: :dearer, account: :rival, is_emergency }))
    }

    steps.push(:set_limits(Limits { oil: :high, wood: :low }))
  }

  expect_agreement(steps)
}

type Copies = List<Sent> where it.size <= 6

test "a load that's sent again, in any way, is doubted as each earlier copy is cancelled" (
  first: Sent,
  copies: Copies,
) {
  set_time_limit(120s)
  var steps: List<Step> = [:report(first)]
  for again in copies {
    steps.push(:report(Sent { ..again, load: first.load, is_next_door: first.is_next_door }))
  }

  for at in 0..copies.size { steps.push(:cancel(u8(at))) }
  expect_agreement(steps)
}

type Steps = List<Step> where it.size <= 30

test "the server refuses and doubts what a plain version does" (steps: Steps) {
  set_time_limit(120s)
  expect_agreement(steps)
}
