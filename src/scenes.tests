// Steps that the scenes share. A scene runs the real server on a simulated network, disk and
// clock, starting on 2027-03-01.
import json { Json }
import time { Date }
import server/scenarios { Reply, TestClient, anonymous, as_user, move_clock }
import ./calendar { Season }
import ./delivery { Fuel, Quantity }
import ./level { OnHand }
import ./main
import ./policy { Policy }
import ./routes/invoices { Invoices }
import ./routes/support { DailyHeat }
import ./samples { date, flat_policy, plain_policy, prairie_policy }
import ./units { Amount, Celsius, Degrees }
import ./usage { DayOfHeat }

pub fn with_server(scene: fn()) {
  scenarios.run(
    main.main,
    settings: ["ADMIN_NAME=admin", "ADMIN_PASSWORD=admin passphrase", "TIME_ZONE=America/Regina"],
    scene,
  )
}

pub fn log_in(name: Str) -> TestClient {
  login = json.object().put("name", name).put("password", "{name} passphrase").finish()
  as_user(name).with_login(anonymous().post("/login", login))
}

// Adds a home of 100 square metres, and returns its id.
pub fn add_home(office: TestClient, address: Str) -> Text {
  home = json.object().put("address", address).put("floor_area_m2", 100).finish()
  office.post("/homes", home).text_at("id")
}

pub fn set_policy(office: TestClient, terms: Policy, season: Season = 2026) {
  expect office.put("/seasons/{season}/policy", json.encode(terms)).status() == 200
}

data Day is Json { date: Date, mean_c: Celsius, low_c: Celsius }

fn record_batch(office: TestClient, days: List<Day>) {
  expect office.post("/temperatures", json.object().put("days", days).finish()).status() == 204
}

// Records one batch of days, whose means and lows are all `celsius`.
pub fn record_days(office: TestClient, dates: [Str], celsius: Int) {
  degrees = Degrees(celsius)
  record_batch(office, dates.map(day => Day { date: date(day), mean_c: degrees, low_c: degrees }))
}

pub fn record_day(office: TestClient, date: Str, celsius: Int) {
  record_days(office, [date], celsius)
}

pub fn open_account(office: TestClient, name: Str, access: Str) -> Reply {
  form = `{"name":"NAME","password":"NAME passphrase","access":ACCESS}`
  office.post("/accounts", form.replace("NAME", name).replace("ACCESS", access))
}

pub fn add_household(office: TestClient, name: Str, home_id: Str) -> TestClient {
  access = json.object().put("role", "household").put("home_id", home_id).finish()
  expect open_account(office, name, access).status() == 201
  log_in(name)
}

pub fn add_supplier(office: TestClient, name: Str) -> TestClient {
  add_driver(office, name, business: "{name} fuels")
}

// Opens one more account for a business.
pub fn add_driver(office: TestClient, name: Str, business: Str) -> TestClient {
  access = json.object().put("role", "supplier").put("business", business).finish()
  expect open_account(office, name, access).status() == 201
  log_in(name)
}

pub data Town { office: TestClient, supplier: TestClient, household: TestClient, home_id: Text }

// One home and one supplier, under a policy that gives the home $4,000 for season 2026.
pub fn set_up() -> Town {
  office = log_in("admin")
  set_policy(office, plain_policy)
  home_id = add_home(office, "1 River Road")
  (supplier, household) = (add_supplier(office, "north"), add_household(office, "ann", home_id))
  Town { office, supplier, household, home_id }
}

// The home has $1,000 and the fund $5,000. January 4 and 5 were dangerously cold, and the 6th
// wasn't.
pub fn set_up_cold_snap() -> Town {
  town = set_up()
  set_policy(town.office, flat_policy)
  record_batch(town.office, [
    Day { date: date("2027-01-04"), mean_c: -38, low_c: -42 },
    Day { date: date("2027-01-05"), mean_c: -35, low_c: -40 },
    Day { date: date("2027-01-06"), mean_c: -10, low_c: -15 },
  ])
  town
}

// It's 2027-01-08, and every day since 2025-07-01 has had its month's normal mean.
pub fn set_up_prairie() -> Town {
  move_clock(24h * -52)
  town = set_up()
  for season in [2020, 2025, 2026] { set_policy(town.office, prairie_policy, season) }

  days = date("2025-07-01").through(date("2027-01-07")).map(day => {
    mean = prairie_policy.normal_means_c[day.month - 1]
    Day { date: day, mean_c: mean, low_c: mean }
  })

  record_batch(town.office, days)
  town
}

// One field of what the household sees, as JSON.
pub fn Town.support(self, field: Str) -> Text {
  @household.get("/seasons/2026/homes/{@home_id}/support").json_at(field)
}

pub fn Town.heat(self, season: Season = 2026) -> List<DayOfHeat> {
  json.decode<DailyHeat>(@household.get("/seasons/{season}/homes/{@home_id}/heat").body).days
}

// The household's first `likely_date`.
pub fn Town.refill(self) -> Text { @support("refills.0.likely_date").trim_chars("\"") }

// What the repair list says of a town's only home.
pub fn Town.finding(self) -> Text {
  reply = @office.get("/seasons/2026/repairs")
  if reply.int_at("to_check.size") == 0 {
    return if reply.int_at("not_assessed.size") == 0 { "sound" } else { "not assessed" }
  }

  expect reply.int_at("to_check.size") == 1 and reply.int_at("not_assessed.size") == 0
  percent = reply.int_at("to_check.0.percent_of_expected")
  "{percent}% on {reply.int_at("to_check.0.evidence.days")} days"
}

// What a supplier sends.
pub data Slip is Json {
  invoice_number: Text,
  home_id: Text,
  amount: Amount,
  fuel: Fuel = :oil,
  quantity: Quantity = 500,
  date: Date = Date { year: 2027, month: 1, day: 5 },
  period_start: Date? = none,
  is_emergency: Bool = false,
  level_before: OnHand? = none,
}

pub fn Town.slip(self, invoice_number: Str, amount: Amount) -> Slip {
  Slip { invoice_number, home_id: @home_id, amount }
}

pub fn Town.emergency(self, invoice_number: Str, amount: Amount) -> Slip {
  Slip { ..@slip(invoice_number, amount), is_emergency: true }
}

pub fn Town.oil(
  self,
  invoice_number: Str,
  day: Str,
  litres: Quantity,
  amount: Amount = 600,
  level_before: OnHand? = none,
) -> Slip {
  Slip { ..@slip(invoice_number, amount), date: date(day), quantity: litres, level_before }
}

pub fn Town.wood(
  self,
  invoice_number: Str,
  day: Str,
  cords: Quantity,
  amount: Amount = 600,
  level_before: OnHand? = none,
) -> Slip {
  Slip { ..@oil(invoice_number, day, cords, amount, level_before), fuel: :wood }
}

// An electricity bill of $100.
pub fn Town.bill(self, invoice_number: Str, first_day: Str, last_day: Str) -> Slip {
  (period_start, fuel) = (date(first_day), Fuel.electricity)
  Slip { ..@slip(invoice_number, 100), fuel, period_start, date: date(last_day) }
}

// The status of the reply to a report, and its error if it has one.
pub fn Town.outcome(self, slip: Slip) -> Text { outcome_of(@report(slip)) }

pub fn outcome_of(reply: Reply) -> Text {
  if reply.status() < 400 {
    "{reply.status()}"
  } else {
    "{reply.status()} {reply.text_at("error")}"
  }
}

pub fn Town.report(self, slip: Slip) -> Reply { @supplier.post("/deliveries", json.encode(slip)) }

// Each of these is new, and is accepted.
pub fn Town.deliver(self, slips: [Slip]) {
  for slip in slips { expect @outcome(slip) == "201" }
}

// The household enters a level.
pub fn Town.enter(self, fuel: Fuel, day: Str, quantity: OnHand) {
  form = json.object().put("quantity", quantity).finish()
  expect @household.put(@level_path(fuel, day), form).status() == 204
}

pub fn Town.level_path(self, fuel: Fuel, day: Str) -> Text {
  "/homes/{@home_id}/levels/{fuel.name}/{day}"
}

// What the allowance, the hardship fund and the household pay, in that order.
pub fn shares(reply: Reply, at: Str = "shares") -> Text {
  ["allowance", "hardship_fund", "household"].map(payer => reply.json_at("{at}.{payer}")).join(" ")
}

// How each of the season's invoices is divided now, in the order that they were reported.
pub fn Town.all_shares(self) -> List<Text> {
  page = @office.get("/seasons/2026/invoices")
  List.filled_by(page.int_at("invoices.size"), at => shares(page, "invoices.{at}.shares"))
}

pub fn numbers_listed(client: TestClient, query: Str = "") -> Text {
  page = json.decode<Invoices>(client.get("/seasons/2026/invoices{query}").body)
  page.invoices.map(bill => bill.invoice_number).join(" ")
}

// Each doubtful invoice's number and doubts.
pub fn Town.doubts_listed(self) -> List<Text> {
  page = @office.get("/doubtful-invoices")
  expect page.status() == 200
  List.filled_by(page.int_at("invoices.size"), at => {
    "{page.text_at("invoices.{at}.invoice_number")} {page.json_at("invoices.{at}.doubts")}"
  })
}

pub fn Town.cancel(self, reported: Reply) -> Reply {
  @office.post("/invoices/{reported.text_at("id")}/cancel", `{"reason":"a mistake"}`)
}
