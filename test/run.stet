// Runs the built server for a large community, on real sockets and files.
import exec
import json
import settings
import time { Date }
import web
import ./steps { add_home, log_in, post, set_policy, set_up_season, start, stop }

const home_count = 1_000

// About as many readings as fit in one request.
const day_count = 1_400

fn report_emergency(supplier: web.Client, home_id: Str, date: Str) {
  report = json.object()
    .put("invoice_number", "{home_id} {date}")
    .put("home_id", home_id)
    .put("fuel", "oil")
    .put("quantity", 900)
    .put("date", date)
    .put("amount", 2_100)
    .put("is_emergency", true)
  _ = post(supplier, "/deliveries", report.finish())
}

data Day is json.Json { date: Date, mean_c: Int, low_c: Int }

fn record_bitter_nights(office: web.Client) {
  last = Date { year: 2026, month: 6, day: 30 }
  first = last.plus_days(1 - day_count) else panic("that's a recent date")
  days = first.through(last).map(date => Day { date, mean_c: -2, low_c: -35 })
  _ = office.post("/temperatures", :json(json.object().put("days", days).finish()))
}

// Enters a level of wood for every day of the season. A fiftieth of a cord goes each day.
fn measure_daily(office: web.Client, home_id: Str) {
  days = Date { year: 2025, month: 7, day: 1 }.through(Date { year: 2026, month: 6, day: 30 })
  for number, day in days {
    form = json.object().put("quantity", Cords.units(10_000 - 20 * number)).finish()
    call = web.Request { method: "PUT", body: :json(form) }
    _ = office.request("/homes/{home_id}/levels/wood/{day}", call)
  }
}

type Cords = Decimal(3)
data Level { burned: Cords? }
data Levels is json.Json { levels: List<Level> }

type Dollars = Decimal(2)
data Fund is json.Json { paid: Dollars, awaiting_weather: Dollars }
data Repairs is json.Json { to_check: List<json.RawJson> }
data Invoices is json.Json { invoices: List<json.RawJson> }
data Settlement is json.Json { moved: List<json.RawJson> }

fn main() {
  url = settings.url("URL") else panic("URL isn't set")
  var server = start()
  office = log_in(url, "admin")
  set_up_season(office)
  supplier = log_in(url, "north")
  var home_id = ""
  for number in 0..home_count {
    home_id = add_home(office, number)
    for date in ["2025-12-01", "2026-01-20"] { report_emergency(supplier, home_id, date) }
  }

  measure_daily(office, home_id)
  record_bitter_nights(office)
  _ = exec.stop(server, :kill, 0s)
  server = start()

  // Each home went $200 over its allowance, and burned twice the heat that's expected of it.
  fund = office.get_json<Fund>("/seasons/2025/hardship-fund")
  if fund.paid != Dollars(200) * home_count or fund.awaiting_weather != 0 {
    panic("the fund is wrong")
  }

  repairs = office.get_json<Repairs>("/seasons/2025/repairs")
  if repairs.to_check.size != home_count { panic("the repair list is wrong") }

  levels = office.get_json<Levels>("/seasons/2025/homes/{home_id}/levels").levels
  if levels.count(level => level.burned == 0.02) != 364 { panic("the levels are wrong") }

  doubtful = office.get_json<Invoices>("/doubtful-invoices")
  if not doubtful.invoices.is_empty() { panic("a sound invoice is doubted") }

  set_policy(office, base_dollars: 500)
  settled = post(office, "/seasons/2025/settle", json.object().finish()).root().decode<Settlement>()
  repaid = office.get_json<Fund>("/seasons/2025/hardship-fund")
  if settled.moved.size != home_count or repaid.paid != Dollars(50) * home_count {
    panic("the settlement is wrong")
  }

  stop(server)
}
