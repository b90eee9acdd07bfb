// Runs the built server for a large community, on real sockets and files. It starts in an empty
// folder, with the program's path in PROGRAM, a free port in PORT, and its address in URL.
import exec
import json
import settings
import time { Date }
import web

const home_count = 1_000

// About as many readings as fit in one request.
const day_count = 1_400

const policy = `{"base_dollars":350,"dollars_per_m2_degree_day":0.005,"hardship_budget":1000,"dangerous_cold_c":-30,"normal_means_c":[-2,-2,-2,-2,-2,-2,-2,-2,-2,-2,-2,-2]}`

fn start() -> exec.Child {
  program = settings.program("PROGRAM") else panic("PROGRAM isn't set")
  options = exec.Start {
    output: :pipe,
    overrides: exec.any_environment(),
    settings: [
      exec.EnvVar { name: "ADMIN_NAME", value: "admin" },
      exec.EnvVar { name: "ADMIN_PASSWORD", value: "a long passphrase" },
    ],
  }

  :started(server) = exec.start(program, options) else panic("the server didn't start")
  if Exec.stream(server, :output)?.next() is none { panic("the server never said it was ready") }
  server
}

fn post(client: web.Client, path: Url, body: json.Whole) -> json.Doc {
  json.parse(client.post_json<json.RawJson>(path, body).text())
}

fn log_in(url: Url, name: Str) -> web.Client {
  var client = web.Client { site: web.site(url) }
  login = json.object().put("name", name).put("password", "a long passphrase").finish()
  client.auth = web.bearer_from_secret(post(client, "/login", login).at("token").text(), url)
  client
}

fn report_emergency(supplier: web.Client, home_id: Str, date: Str) {
  report = json.object()
    .put("invoice_number", "{home_id} {date}")
    .put("home_id", home_id)
    .put("fuel", "oil")
    .put("quantity", 900)
    .put("date", date)
    .put("amount", 2_100)
    .put("is_emergency", true)
  _ = post(supplier, "/deliveries", report.finish())
}

data Day is json.Json { date: Date, mean_c: Int, low_c: Int }

fn record_bitter_nights(office: web.Client) {
  last = Date { year: 2026, month: 6, day: 30 }
  first = last.plus_days(1 - day_count) else panic("that's a recent date")
  days = first.through(last).map(date => Day { date, mean_c: -2, low_c: -35 })
  _ = office.post("/temperatures", :json(json.object().put("days", days).finish()))
}

type Dollars = Decimal(2)
data Fund is json.Json { paid: Dollars, awaiting_weather: Dollars }
data Repairs is json.Json { to_check: List<json.RawJson> }

fn main() {
  url = settings.url("URL") else panic("URL isn't set")
  var server = start()
  office = log_in(url, "admin")
  _ = office.request("/seasons/2025/policy", web.Request { method: "PUT", body: :json(policy) })
  _ = post(
    office,
    "/accounts",
    `{"name":"north","password":"a long passphrase","access":{"role":"supplier","business":"N"}}`,
  )
  supplier = log_in(url, "north")
  for number in 0..home_count {
    home = json.object().put("address", "{number} River Road").put("floor_area_m2", 100).finish()
    home_id = post(office, "/homes", home).at("id").text()
    for date in ["2025-12-01", "2026-01-20"] { report_emergency(supplier, home_id, date) }
  }

  record_bitter_nights(office)
  _ = exec.stop(server, :kill, 0s)
  server = start()

  // Each home went $200 over its allowance, and burned twice the heat that's expected of it.
  fund = office.get_json<Fund>("/seasons/2025/hardship-fund")
  if fund.paid != Dollars(200) * home_count or fund.awaiting_weather != 0 {
    panic("the fund is wrong")
  }

  repairs = office.get_json<Repairs>("/seasons/2025/repairs")
  if repairs.to_check.size != home_count { panic("the repair list is wrong") }
  if exec.stop(server, :term, 10s) is not :exited(0) { panic("the server didn't stop cleanly") }
}
