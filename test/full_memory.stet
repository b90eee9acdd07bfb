// Fills the built server's memory with routine deliveries, reports emergencies, and recovers. A
// scene can't do that, since it has no memory limit.
import json
import settings
import tasks
import web
import ./steps { add_home, log_in, set_up_season, start, stop }

// The least at which the store sets aside memory for checking passwords.
const memory: Setting = "112M"
const more_memory: Setting = "1G"
const home_count = 1_000
const filler_count = 32

data Supplier { client: web.Client, home_ids: List<Text> }

// Returns the reply's status.
fn Supplier.report(self, series: Str, number: Int, is_emergency: Bool, has_key: Bool) -> Int {
  invoice_number = "{series}-{number.zero_pad(48)}"
  report = json.object()
    .put("invoice_number", invoice_number)
    .put("home_id", @home_ids[number % home_count])
    .put("fuel", "oil")
    .put("quantity", 900)
    .put("date", "2026-01-20")
    .put("amount", 2_100)
    .put("is_emergency", is_emergency)
    .finish()
  headers: List<(Str, Str)> = if has_key { [("idempotency-key", invoice_number)] } else { [] }
  call = web.Request { method: "POST", headers, body: :json(report), effect: :once }
  :response(reply) = @client.send("/deliveries", call) else panic("the server didn't reply")
  reply.status
}

// Reports routine deliveries until there's no room. Those with idempotency keys fill the memory
// faster, but are refused a little before it's full.
fn Supplier.fill(self, series: Str, has_keys: Bool) {
  for number in 0..100_000 {
    status = @report(series, number, is_emergency: false, has_key: has_keys)
    if status == 507 { return }
    if status != 201 { panic("a routine delivery got {status}") }
  }

  panic("the memory never filled")
}

fn main() {
  url = settings.url("URL") else panic("URL isn't set")
  server = start(memory)
  office = log_in(url, "admin")
  set_up_season(office)
  home_ids =
    tasks.map_index(home_count, max_tasks: filler_count, number => add_home(office, number))
  var supplier = Supplier { client: log_in(url, "north"), home_ids }
  _ = tasks.map_index(filler_count, filler => supplier.fill("keyed-{filler}", has_keys: true))
  _ = tasks.map_index(filler_count, filler => supplier.fill("plain-{filler}", has_keys: false))

  supplier.client = log_in(url, "north")
  for number in 0..100 {
    supplier.fill("again-{number}", has_keys: false)
    status = supplier.report("urgent", number, is_emergency: true, has_key: number % 2 == 1)
    if status != 201 { panic("emergency {number} got {status}") }
  }

  _ = office.get_json<json.RawJson>("/doubtful-invoices")
  stop(server)

  // README.md's cure is a restart with more memory.
  roomier = start(more_memory)
  supplier.client = log_in(url, "north")
  (repeat, new) = (
    supplier.report("urgent", 99, is_emergency: true, has_key: false),
    supplier.report("afterward", 0, is_emergency: false, has_key: false),
  )
  if repeat != 200 or new != 201 { panic("after a restart, reports got {repeat} and {new}") }
  stop(roomier)
}
