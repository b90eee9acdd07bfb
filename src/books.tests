// Takes the same steps on the real server and in model.tests, and compares them after each one.
import json { Json }
import server/scenarios { TestClient }
import ./invoice { Shares }
import ./level { OnHand }
import ./model { Books, Day, Place, Step, Winter }
import ./samples { date }
import ./scenes {
  Slip, add_home, add_supplier, log_in, record_day, record_days, set_policy, with_server,
}
import ./units { Dollars }

with scenarios

data Server { office: TestClient, supplier: TestClient, home_ids: List<Text> }

// Returns the id of the invoice that the step added, if it added one.
fn Server.apply(self, number: Int, step: Step, books: Books, level: OnHand?) -> Text? {
  match step {
    :deliver(load) => {
      reply = @supplier.post("/deliveries", json.encode(Slip {
        invoice_number: "{number}",
        home_id: @home_ids[Int(load.place)],
        amount: Dollars.units(load.price.cents),
        date: date(load.day.text),
        is_emergency: load.is_emergency,
        level_before: level,
      }))

      expect reply.status() == if books.accepts(load) { 201 } else { 409 }
      if books.accepts(load) { return reply.text_at("id") }
    }
    :record(day, cold) => record_day(@office, day.text, cold.celsius)
    :record_all(cold) => record_days(@office, Day.all.map(day => day.text), cold.celsius)
    :set_policy(winter, threshold) =>
      set_policy(@office, model.policy_with(threshold), winter.season)
    :resize(place, area) => {
      home = json.object().put("address", place.name).put("floor_area_m2", area.square_metres)
      expect @office.put("/homes/{@home_ids[Int(place)]}", home.finish()).status() == 200
    }
    :cancel(choice) => {
      id = books.entries[try books.chosen(choice)].id
      expect @office.post("/invoices/{id}/cancel", `{"reason":"a mistake"}`).status() == 200
    }
    :settle(winter) => @expect_settlement(books, winter)
  }

  none
}

// Enters a level for a day that depends on `number`, or removes it if `level` is none.
fn Server.measure(self, number: Int, books: Books, level: OnHand?) {
  (home_id, day) = (@home_ids[number % 2], Day.all[number / 2 % Day.all.size])
  path = "/homes/{home_id}/levels/oil/{day.text}"
  quantity = level else {
    _ = @office.delete(path)
    return
  }

  reply = @office.put(path, json.object().put("quantity", quantity).finish())
  expect reply.status() == if books.thresholds.has(day.winter) { 204 } else { 409 }
}

data Moved { invoice_id: Text, home_id: Text, from_household: Dollars, from_hardship_fund: Dollars }
data Settlement is Json { moved: List<Moved> }

fn Server.expect_settlement(self, books: Books, winter: Winter) {
  reply = @office.post("/seasons/{winter.season}/settle", "")
  expect reply.status() == if books.thresholds.has(winter) { 200 } else { 409 }
  if reply.status() == 409 { return }
  expect json.decode<Settlement>(reply.body).moved
    == books.refunds(winter).map(((entry, household, fund)) => Moved {
      invoice_id: entry.id,
      home_id: @home_ids[Int(entry.load.place)],
      from_household: Dollars.units(household),
      from_hardship_fund: Dollars.units(fund),
    })
}

data Listed { id: Text, shares: Shares, cancelled_because: Text? }
data Page is Json { invoices: List<Listed> }
data Support is Json { allowance: Dollars, remaining: Dollars, paid: Shares }
data Fund is Json { paid: Dollars, awaiting_weather: Dollars, remaining: Dollars }

fn cents(shares: Shares) -> [Int; 3] {
  [shares.allowance.units, shares.hardship_fund.units, shares.household.units]
}

fn Server.read<T: Json + Owned>(self, winter: Winter, path: Str) -> T {
  json.decode<T>(@office.get("/seasons/{winter.season}/{path}").body)
}

fn Server.expect_same(self, books: Books, winter: Winter) {
  entries = books.entries.filter(entry => entry.load.day.winter == winter)
  listed = @read<Page>(winter, "invoices").invoices
  expect listed.map(bill => (bill.id, cents(bill.shares), bill.cancelled_because is not none))
    == entries.map(entry => (entry.id, entry.shares(), entry.is_cancelled))

  (fund, payable) =
    (@read<Fund>(winter, "hardship-fund"), entries.filter(one => not one.is_cancelled))
  expect fund.paid.units == payable.sum(entry => entry.shares()[1])
  expect fund.awaiting_weather.units
    == payable.filter(entry => entry.danger is :unknown).sum(entry => entry.shares()[1])

  if not books.thresholds.has(winter) { return }
  expect fund.remaining == Dollars(1_000) - fund.paid
  for place in Place.all {
    support = @read<Support>(winter, "homes/{@home_ids[Int(place)]}/support")
    expect support.allowance.units == books.allowance(place, winter)
    expect support.remaining.units == books.remaining(place, winter)
    expect cents(support.paid) == books.paid(place, winter)
  }
}

// The steps take turns to use `levels`, which the plain version knows nothing of.
fn expect_agreement(steps: [Step], levels: [OnHand?] = []) {
  with_server(() => {
    office = log_in("admin")
    home_ids = Place.all.map(place => add_home(office, place.name))
    server = Server { office, supplier: add_supplier(office, "north"), home_ids }
    var books = Books {}
    for number, step in steps {
      level = if levels.is_empty() { none } else { levels[number % levels.size] }
      new_id = server.apply(number, step, books, level)
      books.apply(step, new_id else "")
      if not levels.is_empty() { server.measure(number, books, level) }
      for winter in Winter.all { server.expect_same(books, winter) }
    }
  })
}

test "no money crosses between homes, or between June 30 and July 1" {
  set_time_limit(120s)
  expect_agreement(model.busy_years())
}

test "no level changes anyone's money" {
  set_time_limit(120s)
  expect_agreement(model.busy_years(), levels: [0, 1_000_000, none])
}

type Steps = List<Step> where it.size <= 20

test "the server agrees with a plain version of the books" (steps: Steps, levels: List<OnHand?>) {
  set_time_limit(120s)
  expect_agreement(steps, levels)
}
