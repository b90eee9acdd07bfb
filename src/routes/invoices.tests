import tasks
import server/scenarios {
  TestClient, anonymous, main_host, power_loss, set_disk_fault, start, wait,
}
import /src/policy { Policy }
import /src/samples { date, plain_policy, prairie_policy, priced_policy }
import /src/scenes {
  Slip, Town, add_driver, add_home, add_supplier, record_day, set_policy, set_up, set_up_cold_snap,
  set_up_prairie, shares, with_server,
}

with scenarios

test "all three fuels draw on one allowance, until it runs out" {
  with_server(() => {
    town = set_up()
    power = Slip { ..town.slip("2", 1_000), fuel: :electricity, period_start: date("2026-12-06") }
    expect shares(town.report(town.slip("1", 2_500.01))) == "2500.01 0.00 0.00"
    expect shares(town.report(power)) == "1000.00 0.00 0.00"
    expect town.support("remaining") == "499.99"
    expect shares(town.report(Slip { ..town.slip("3", 600), fuel: :wood })) == "499.99 0.00 100.01"
    expect town.support("remaining") == "0.00" and town.support("paid.household") == "100.01"

    record_day(town.office, "2027-02-01", 18)
    expect town.support("allowance") == "3990.00" and town.support("remaining") == "0.00"
    record_day(town.office, "2027-02-02", -42)
    expect town.support("remaining") == "10.00"
  })
}

test "an emergency in dangerous cold goes through when the allowance and the fund are spent" {
  with_server(() => {
    town = set_up()
    record_day(town.office, "2027-01-05", -42)
    expect shares(town.report(town.emergency("1", 6_000))) == "4020.00 1980.00 0.00"
    expect shares(town.report(town.emergency("2", 300))) == "0.00 300.00 0.00"
  })
}

test "an emergency is saved in the store's reserve when the disk has no space left" {
  is_cold_known = each(true, false)
  with_server(() => {
    town = set_up()
    if is_cold_known { record_day(town.office, "2027-01-05", -42) }
    main_host().edit_disk(disk => { disk.free_bytes = 0 })
    var accepted = 0
    while town.report(town.slip("{accepted}", 0)).status() == 201 { accepted += 1 }
    expect town.report(town.slip("routine", 100)).status() == 507
    for number in ["a", "b", "c"] {
      expect town.report(town.emergency(number, 100)).status() == 201
    }

    power_loss()
    start([])
    expect town.support("paid.allowance") == "300.00"
  })
}

test "an emergency that can't be saved at all isn't acknowledged, and can be sent again" {
  with_server(() => {
    town = set_up()
    set_disk_fault(:full)  // Every write fails, even one to the reserve.
    expect town.report(town.emergency("1", 4_500)).status() == 507

    set_disk_fault(:ok)
    wait(1s)  // as its retry-after says
    expect town.report(town.emergency("1", 4_500)).status() == 201
    expect town.support("paid") == `{"allowance":4000.00,"hardship_fund":500.00,"household":0.00}`
  })
}

test "a reused idempotency key doesn't stop an emergency" {
  with_server(() => {
    var town = set_up()
    town.supplier = town.supplier.with_header("idempotency-key", "the same each time")
    expect town.report(town.slip("1", 100)).status() == 201
    expect town.report(town.slip("2", 100)).contains("key_reused")
    expect town.report(town.emergency("3", 100)).status() == 201
    expect town.report(town.emergency("3", 100)).status() == 200
    expect numbers_listed(town.office) == "1 3"
  })
}

test "a delivery that's reported again is paid for once" {
  with_server(() => {
    town = set_up()
    first = town.report(town.slip("A-1", 500))
    again = town.report(town.slip(" a-1", 500))
    expect first.status() == 201 and again.status() == 200 and again.body == first.body
    expect town.report(town.slip("A-1", 600)).contains("already_recorded")

    next_day = Slip { ..town.slip("A-1", 500), date: date("2027-01-06") }
    expect town.report(next_day).contains("invoice_number_used")
    expect town.support("remaining") == "3500.00"
  })
}

test "a delivery is paid for once when a supplier's driver and office both report it" {
  with_server(() => {
    town = set_up()
    truck = Town { ..town, supplier: add_driver(town.office, "driver", business: "North Fuels") }
    first = truck.report(town.slip("A-1", 3_000))
    again = town.report(town.slip("A-1", 3_000))
    expect town.support("paid") == `{"allowance":3000.00,"hardship_fund":0.00,"household":0.00}`
    expect first.status() == 201 and again.status() == 200 and again.body == first.body
    expect town.report(town.slip("A-1", 600)).contains("already_recorded")

    next_day = Slip { ..town.slip("A-1", 3_000), date: date("2027-01-06") }
    expect town.report(next_day).contains("invoice_number_used")
  })
}

test "a report that can't be right is refused" {
  with_server(() => {
    town = set_up()
    good = town.slip("1", 500)
    cases = [
      (Slip { ..good, home_id: "nowhere" }, "unknown_home"),
      (Slip { ..good, date: date("2027-03-02") }, "future_date"),
      (Slip { ..good, date: date("1999-01-05") }, "date_too_early"),
      (Slip { ..good, date: date("2026-01-05") }, "no_policy"),
      (Slip { ..good, period_start: good.date }, "bad_period"),
      (Slip { ..good, fuel: :electricity }, "bad_period"),
      (Slip { ..good, fuel: :electricity, period_start: date("2027-01-06") }, "bad_period"),
      (Slip { ..good, fuel: :electricity, period_start: date("2026-01-04") }, "bad_period"),
    ]
    for (slip, code) in cases { expect town.report(slip).contains(code) }
    expect town.household.post("/deliveries", json.encode(good)).status() == 403
    expect town.support("remaining") == "4000.00"
  })
}

test "deliveries that arrive together can't spend the same dollars" {
  with_server(() => {
    town = set_up()
    splits = simulate(
      only: [],
      () => tasks.map_index(3, i => shares(town.report(town.slip("{i}", 3_000)))),
    )
    expect splits.sorted() == ["0.00 0.00 3000.00", "1000.00 0.00 2000.00", "3000.00 0.00 0.00"]
  })
}

test "whatever fails, an accepted delivery is kept and a retry isn't charged twice" {
  set_time_limit(120s)
  with_server(() => {
    town = set_up()
    replies = simulate(() => tasks.map_index(2, i => town.report(town.slip("{i}", 100))))
    for i, reply in replies {
      retry = town.report(town.slip("{i}", 100))
      expect shares(retry) == "100.00 0.00 0.00"
      if reply.end is :status(201) { expect retry.text_at("id") == reply.text_at("id") }
    }

    expect town.support("remaining") == "3800.00"
  })
}

fn numbers_listed(client: TestClient, query: Str = "") -> Text {
  page = json.decode<Invoices>(client.get("/seasons/2026/invoices{query}").body)
  page.invoices.map(bill => bill.invoice_number).join(" ")
}

test "households and suppliers list their own invoices, and staff list all of them" {
  with_server(() => {
    town = set_up()
    south = add_supplier(town.office, "south")
    _ = town.report(town.slip("1", 100))
    _ = town.report(Slip { ..town.slip("2", 100), home_id: add_home(town.office, "2 River Road") })
    _ = south.post("/deliveries", json.encode(town.slip("3", 100)))
    expect numbers_listed(town.office) == "1 2 3" and numbers_listed(town.household) == "1 3"
    expect numbers_listed(town.supplier) == "1 2" and numbers_listed(south) == "3"

    next = town.office.get("/seasons/2026/invoices?limit=2").text_at("next")
    expect numbers_listed(town.office, "?from={next}") == "3"
  })
}

test "a page's limit is from 1 to 500" {
  with_server(() => {
    town = set_up_prairie()
    town.deliver([town.oil("1", "2026-12-01", 500, 900)])
    for path in ["/seasons/2026/invoices", "/doubtful-invoices"] {
      statuses = [0, 1, 500, 501].map(limit => town.office.get("{path}?limit={limit}").status())
      expect statuses == [400, 200, 200, 400]
    }
  })
}

test "the fund covers an emergency until its day is known to have been safe" {
  with_server(() => {
    town = set_up()
    expect shares(town.report(town.emergency("1", 4_500))) == "4000.00 500.00 0.00"
    record_day(town.office, "2027-01-05", -12)
    expect town.all_shares()[0] == "4005.00 0.00 495.00"

    // That was a typing mistake. A second correction doesn't take the fund's help back.
    record_day(town.office, "2027-01-05", -42)
    expect town.all_shares()[0] == "4020.00 480.00 0.00"
    record_day(town.office, "2027-01-05", -12)
    expect town.all_shares()[0] == "4020.00 480.00 0.00"
  })
}

test "a more cautious policy covers the season's earlier emergencies" {
  with_server(() => {
    town = set_up()
    record_day(town.office, "2027-01-05", -22)
    expect shares(town.report(town.emergency("1", 4_500))) == "4010.00 0.00 490.00"
    set_policy(town.office, Policy { ..plain_policy, dangerous_cold_c: -20 })
    expect town.all_shares()[0] == "4010.00 490.00 0.00"
  })
}

test "an emergency that came before the policy moves to the allowance once there is one" {
  with_server(() => {
    town = set_up()
    record_day(town.office, "2026-01-05", -42)
    early = Slip { ..town.emergency("1", 500), date: date("2026-01-05") }
    expect shares(town.report(early)) == "0.00 500.00 0.00"
    set_policy(town.office, plain_policy, season: 2025)
    expect shares(town.report(early)) == "500.00 0.00 0.00"
  })
}

test "waiting emergencies draw on a new allowance in the order that they were reported" {
  with_server(() => {
    town = set_up()
    record_day(town.office, "2026-01-05", -42)
    record_day(town.office, "2026-01-06", -2)
    first = Slip { ..town.emergency("1", 3_000), date: date("2026-01-06") }
    second = Slip { ..town.emergency("2", 3_000), date: date("2026-01-05") }
    for slip in [first, second] { expect shares(town.report(slip)) == "0.00 3000.00 0.00" }

    set_policy(town.office, plain_policy, season: 2025)
    expect shares(town.report(first)) == "3000.00 0.00 0.00"
    expect shares(town.report(second)) == "1020.00 1980.00 0.00"
  })
}

test "an emergency and its day's reading may arrive in either order" {
  with_server(() => {
    town = set_up()
    record_day(town.office, "2027-01-05", -12)
    _ = simulate(only: [], () => tasks.map_index(2, i => {
      if i == 0 {
        record_day(town.office, "2027-01-05", -42)
      } else {
        _ = town.report(town.emergency("1", 4_500))
      }
    }))

    expect town.all_shares()[0] == "4020.00 480.00 0.00"
  })
}

test "cancelling a mistake frees the allowance, first for what the household was billed" {
  with_server(() => {
    town = set_up()
    mistake = town.report(town.slip("1", 9_000))
    for number in ["2", "3"] { _ = town.report(town.slip(number, 2_500)) }
    expect town.cancel(mistake).text_at("cancelled_because") == "a mistake"
    expect town.all_shares()[1] == "2500.00 0.00 0.00"
    expect town.all_shares()[2] == "1500.00 0.00 1000.00"
    expect town.cancel(mistake).status() == 409

    expect town.report(town.slip("1", 90)).status() == 201
    expect town.support("paid") == `{"allowance":4000.00,"hardship_fund":0.00,"household":1090.00}`
  })
}

test "a cancellation repays the hardship fund" {
  with_server(() => {
    town = set_up_cold_snap()
    mistake = town.report(town.slip("A", 1_000))
    expect shares(town.report(town.emergency("B", 800))) == "0.00 800.00 0.00"
    expect town.cancel(mistake).status() == 200
    expect town.all_shares()[1] == "800.00 0.00 0.00" and town.support("remaining") == "200.00"
  })
}

test "a cancellation repays the household before the fund, even for a later invoice" {
  with_server(() => {
    town = set_up_cold_snap()
    mistake = town.report(town.slip("A", 1_000))
    for slip in [town.emergency("B", 800), town.slip("C", 300)] { _ = town.report(slip) }
    expect town.cancel(mistake).status() == 200
    expect town.all_shares()[2] == "300.00 0.00 0.00"
    expect town.all_shares()[1] == "700.00 100.00 0.00"
    expect town.support("remaining") == "0.00"
    expect town.office.get("/seasons/2026/hardship-fund").json_at("remaining") == "4900.00"
  })
}

test "a cancellation needs a reason, and an invoice that still stands" {
  with_server(() => {
    town = set_up_prairie()
    load = town.report(town.oil("1", "2026-12-01", 500, 900))
    path = "/invoices/{load.text_at("id")}/cancel"
    for blank in [`{"reason":""}`, `{"reason":" "}`] {
      expect town.office.post(path, blank).status() == 400
    }

    expect town.office.post("/invoices/unknown/cancel", `{"reason":"a mistake"}`).status() == 404
    expect town.support("remaining") == "1100.00"

    expect town.cancel(load).status() == 200
    expect scenes.outcome_of(town.cancel(load)) == "409 already_cancelled"
  })
}

test "a cancellation spends a mistyped allowance, even if that's then corrected" {
  with_server(() => {
    town = set_up_prairie()
    small = town.report(town.oil("a", "2026-12-01", 500, 100))
    expect shares(town.report(town.oil("b", "2026-12-02", 2_000, 3_000))) == "1900.00 0.00 1100.00"
    set_policy(town.office, Policy { ..prairie_policy, base_dollars: 20_000 })
    expect town.all_shares()[1] == "1900.00 0.00 1100.00"

    expect town.cancel(small).status() == 200
    set_policy(town.office, prairie_policy)
    expect town.all_shares()[1] == "3000.00 0.00 0.00" and town.support("remaining") == "0.00"
  })
}

// Each doubtful invoice's number and doubts.
fn doubts_listed(town: Town) -> List<Text> {
  page = town.office.get("/doubtful-invoices")
  expect page.status() == 200
  List.filled_by(page.int_at("invoices.size"), at => {
    "{page.text_at("invoices.{at}.invoice_number")} {page.json_at("invoices.{at}.doubts")}"
  })
}

test "the same days' electricity is paid for once, but bills may share the day of a meter reading" {
  with_server(() => {
    town = set_up_cold_snap()
    expect town.outcome(town.bill("A", "2026-11-05", "2026-12-05")) == "201"
    expect town.outcome(town.bill("B", "2026-11-05", "2026-12-05")) == "409 period_overlaps"
    expect town.outcome(town.bill("C", "2026-12-04", "2027-01-05")) == "409 period_overlaps"
    expect town.outcome(town.bill("D", "2026-12-05", "2027-01-05")) == "201"
    urgent = Slip { ..town.bill("E", "2026-12-20", "2027-01-05"), is_emergency: true }
    expect town.outcome(urgent) == "201"
    expect numbers_listed(town.office) == "A D E" and town.support("remaining") == "700.00"
    expect doubts_listed(town) == [`E ["period_overlaps","looks_repeated"]`]
  })
}

test "overlapping bills are refused across seasons, and when they arrive together" {
  with_server(() => {
    town = set_up_cold_snap()
    set_policy(town.office, plain_policy, season: 2025)
    bills = [town.bill("A", "2026-05-30", "2026-06-30"), town.bill("B", "2026-06-29", "2026-07-29")]
    outcomes = simulate(only: [], () => tasks.map_index(2, i => town.outcome(bills[i])))
    expect outcomes.sorted() == ["201", "409 period_overlaps"]
  })
}

test "a supplier's retry doesn't undo a cancellation, unless it's an emergency" {
  with_server(() => {
    town = set_up_cold_snap()
    _ = town.cancel(town.report(town.slip("A", 600)))
    expect town.outcome(town.slip("A", 600)) == "409 was_cancelled"
    expect town.support("remaining") == "1000.00"
    expect town.outcome(town.slip("A", 550)) == "201"
    expect town.outcome(town.slip("A", 600)) == "409 already_recorded"

    _ = town.cancel(town.report(town.emergency("B", 300)))
    expect town.outcome(town.emergency("B", 300)) == "201"
    expect doubts_listed(town) == [`B ["was_cancelled"]`]
  })
}

test "a retry with its idempotency key gets the first reply, even after a cancellation" {
  with_server(() => {
    town = set_up_prairie()
    keyed = Town { ..town, supplier: town.supplier.with_header("idempotency-key", "first try") }
    load = town.oil("a", "2026-12-01", 500, 900)
    first = keyed.report(load)
    expect first.status() == 201 and town.cancel(first).status() == 200

    again = keyed.report(load)
    expect again.status() == 201 and again.body == first.body
    expect numbers_listed(town.office) == "a" and town.support("remaining") == "2000.00"
    expect town.outcome(load) == "409 was_cancelled"
  })
}

test "a retry of a cancelled bill is refused as that, after the older refusals" {
  with_server(() => {
    town = set_up_cold_snap()
    mistake = town.bill("A", "2026-11-05", "2026-12-05")
    _ = town.cancel(town.report(mistake))
    expect town.outcome(Slip { ..mistake, invoice_number: "B" }) == "201"
    expect town.outcome(mistake) == "409 was_cancelled"
    expect town.outcome(town.slip("A", 100)) == "201"
    expect town.outcome(mistake) == "409 invoice_number_used"
  })
}

test "staff are told of an emergency that's resent with a corrected date, or has a mistyped year" {
  with_server(() => {
    town = set_up_cold_snap()
    first = town.report(Slip { ..town.emergency("A", 700), date: date("2027-01-04") })
    second = town.report(town.emergency("A", 700))
    expect first.status() == 201 and second.status() == 201
    expect town.outcome(Slip { ..town.emergency("B", 400), date: date("2026-01-05") }) == "201"
    expect doubts_listed(town) == [`A ["invoice_number_used"]`, `B ["no_policy"]`]
    expect town.office.get("/doubtful-invoices").json_at("invoices.0")
      == second.body.trim_suffix("}") + `,"doubts":["invoice_number_used"]}`

    expect shares(second) == "300.00 400.00 0.00"
    expect town.cancel(first).status() == 200
    expect town.all_shares()[1] == "700.00 0.00 0.00" and town.support("remaining") == "300.00"
    expect doubts_listed(town) == [`B ["no_policy"]`]
  })
}

test "only staff list the doubtful invoices" {
  with_server(() => {
    town = set_up_cold_snap()
    expect town.household.get("/doubtful-invoices").status() == 403
    expect town.supplier.get("/doubtful-invoices").status() == 403
    expect anonymous().get("/doubtful-invoices").status() == 401
  })
}

test "an invoice shows its level, which doesn't make a repeat or a cancelled report new" {
  with_server(() => {
    town = set_up()
    (plain, measured) = (town.slip("1", 500), Slip { ..town.slip("1", 500), level_before: 0 })
    first = town.report(measured)
    expect first.status() == 201 and first.json_at("level_before") == "0.000"
    for slip in [plain, Slip { ..plain, level_before: 100 }] {
      again = town.report(slip)
      expect again.status() == 200 and again.body == first.body
    }

    expect town.cancel(first).json_at("level_before") == "0.000"
    expect town.outcome(plain) == "409 was_cancelled"
    expect town.outcome(Slip { ..plain, level_before: 150 }) == "409 was_cancelled"

    expect not town.report(town.slip("2", 500)).contains("level_before")
    late = town.report(Slip { ..town.slip("2", 500), level_before: 100 })
    expect late.status() == 200 and not late.contains("level_before")
  })
}

test "a report is refused if its level is malformed, or is for electricity" {
  with_server(() => {
    town = set_up()
    power = Slip { ..town.bill("1", "2026-12-06", "2027-01-05"), level_before: 0 }
    expect town.outcome(power) == "400 bad_fuel"

    good = json.encode(Slip { ..town.slip("1", 500), level_before: 77 })
    for bad in ["-1", "1000000.001", "0.0001", `"full"`] {
      expect town.supplier.post("/deliveries", good.replace("77.000", bad)).status() == 400
    }

    expect town.support("remaining") == "4000.00"
  })
}

fn set_up_prices() -> Town {
  town = set_up()
  set_policy(town.office, priced_policy)
  town
}

test "a report that's over the price costs nothing, and can be corrected under its number" {
  has_key = each(false, true)
  with_server(() => {
    var town = set_up_prices()
    if has_key {
      town.supplier = town.supplier.with_header("idempotency-key", "A")
    }

    mistake = town.report(town.oil("A", "2026-12-01", 500, 9_295, level_before: 100))
    expect scenes.outcome_of(mistake) == "409 price_too_high"
    expect mistake.text_at("message") == "The most that this delivery may cost is $929.50."
    expect numbers_listed(town.office) == "" and town.support("remaining") == "2000.00"
    expect town.office.get("/seasons/2026/homes/{town.home_id}/levels").int_at("levels.size") == 0

    expect town.outcome(town.oil("A", "2026-12-01", 500, 929.50)) == "201"
    expect doubts_listed(town).is_empty() and town.support("remaining") == "1070.50"
  })
}

test "the most that a delivery may cost is rounded up to a cent" {
  with_server(() => {
    town = set_up_prices()
    expect town.outcome(town.oil("A", "2026-12-01", 333.3, 619.62)) == "409 price_too_high"
    expect town.outcome(town.oil("B", "2026-12-01", 333.3, 619.61)) == "201"
  })
}

test "wood has its own limit until a policy leaves it out, and electricity has none" {
  with_server(() => {
    town = set_up_prices()
    expect town.outcome(town.wood("A", "2026-12-01", 2.5, 1_000.01)) == "409 price_too_high"
    expect town.outcome(town.wood("B", "2026-12-01", 2.5, 1_000)) == "201"
    power = Slip { ..town.bill("C", "2026-11-01", "2026-12-01"), quantity: 10, amount: 500 }
    expect town.outcome(power) == "201"

    set_policy(town.office, Policy { ..priced_policy, max_dollars_per_cord: none })
    dear = town.report(town.wood("D", "2026-12-01", 1, 900))
    expect dear.status() == 201 and shares(dear) == "500.00 0.00 400.00"
  })
}

test "an invoice on record stands, but is doubtful for as long as it's over the price" {
  with_server(() => {
    town = set_up()
    unlimited = Policy { ..priced_policy, max_dollars_per_litre: none, max_dollars_per_cord: none }
    set_policy(town.office, unlimited)
    first = town.report(town.oil("A", "2026-12-01", 500, 1_000))
    set_policy(town.office, priced_policy)
    expect town.all_shares()[0] == "1000.00 0.00 0.00"
    expect doubts_listed(town) == [`A ["price_too_high"]`]
    again = town.report(town.oil("A", "2026-12-01", 500, 1_000))
    expect again.status() == 200 and again.body == first.body

    set_policy(town.office, Policy { ..priced_policy, max_dollars_per_litre: 2 })
    expect doubts_listed(town).is_empty()
    set_policy(town.office, Policy { ..priced_policy, max_dollars_per_litre: 1.999 })
    expect doubts_listed(town) == [`A ["price_too_high"]`]
    expect town.cancel(first).status() == 200 and doubts_listed(town).is_empty()
  })
}

test "the price is the last reason to refuse a report" {
  with_server(() => {
    town = set_up_prices()
    expect town.outcome(town.oil("A", "2026-12-01", 500, 900)) == "201"
    dear = town.oil("A", "2026-12-01", 500, 9_000)
    expect town.outcome(dear) == "409 already_recorded"
    expect town.outcome(Slip { ..dear, date: date("2026-12-02") }) == "409 invoice_number_used"
  })
}

test "a report goes by its own season's limit" {
  with_server(() => {
    town = set_up_prices()
    unlimited = Policy { ..priced_policy, max_dollars_per_litre: none, max_dollars_per_cord: none }
    set_policy(town.office, unlimited, season: 2025)
    expect town.outcome(town.oil("A", "2026-06-30", 500, 1_500)) == "201"
    expect town.outcome(town.oil("B", "2026-07-01", 500, 1_500)) == "409 price_too_high"
  })
}

test "a limit still applies after a restart" {
  with_server(() => {
    town = set_up_prices()
    power_loss()
    start([])
    expect town.outcome(town.oil("A", "2026-12-01", 500, 929.51)) == "409 price_too_high"
  })
}

test "the price only stops an emergency on a day that's known to have been safe" {
  with_server(() => {
    town = set_up_prices()
    record_day(town.office, "2027-01-05", -42)
    record_day(town.office, "2027-01-06", -12)
    expect shares(town.report(town.emergency("A", 9_295))) == "2000.00 7295.00 0.00"
    safe = Slip { ..town.emergency("B", 9_295), date: date("2027-01-06") }
    expect town.outcome(safe) == "409 price_too_high"
    unknown = town.report(Slip { ..town.emergency("A", 1_000), date: date("2027-01-07") })
    expect unknown.status() == 201 and shares(unknown) == "0.00 1000.00 0.00"
    doubts: List<Text> = [`A ["price_too_high"]`, `A ["invoice_number_used","price_too_high"]`]
    expect doubts_listed(town) == doubts

    // It stands until staff cancel it, even once its day turns out to have been safe.
    record_day(town.office, "2027-01-07", -12)
    expect town.all_shares()[1] == "0.00 0.00 1000.00" and doubts_listed(town) == doubts
  })
}

test "a report that arrives along with a limit is either refused or doubtful" {
  with_server(() => {
    town = set_up()
    outcomes = simulate(only: [], () => tasks.map_index(2, i => {
      if i == 0 { return town.outcome(town.oil("A", "2026-12-01", 500, 1_000)) }
      set_policy(town.office, priced_policy)
      ""
    }))

    if outcomes[0] == "201" {
      expect doubts_listed(town) == [`A ["price_too_high"]`]
    } else {
      expect outcomes[0] == "409 price_too_high" and numbers_listed(town.office) == ""
    }
  })
}

test "a change to just the limits doesn't divide a waiting emergency again" {
  with_server(() => {
    town = set_up()
    expect shares(town.report(town.emergency("A", 4_500))) == "4000.00 500.00 0.00"
    larger = `{"address":"1 River Road","floor_area_m2":200}`
    expect town.office.put("/homes/{town.home_id}", larger).status() == 200

    oil_limited = Policy { ..plain_policy, max_dollars_per_litre: 2 }
    wood_limited = Policy { ..plain_policy, max_dollars_per_cord: 400 }
    for terms in [oil_limited, oil_limited, wood_limited, plain_policy] {
      set_policy(town.office, terms)
      expect town.all_shares()[0] == "4000.00 500.00 0.00"
    }

    // A change to anything else does, and so does saving a policy again that has no limits.
    set_policy(town.office, each(Policy { ..oil_limited, hardship_budget: 9 }, plain_policy))
    expect town.all_shares()[0] == "4500.00 0.00 0.00"
  })
}

test "a load that's reported again under another number is paid, and doubtful while both stand" {
  with_server(() => {
    town = set_up_prairie()
    south = Town { ..town, supplier: add_supplier(town.office, "south") }
    first = town.report(town.oil("a", "2026-12-01", 500, 900))
    expect first.status() == 201 and town.outcome(town.oil("a.", "2026-12-01", 500, 900)) == "201"
    expect town.support("remaining") == "200.00"
    expect doubts_listed(town) == [`a. ["looks_repeated"]`]
    expect town.outcome(town.oil("a.", "2026-12-01", 500, 900)) == "200"

    third = south.report(town.oil("s", "2026-12-01", 500, 900))
    expect third.status() == 201 and shares(third) == "200.00 0.00 700.00"
    expect doubts_listed(town) == [`a. ["looks_repeated"]`, `s ["looks_repeated"]`]

    expect town.cancel(first).status() == 200
    expect doubts_listed(town) == [`s ["looks_repeated"]`]
    expect town.all_shares()[2] == "900.00 0.00 0.00"
    expect town.cancel(third).status() == 200 and doubts_listed(town).is_empty()
  })
}

test "a load only looks repeated if its details are the same, and that's its last doubt" {
  with_server(() => {
    town = set_up_prairie()
    load = town.oil("A", "2026-12-01", 500, 900)
    for slip in [
      load,
      Slip { ..load, invoice_number: "B", amount: 900.01 },
      Slip { ..load, invoice_number: "C", quantity: 500.001 },
      Slip { ..load, invoice_number: "D", date: date("2026-12-02") },
      Slip { ..load, invoice_number: "E", home_id: add_home(town.office, "2 River Road") },
    ] {
      expect town.outcome(slip) == "201"
    }

    expect doubts_listed(town).is_empty()
    expect town.outcome(Slip { ..load, invoice_number: "F", is_emergency: true }) == "201"
    expect doubts_listed(town) == [`F ["looks_repeated"]`]

    set_policy(town.office, Policy { ..prairie_policy, max_dollars_per_litre: 1.5 })
    expect doubts_listed(town).last() == `F ["price_too_high","looks_repeated"]`
  })
}

test "of two copies of a load that arrive together, both are accepted and the later is doubtful" {
  with_server(() => {
    town = set_up_prices()
    outcomes = simulate(
      only: [],
      () => tasks.map_index(2, i => town.outcome(town.oil("{i}", "2026-12-01", 500, 900))),
    )
    expect outcomes == ["201", "201"]
    later = town.office.get("/seasons/2026/invoices").text_at("invoices.1.invoice_number")
    expect doubts_listed(town) == ["{later} [\"looks_repeated\"]"]
  })
}
