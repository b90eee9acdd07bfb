// Which reports are accepted, and that each is paid for once. See emergencies.tests and
// prices.tests for those topics.
import tasks
import server/scenarios
import /src/samples { date, plain_policy }
import /src/scenes {
  Slip, Town, add_driver, numbers_listed, record_day, set_policy, set_up, set_up_cold_snap,
  set_up_prairie, shares, with_server,
}

with scenarios

test "all three fuels draw on one allowance, until it runs out" {
  with_server(() => {
    town = set_up()
    power = Slip { ..town.slip("2", 1_000), fuel: :electricity, period_start: date("2026-12-06") }
    expect shares(town.report(town.slip("1", 2_500.01))) == "2500.01 0.00 0.00"
    expect shares(town.report(power)) == "1000.00 0.00 0.00"
    expect town.support("remaining") == "499.99"
    expect shares(town.report(Slip { ..town.slip("3", 600), fuel: :wood })) == "499.99 0.00 100.01"
    expect town.support("remaining") == "0.00" and town.support("paid.household") == "100.01"

    record_day(town.office, "2027-02-01", 18)
    expect town.support("allowance") == "3990.00" and town.support("remaining") == "0.00"
    record_day(town.office, "2027-02-02", -42)
    expect town.support("remaining") == "10.00"
  })
}

test "deliveries that arrive together can't spend the same dollars" {
  with_server(() => {
    town = set_up()
    splits = simulate(
      only: [],
      () => tasks.map_index(3, i => shares(town.report(town.slip("{i}", 3_000)))),
    )
    expect splits.sorted() == ["0.00 0.00 3000.00", "1000.00 0.00 2000.00", "3000.00 0.00 0.00"]
  })
}

test "a report that can't be right is refused" {
  with_server(() => {
    town = set_up()
    good = town.slip("1", 500)
    cases = [
      (Slip { ..good, home_id: "nowhere" }, "unknown_home"),
      (Slip { ..good, date: date("2027-03-02") }, "future_date"),
      (Slip { ..good, date: date("1999-01-05") }, "date_too_early"),
      (Slip { ..good, date: date("2026-01-05") }, "no_policy"),
      (Slip { ..good, period_start: good.date }, "bad_period"),
      (Slip { ..good, fuel: :electricity }, "bad_period"),
      (Slip { ..good, fuel: :electricity, period_start: date("2027-01-06") }, "bad_period"),
      (Slip { ..good, fuel: :electricity, period_start: date("2026-01-04") }, "bad_period"),
    ]
    for (slip, code) in cases { expect town.report(slip).contains(code) }
    expect town.household.post("/deliveries", json.encode(good)).status() == 403
    expect town.support("remaining") == "4000.00"
  })
}

test "a report is refused if its level is malformed, or is for electricity" {
  with_server(() => {
    town = set_up()
    power = Slip { ..town.bill("1", "2026-12-06", "2027-01-05"), level_before: 0 }
    expect town.outcome(power) == "400 bad_fuel"

    good = json.encode(Slip { ..town.slip("1", 500), level_before: 77 })
    for bad in ["-1", "1000000.001", "0.0001", `"full"`] {
      expect town.supplier.post("/deliveries", good.replace("77.000", bad)).status() == 400
    }

    expect town.support("remaining") == "4000.00"
  })
}

test "a delivery that's reported again is paid for once" {
  with_server(() => {
    town = set_up()
    first = town.report(town.slip("A-1", 500))
    again = town.report(town.slip(" a-1", 500))
    expect first.status() == 201 and again.status() == 200 and again.body == first.body
    expect town.report(town.slip("A-1", 600)).contains("already_recorded")

    next_day = Slip { ..town.slip("A-1", 500), date: date("2027-01-06") }
    expect town.report(next_day).contains("invoice_number_used")
    expect town.support("remaining") == "3500.00"
  })
}

test "a delivery is paid for once when a supplier's driver and office both report it" {
  with_server(() => {
    town = set_up()
    truck = Town { ..town, supplier: add_driver(town.office, "driver", business: "North Fuels") }
    first = truck.report(town.slip("A-1", 3_000))
    again = town.report(town.slip("A-1", 3_000))
    expect town.support("paid") == `{"allowance":3000.00,"hardship_fund":0.00,"household":0.00}`
    expect first.status() == 201 and again.status() == 200 and again.body == first.body
    expect town.report(town.slip("A-1", 600)).contains("already_recorded")

    next_day = Slip { ..town.slip("A-1", 3_000), date: date("2027-01-06") }
    expect town.report(next_day).contains("invoice_number_used")
  })
}

test "whatever fails, an accepted delivery is kept and a retry isn't charged twice" {
  set_time_limit(120s)
  with_server(() => {
    town = set_up()
    replies = simulate(() => tasks.map_index(2, i => town.report(town.slip("{i}", 100))))
    for i, reply in replies {
      retry = town.report(town.slip("{i}", 100))
      expect shares(retry) == "100.00 0.00 0.00"
      if reply.end is :status(201) { expect retry.text_at("id") == reply.text_at("id") }
    }

    expect town.support("remaining") == "3800.00"
  })
}

test "an invoice shows its level, which doesn't make a repeat or a cancelled report new" {
  with_server(() => {
    town = set_up()
    (plain, measured) = (town.slip("1", 500), Slip { ..town.slip("1", 500), level_before: 0 })
    first = town.report(measured)
    expect first.status() == 201 and first.json_at("level_before") == "0.000"
    for slip in [plain, Slip { ..plain, level_before: 100 }] {
      again = town.report(slip)
      expect again.status() == 200 and again.body == first.body
    }

    expect town.cancel(first).json_at("level_before") == "0.000"
    expect town.outcome(plain) == "409 was_cancelled"
    expect town.outcome(Slip { ..plain, level_before: 150 }) == "409 was_cancelled"

    expect not town.report(town.slip("2", 500)).contains("level_before")
    late = town.report(Slip { ..town.slip("2", 500), level_before: 100 })
    expect late.status() == 200 and not late.contains("level_before")
  })
}

test "a supplier's retry doesn't undo a cancellation, unless it's an emergency" {
  with_server(() => {
    town = set_up_cold_snap()
    _ = town.cancel(town.report(town.slip("A", 600)))
    expect town.outcome(town.slip("A", 600)) == "409 was_cancelled"
    expect town.support("remaining") == "1000.00"
    expect town.outcome(town.slip("A", 550)) == "201"
    expect town.outcome(town.slip("A", 600)) == "409 already_recorded"

    _ = town.cancel(town.report(town.emergency("B", 300)))
    expect town.outcome(town.emergency("B", 300)) == "201"
    expect town.doubts_listed() == [`B ["was_cancelled"]`]
  })
}

test "a retry with its idempotency key gets the first reply, even after a cancellation" {
  with_server(() => {
    town = set_up_prairie()
    keyed = Town { ..town, supplier: town.supplier.with_header("idempotency-key", "first try") }
    load = town.oil("a", "2026-12-01", 500, 900)
    first = keyed.report(load)
    expect first.status() == 201 and town.cancel(first).status() == 200

    again = keyed.report(load)
    expect again.status() == 201 and again.body == first.body
    expect numbers_listed(town.office) == "a" and town.support("remaining") == "2000.00"
    expect town.outcome(load) == "409 was_cancelled"
  })
}

test "a retry of a cancelled bill is refused as that, after the older refusals" {
  with_server(() => {
    town = set_up_cold_snap()
    mistake = town.bill("A", "2026-11-05", "2026-12-05")
    _ = town.cancel(town.report(mistake))
    expect town.outcome(Slip { ..mistake, invoice_number: "B" }) == "201"
    expect town.outcome(mistake) == "409 was_cancelled"
    expect town.outcome(town.slip("A", 100)) == "201"
    expect town.outcome(mistake) == "409 invoice_number_used"
  })
}

test "the same days' electricity is paid for once, but bills may share the day of a meter reading" {
  with_server(() => {
    town = set_up_cold_snap()
    expect town.outcome(town.bill("A", "2026-11-05", "2026-12-05")) == "201"
    expect town.outcome(town.bill("B", "2026-11-05", "2026-12-05")) == "409 period_overlaps"
    expect town.outcome(town.bill("C", "2026-12-04", "2027-01-05")) == "409 period_overlaps"
    expect town.outcome(town.bill("D", "2026-12-05", "2027-01-05")) == "201"
    urgent = Slip { ..town.bill("E", "2026-12-20", "2027-01-05"), is_emergency: true }
    expect town.outcome(urgent) == "201"
    expect numbers_listed(town.office) == "A D E" and town.support("remaining") == "700.00"
    expect town.doubts_listed() == [`E ["period_overlaps","looks_repeated"]`]
  })
}

test "overlapping bills are refused across seasons, and when they arrive together" {
  with_server(() => {
    town = set_up_cold_snap()
    set_policy(town.office, plain_policy, season: 2025)
    bills = [town.bill("A", "2026-05-30", "2026-06-30"), town.bill("B", "2026-06-29", "2026-07-29")]
    outcomes = simulate(only: [], () => tasks.map_index(2, i => town.outcome(bills[i])))
    expect outcomes.sorted() == ["201", "409 period_overlaps"]
  })
}
