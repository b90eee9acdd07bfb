// Listing invoices, cancelling them, and the list of doubtful ones, in that order.
import tasks
import server/scenarios { anonymous }
import /src/policy { Policy }
import /src/samples { date, prairie_policy, priced_policy }
import /src/scenes {
  Slip, Town, add_home, add_supplier, numbers_listed, set_policy, set_up, set_up_cold_snap,
  set_up_prairie, shares, with_server,
}

with scenarios

test "households and suppliers list their own invoices, and staff list all of them" {
  with_server(() => {
    town = set_up()
    south = add_supplier(town.office, "south")
    _ = town.report(town.slip("1", 100))
    _ = town.report(Slip { ..town.slip("2", 100), home_id: add_home(town.office, "2 River Road") })
    _ = south.post("/deliveries", json.encode(town.slip("3", 100)))
    expect numbers_listed(town.office) == "1 2 3" and numbers_listed(town.household) == "1 3"
    expect numbers_listed(town.supplier) == "1 2" and numbers_listed(south) == "3"

    next = town.office.get("/seasons/2026/invoices?limit=2").text_at("next")
    expect numbers_listed(town.office, "?from={next}") == "3"
  })
}

test "a page's limit is from 1 to 500" {
  with_server(() => {
    town = set_up_prairie()
    town.deliver([town.oil("1", "2026-12-01", 500, 900)])
    for path in ["/seasons/2026/invoices", "/doubtful-invoices"] {
      statuses = [0, 1, 500, 501].map(limit => town.office.get("{path}?limit={limit}").status())
      expect statuses == [400, 200, 200, 400]
    }
  })
}

test "cancelling a mistake frees the allowance, first for what the household was billed" {
  with_server(() => {
    town = set_up()
    mistake = town.report(town.slip("1", 9_000))
    for number in ["2", "3"] { _ = town.report(town.slip(number, 2_500)) }
    expect town.cancel(mistake).text_at("cancelled_because") == "a mistake"
    expect town.all_shares()[1] == "2500.00 0.00 0.00"
    expect town.all_shares()[2] == "1500.00 0.00 1000.00"
    expect town.cancel(mistake).status() == 409

    expect town.report(town.slip("1", 90)).status() == 201
    expect town.support("paid") == `{"allowance":4000.00,"hardship_fund":0.00,"household":1090.00}`
  })
}

test "a cancellation repays the hardship fund" {
  with_server(() => {
    town = set_up_cold_snap()
    mistake = town.report(town.slip("A", 1_000))
    expect shares(town.report(town.emergency("B", 800))) == "0.00 800.00 0.00"
    expect town.cancel(mistake).status() == 200
    expect town.all_shares()[1] == "800.00 0.00 0.00" and town.support("remaining") == "200.00"
  })
}

test "a cancellation repays the household before the fund, even for a later invoice" {
  with_server(() => {
    town = set_up_cold_snap()
    mistake = town.report(town.slip("A", 1_000))
    for slip in [town.emergency("B", 800), town.slip("C", 300)] { _ = town.report(slip) }
    expect town.cancel(mistake).status() == 200
    expect town.all_shares()[2] == "300.00 0.00 0.00"
    expect town.all_shares()[1] == "700.00 100.00 0.00"
    expect town.support("remaining") == "0.00"
    expect town.office.get("/seasons/2026/hardship-fund").json_at("remaining") == "4900.00"
  })
}

test "a cancellation needs a reason, and an invoice that still stands" {
  with_server(() => {
    town = set_up_prairie()
    load = town.report(town.oil("1", "2026-12-01", 500, 900))
    path = "/invoices/{load.text_at("id")}/cancel"
    for blank in [`{"reason":""}`, `{"reason":" "}`] {
      expect town.office.post(path, blank).status() == 400
    }

    expect town.office.post("/invoices/unknown/cancel", `{"reason":"a mistake"}`).status() == 404
    expect town.support("remaining") == "1100.00"

    expect town.cancel(load).status() == 200
    expect scenes.outcome_of(town.cancel(load)) == "409 already_cancelled"
  })
}

test "a cancellation spends a mistyped allowance, even if that's then corrected" {
  with_server(() => {
    town = set_up_prairie()
    small = town.report(town.oil("a", "2026-12-01", 500, 100))
    expect shares(town.report(town.oil("b", "2026-12-02", 2_000, 3_000))) == "1900.00 0.00 1100.00"
    set_policy(town.office, Policy { ..prairie_policy, base_dollars: 20_000 })
    expect town.all_shares()[1] == "1900.00 0.00 1100.00"

    expect town.cancel(small).status() == 200
    set_policy(town.office, prairie_policy)
    expect town.all_shares()[1] == "3000.00 0.00 0.00" and town.support("remaining") == "0.00"
  })
}

test "staff are told of an emergency that's resent with a corrected date, or has a mistyped year" {
  with_server(() => {
    town = set_up_cold_snap()
    first = town.report(Slip { ..town.emergency("A", 700), date: date("2027-01-04") })
    second = town.report(town.emergency("A", 700))
    expect first.status() == 201 and second.status() == 201
    expect town.outcome(Slip { ..town.emergency("B", 400), date: date("2026-01-05") }) == "201"
    expect town.doubts_listed() == [`A ["invoice_number_used"]`, `B ["no_policy"]`]
    expect town.office.get("/doubtful-invoices").json_at("invoices.0")
      == second.body.trim_suffix("}") + `,"doubts":["invoice_number_used"]}`

    expect shares(second) == "300.00 400.00 0.00"
    expect town.cancel(first).status() == 200
    expect town.all_shares()[1] == "700.00 0.00 0.00" and town.support("remaining") == "300.00"
    expect town.doubts_listed() == [`B ["no_policy"]`]
  })
}

test "only staff list the doubtful invoices" {
  with_server(() => {
    town = set_up_cold_snap()
    expect town.household.get("/doubtful-invoices").status() == 403
    expect town.supplier.get("/doubtful-invoices").status() == 403
    expect anonymous().get("/doubtful-invoices").status() == 401
  })
}

test "a load that's reported again under another number is paid, and doubtful while both stand" {
  with_server(() => {
    town = set_up_prairie()
    south = Town { ..town, supplier: add_supplier(town.office, "south") }
    first = town.report(town.oil("a", "2026-12-01", 500, 900))
    expect first.status() == 201 and town.outcome(town.oil("a.", "2026-12-01", 500, 900)) == "201"
    expect town.support("remaining") == "200.00"
    expect town.doubts_listed() == [`a. ["looks_repeated"]`]
    expect town.outcome(town.oil("a.", "2026-12-01", 500, 900)) == "200"

    third = south.report(town.oil("s", "2026-12-01", 500, 900))
    expect third.status() == 201 and shares(third) == "200.00 0.00 700.00"
    expect town.doubts_listed() == [`a. ["looks_repeated"]`, `s ["looks_repeated"]`]

    expect town.cancel(first).status() == 200
    expect town.doubts_listed() == [`s ["looks_repeated"]`]
    expect town.all_shares()[2] == "900.00 0.00 0.00"
    expect town.cancel(third).status() == 200 and town.doubts_listed().is_empty()
  })
}

test "a load only looks repeated if its details are the same, and that's its last doubt" {
  with_server(() => {
    town = set_up_prairie()
    load = town.oil("A", "2026-12-01", 500, 900)
    for slip in [
      load,
      Slip { ..load, invoice_number: "B", amount: 900.01 },
      Slip { ..load, invoice_number: "C", quantity: 500.001 },
      Slip { ..load, invoice_number: "D", date: date("2026-12-02") },
      Slip { ..load, invoice_number: "E", home_id: add_home(town.office, "2 River Road") },
    ] {
      expect town.outcome(slip) == "201"
    }

    expect town.doubts_listed().is_empty()
    expect town.outcome(Slip { ..load, invoice_number: "F", is_emergency: true }) == "201"
    expect town.doubts_listed() == [`F ["looks_repeated"]`]

    set_policy(town.office, Policy { ..prairie_policy, max_dollars_per_litre: 1.5 })
    expect town.doubts_listed().last() == `F ["price_too_high","looks_repeated"]`
  })
}

test "of two copies of a load that arrive together, both are accepted and the later is doubtful" {
  with_server(() => {
    town = set_up()
    set_policy(town.office, priced_policy)
    outcomes = simulate(
      only: [],
      () => tasks.map_index(2, i => town.outcome(town.oil("{i}", "2026-12-01", 500, 900))),
    )
    expect outcomes == ["201", "201"]
    later = town.office.get("/seasons/2026/invoices").text_at("invoices.1.invoice_number")
    expect town.doubts_listed() == ["{later} [\"looks_repeated\"]"]
  })
}
