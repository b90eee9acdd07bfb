// What the council's top prices do to reports, and to the invoices that are on record.
import tasks
import server/scenarios { power_loss, start }
import /src/policy { Policy }
import /src/samples { date, plain_policy, priced_policy }
import /src/scenes {
  Slip, Town, numbers_listed, record_day, set_policy, set_up, shares, with_server,
}

with scenarios

fn set_up_prices() -> Town {
  town = set_up()
  set_policy(town.office, priced_policy)
  town
}

test "a report that's over the price costs nothing, and can be corrected under its number" {
  has_key = each(false, true)
  with_server(() => {
    var town = set_up_prices()
    if has_key {
      town.supplier = town.supplier.with_header("idempotency-key", "A")
    }

    mistake = town.report(town.oil("A", "2026-12-01", 500, 9_295, level_before: 100))
    expect scenes.outcome_of(mistake) == "409 price_too_high"
    expect mistake.text_at("message") == "The most that this delivery may cost is $929.50."
    expect numbers_listed(town.office) == "" and town.support("remaining") == "2000.00"
    expect town.office.get("/seasons/2026/homes/{town.home_id}/levels").int_at("levels.size") == 0

    expect town.outcome(town.oil("A", "2026-12-01", 500, 929.50)) == "201"
    expect town.doubts_listed().is_empty() and town.support("remaining") == "1070.50"
  })
}

test "the most that a delivery may cost is rounded up to a cent" {
  with_server(() => {
    town = set_up_prices()
    expect town.outcome(town.oil("A", "2026-12-01", 333.3, 619.62)) == "409 price_too_high"
    expect town.outcome(town.oil("B", "2026-12-01", 333.3, 619.61)) == "201"
  })
}

test "wood has its own limit until a policy leaves it out, and electricity has none" {
  with_server(() => {
    town = set_up_prices()
    expect town.outcome(town.wood("A", "2026-12-01", 2.5, 1_000.01)) == "409 price_too_high"
    expect town.outcome(town.wood("B", "2026-12-01", 2.5, 1_000)) == "201"
    power = Slip { ..town.bill("C", "2026-11-01", "2026-12-01"), quantity: 10, amount: 500 }
    expect town.outcome(power) == "201"

    set_policy(town.office, Policy { ..priced_policy, max_dollars_per_cord: none })
    dear = town.report(town.wood("D", "2026-12-01", 1, 900))
    expect dear.status() == 201 and shares(dear) == "500.00 0.00 400.00"
  })
}

test "the price is the last reason to refuse a report" {
  with_server(() => {
    town = set_up_prices()
    expect town.outcome(town.oil("A", "2026-12-01", 500, 900)) == "201"
    dear = town.oil("A", "2026-12-01", 500, 9_000)
    expect town.outcome(dear) == "409 already_recorded"
    expect town.outcome(Slip { ..dear, date: date("2026-12-02") }) == "409 invoice_number_used"
  })
}

test "a report goes by its own season's limit" {
  with_server(() => {
    town = set_up_prices()
    unlimited = Policy { ..priced_policy, max_dollars_per_litre: none, max_dollars_per_cord: none }
    set_policy(town.office, unlimited, season: 2025)
    expect town.outcome(town.oil("A", "2026-06-30", 500, 1_500)) == "201"
    expect town.outcome(town.oil("B", "2026-07-01", 500, 1_500)) == "409 price_too_high"
  })
}

test "a limit still applies after a restart" {
  with_server(() => {
    town = set_up_prices()
    power_loss()
    start([])
    expect town.outcome(town.oil("A", "2026-12-01", 500, 929.51)) == "409 price_too_high"
  })
}

test "the price only stops an emergency on a day that's known to have been safe" {
  with_server(() => {
    town = set_up_prices()
    record_day(town.office, "2027-01-05", -42)
    record_day(town.office, "2027-01-06", -12)
    expect shares(town.report(town.emergency("A", 9_295))) == "2000.00 7295.00 0.00"
    safe = Slip { ..town.emergency("B", 9_295), date: date("2027-01-06") }
    expect town.outcome(safe) == "409 price_too_high"
    unknown = town.report(Slip { ..town.emergency("A", 1_000), date: date("2027-01-07") })
    expect unknown.status() == 201 and shares(unknown) == "0.00 1000.00 0.00"
    doubts: List<Text> = [`A ["price_too_high"]`, `A ["invoice_number_used","price_too_high"]`]
    expect town.doubts_listed() == doubts

    // It stands until staff cancel it, even once its day turns out to have been safe.
    record_day(town.office, "2027-01-07", -12)
    expect town.all_shares()[1] == "0.00 0.00 1000.00" and town.doubts_listed() == doubts
  })
}

test "an invoice on record stands, but is doubtful for as long as it's over the price" {
  with_server(() => {
    town = set_up()
    unlimited = Policy { ..priced_policy, max_dollars_per_litre: none, max_dollars_per_cord: none }
    set_policy(town.office, unlimited)
    first = town.report(town.oil("A", "2026-12-01", 500, 1_000))
    set_policy(town.office, priced_policy)
    expect town.all_shares()[0] == "1000.00 0.00 0.00"
    expect town.doubts_listed() == [`A ["price_too_high"]`]
    again = town.report(town.oil("A", "2026-12-01", 500, 1_000))
    expect again.status() == 200 and again.body == first.body

    set_policy(town.office, Policy { ..priced_policy, max_dollars_per_litre: 2 })
    expect town.doubts_listed().is_empty()
    set_policy(town.office, Policy { ..priced_policy, max_dollars_per_litre: 1.999 })
    expect town.doubts_listed() == [`A ["price_too_high"]`]
    expect town.cancel(first).status() == 200 and town.doubts_listed().is_empty()
  })
}

test "a report that arrives along with a limit is either refused or doubtful" {
  with_server(() => {
    town = set_up()
    outcomes = simulate(only: [], () => tasks.map_index(2, i => {
      if i == 0 { return town.outcome(town.oil("A", "2026-12-01", 500, 1_000)) }
      set_policy(town.office, priced_policy)
      ""
    }))

    if outcomes[0] == "201" {
      expect town.doubts_listed() == [`A ["price_too_high"]`]
    } else {
      expect outcomes[0] == "409 price_too_high" and numbers_listed(town.office) == ""
    }
  })
}

test "a change to just the limits doesn't divide a waiting emergency again" {
  with_server(() => {
    town = set_up()
    expect shares(town.report(town.emergency("A", 4_500))) == "4000.00 500.00 0.00"
    larger = `{"address":"1 River Road","floor_area_m2":200}`
    expect town.office.put("/homes/{town.home_id}", larger).status() == 200

    oil_limited = Policy { ..plain_policy, max_dollars_per_litre: 2 }
    wood_limited = Policy { ..plain_policy, max_dollars_per_cord: 400 }
    for terms in [oil_limited, oil_limited, wood_limited, plain_policy] {
      set_policy(town.office, terms)
      expect town.all_shares()[0] == "4000.00 500.00 0.00"
    }

    // A change to anything else does, and so does saving a policy again that has no limits.
    set_policy(town.office, each(Policy { ..oil_limited, hardship_budget: 9 }, plain_policy))
    expect town.all_shares()[0] == "4500.00 0.00 0.00"
  })
}
