import tasks
import server/scenarios { Reply, anonymous }
import /src/policy { Policy }
import /src/samples { flat_policy }
import /src/scenes { Town, set_policy, set_up_cold_snap, shares, with_server }
import /src/units { Amount }

with scenarios

fn set_base(town: Town, base_dollars: Amount) {
  set_policy(town.office, Policy { ..flat_policy, base_dollars })
}

fn settle(town: Town) -> Text {
  reply = town.office.post("/seasons/2026/settle", "")
  expect reply.status() == 200
  reply.json_at("moved")
}

// An entry of `moved`, as JSON.
fn moved(reported: Reply, from_household: Str, from_hardship_fund: Str) -> Text {
  `{"invoice_id":ID,"home_id":HOME,"from_household":OWN,"from_hardship_fund":FUND}`
    .replace("ID", reported.json_at("id"))
    .replace("HOME", reported.json_at("home_id"))
    .replace("OWN", from_household)
    .replace("FUND", from_hardship_fund)
}

test "a raised allowance refunds nothing until staff settle, and is never taken back" {
  with_server(() => {
    town = set_up_cold_snap()
    a = town.report(town.emergency("A", 1_200))
    b = town.report(town.slip("B", 300))
    c = town.report(town.slip("C", 400))
    set_base(town, 1_500)
    expect town.all_shares() == ["1000.00 200.00 0.00", "0.00 0.00 300.00", "0.00 0.00 400.00"]
    expect town.support("remaining") == "500.00"

    expect settle(town) == "[{moved(b, "300.00", "0.00")},{moved(c, "200.00", "0.00")}]"
    expect town.all_shares() == ["1000.00 200.00 0.00", "300.00 0.00 0.00", "200.00 0.00 200.00"]
    expect settle(town) == "[]"

    set_base(town, 2_000)
    expect settle(town) == "[{moved(a, "0.00", "200.00")},{moved(c, "200.00", "0.00")}]"
    expect town.support("remaining") == "100.00"

    set_base(town, 1_000)
    expect settle(town) == "[]" and town.support("remaining") == "0.00"
    expect town.all_shares() == ["1200.00 0.00 0.00", "300.00 0.00 0.00", "400.00 0.00 0.00"]
  })
}

test "settling gives back what a late reading adds to the allowance" {
  with_server(() => {
    town = set_up_cold_snap()
    var terms = Policy { ..flat_policy, base_dollars: 0, dollars_per_m2_degree_day: 0.002 }
    terms.normal_means_c = [-2, 18, 18, 18, 18, 18, 18, 18, 18, 18, 18, 18]
    set_policy(town.office, terms)
    expect town.support("allowance") == "139.40"
    expect shares(town.report(town.slip("A", 200))) == "139.40 0.00 60.60"

    late = `{"days":[{"date":"2027-01-07","mean_c":-32,"low_c":-36}]}`
    expect town.office.post("/temperatures", late).status() == 204
    expect town.support("remaining") == "6.00"
    _ = settle(town)
    expect town.all_shares() == ["145.40 0.00 54.60"]
  })
}

test "only staff settle, and only a season that has a policy" {
  with_server(() => {
    town = set_up_cold_snap()
    for client in [town.household, town.supplier] {
      expect client.post("/seasons/2026/settle", "").status() == 403
    }

    expect anonymous().post("/seasons/2026/settle", "").status() == 401
    refusal = town.office.post("/seasons/2025/settle", "")
    expect refusal.status() == 409 and refusal.text_at("error") == "no_policy"
  })
}

test "settlements, a cancellation and a delivery that arrive together spend each dollar once" {
  with_server(() => {
    town = set_up_cold_snap()
    mistake = town.report(town.slip("A", 200))
    for slip in [town.slip("B", 1_300), town.emergency("C", 600)] { _ = town.report(slip) }
    set_base(town, 1_500)
    _ = simulate(only: [], () => tasks.map_index(4, i => match i {
      0 => expect town.cancel(mistake).status() == 200
      1 => expect town.report(town.emergency("D", 100)).status() == 201
      else => _ = settle(town)
    }))

    expect town.support("paid") == `{"allowance":1500.00,"hardship_fund":500.00,"household":0.00}`
  })
}
