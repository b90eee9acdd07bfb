import json
import server/scenarios { kill, start }
import /src/samples { plain_policy, priced_policy }
import /src/scenes { log_in, set_policy, with_server }

with scenarios

test "each season has its own policy" {
  with_server(() => {
    office = log_in("admin")
    set_policy(office, plain_policy)
    expect json.decode<Policy>(office.get("/seasons/2026/policy").body) == plain_policy
    expect office.get("/seasons/2027/policy").status() == 404
  })
}

test "a policy that would pay less for more cold is refused" {
  with_server(() => {
    backwards = json.encode(plain_policy).replace("0.005000", "-0.005")
    expect log_in("admin").put("/seasons/2026/policy", backwards).status() == 400
  })
}

test "a policy shows its price limits, if it has any, and keeps them over a restart" {
  with_server(() => {
    office = log_in("admin")
    set_policy(office, plain_policy)
    expect not office.get("/seasons/2026/policy").contains("max_dollars")

    set_policy(office, priced_policy)
    kill()
    start([])
    shown = office.get("/seasons/2026/policy")
    expect shown.json_at("max_dollars_per_litre") == "1.859"
    expect shown.json_at("max_dollars_per_cord") == "400.000"
  })
}

test "a price limit is from 0.001 to 100,000, with at most three decimals" {
  limit = each("1.859", "400.000")
  with_server(() => {
    (office, terms) = (log_in("admin"), json.encode(priced_policy))
    for good in ["0.001", "100000", limit] {
      expect office.put("/seasons/2026/policy", terms.replace(limit, good)).status() == 200
    }

    for bad in ["0", "-1", "1.8591", "100000.001"] {
      expect office.put("/seasons/2026/policy", terms.replace(limit, bad)).status() == 400
    }

    expect office.get("/seasons/2026/policy").body == terms
  })
}
