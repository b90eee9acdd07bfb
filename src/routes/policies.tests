import json
import server/scenarios
import /src/samples { plain_policy }
import /src/scenes { log_in, set_policy, with_server }

with scenarios

test "each season has its own policy" {
  with_server(() => {
    office = log_in("admin")
    set_policy(office, plain_policy)
    expect json.decode<Policy>(office.get("/seasons/2026/policy").body) == plain_policy
    expect office.get("/seasons/2027/policy").status() == 404
  })
}

test "a policy that would pay less for more cold is refused" {
  with_server(() => {
    backwards = json.encode(plain_policy).replace("0.005000", "-0.005")
    expect log_in("admin").put("/seasons/2026/policy", backwards).status() == 400
  })
}
