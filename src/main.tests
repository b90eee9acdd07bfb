// These tests find every route by themselves, including any that's added later.
import server/access_test { Customer }
import server/request_search
import server/scenarios
import ./samples { date, plain_policy }
import ./scenes {
  Slip, Town, add_home, add_household, add_supplier, log_in, record_day, set_policy, with_server,
}

// A customer is one household. Its allowance is spent, so that the next invoice has an excess.
fn set_up_home(name: Str) -> Town {
  office = log_in("admin")
  set_policy(office, plain_policy)
  record_day(office, "2027-01-05", -20)
  home_id = add_home(office, "{name} Road")
  household = add_household(office, name, home_id)
  town = Town { office, household, home_id, supplier: add_supplier(office, "{name}-driver") }
  power = Slip {
    ..town.slip("{name} 1", 3_900),
    fuel: :electricity,
    period_start: date("2026-12-06"),
  }

  expect town.report(power).status() == 201
  wood = Slip { ..town.slip("{name} 3", 50), fuel: :wood, level_before: 2 }
  expect town.report(wood).status() == 201
  town.enter(:oil, "2026-12-01", 300)
  town.enter(:wood, "2026-12-01", 3)
  expect town.report(town.emergency("{name} 2", 500)).status() == 201
  town
}

fn set_up_customer(name: Str) -> Customer {
  town = set_up_home(name)
  Customer {
    people: [town.household],
    staff: [town.office, town.supplier],
    staff_only: [
      "/accounts/*",
      "POST /homes",
      "PUT /homes/:id",
      "PUT /seasons/:season/policy",
      "/temperatures",
      "/deliveries",
      "/invoices/*",
      "/doubtful-invoices",
      "/seasons/:season/settle",
      "/seasons/:season/hardship-fund",
      "/seasons/:season/repairs",
    ],
    refused: [
      (town.supplier, "POST PUT DELETE /* except /deliveries /login /logout /password"),
      (town.supplier, "/accounts/*"),
      (town.supplier, "/doubtful-invoices"),
      (town.supplier, "/seasons/:season/homes/*"),
      (town.supplier, "/seasons/:season/hardship-fund"),
      (town.supplier, "/seasons/:season/repairs"),
    ],
  }
}

test "each route keeps households apart" with scenarios {
  set_time_limit(5m)
  access_test.run(with_server, set_up_customer, [
    :shared("GET /seasons/:season/policy"),
    :shared("GET /seasons/:season/temperatures"),
  ])
}

test "no sequence of requests breaks a rule" (seed: request_search.Seed) with scenarios {
  set_time_limit(5m)
  request_search.run(with_server, seed, set_up_customer)
}
