// These tests compare all that an outsider is sent, with a secret and without it.
import server/scenarios { TestClient, anonymous }
import server/two_worlds
import ./samples { date }
import ./scenes { Slip, Town, add_home, add_household, add_supplier, log_in, set_up, with_server }

with scenarios

fn add_neighbour(town: Town) -> Town {
  home_id = add_home(town.office, "2 River Road")
  Town { ..town, home_id, household: add_household(town.office, "bo", home_id) }
}

// Follows the cursors, one invoice at a time, and returns how many pages there were.
fn count_pages(client: TestClient) -> Int {
  var page = client.get("/seasons/2026/invoices?limit=1"), count = 1
  while page.contains(`"next"`) {
    page = client.get("/seasons/2026/invoices?limit=1&from={page.text_at("next")}")
    count += 1
    expect count <= 10  // or the cursors are going round in a circle
  }

  count
}

fn paths(home_ids: [Str]) -> List<Text> {
  var found: List<Text> = ["/homes", "/doubtful-invoices"]
  for season in [2025, 2026] {
    for view in [
      "invoices", "invoices?limit=1", "invoices?limit=2", "policy", "temperatures", "hardship-fund",
      "repairs",
    ] {
      found.push("/seasons/{season}/{view}")
    }

    for id in home_ids {
      for view in ["support", "heat", "levels"] {
        found.push("/seasons/{season}/homes/{id}/{view}")
      }
    }
  }

  found
}

fn replies(client: TestClient, asked: [Text]) -> List<Text> {
  asked.map(path => {
    reply = client.get(path)
    "{reply.status()} {reply.body}"
  })
}

test "nothing that happens to a home changes what its neighbour is sent" {
  with_server(() => {
    ann = set_up()
    bo = add_neighbour(ann)
    _ = bo.report(bo.slip("1", 3_000))
    bo.enter(:oil, "2027-01-05", 70)
    mistake = ann.report(ann.slip("2", 700))
    _ = bo.report(bo.emergency("3", 3_000))
    asked = paths([ann.home_id, bo.home_id])
    before = replies(bo.household, asked)

    expect ann.cancel(mistake).status() == 200
    slips = [
      Slip { ..ann.slip("4", 900), fuel: :wood, level_before: 3 },
      Slip { ..ann.emergency("5", 900), date: date("2026-06-30") },
      ann.emergency("6", 9_000),
    ]
    for slip in slips { expect ann.report(slip).status() == 201 }
    ann.enter(:oil, "2027-01-05", 40)
    larger = `{"address":"1 Lake Road","floor_area_m2":200}`
    expect ann.office.put("/homes/{ann.home_id}", larger).status() == 200

    expect replies(bo.household, asked) == before
    expect replies(bo.household, paths([ann.home_id])) == replies(bo.household, paths(["nowhere"]))
  })
}

// two_worlds doesn't finish making up requests for paths with three inputs. So each scene sends
// these with `try_levels`, and their replies are compared like its others.
const level_writes: [Str] = [
  "PUT /homes/:id/levels/:fuel/:date",
  "DELETE /homes/:id/levels/:fuel/:date",
]

fn try_levels(client: TestClient, home_ids: [Str]) {
  for id in home_ids {
    _ = client.put("/homes/{id}/levels/oil/2027-01-05", `{"quantity":1}`)
    _ = client.delete("/homes/{id}/levels/oil/2027-01-05")
  }
}

// This town has no policy, and so no daily heat. two_worlds tries each word of a reply in each
// input, and doesn't finish with a season's 365 dates. The test above covers support and heat.
test "a household can't tell that another home exists, even from its pages" {
  set_time_limit(120s)
  two_worlds.run(with_server, except: level_writes, scene: worlds => {
    office = log_in("admin")
    home_id = add_home(office, "1 River Road")
    (supplier, household) = (add_supplier(office, "north"), add_household(office, "ann", home_id))
    ann = Town { office, supplier, household, home_id }
    _ = ann.report(ann.emergency("1", 3_000))
    hidden = worlds.secretly(owner: office, outsiders: [household, anonymous()], () => {
      ann.report(Slip { ..ann.emergency("2", 3_000), home_id: add_home(office, "2 River Road") })
    })

    _ = ann.report(ann.emergency("3", 3_000))
    expect count_pages(household) == 2
    try_levels(household, [home_id, hidden.text_at("home_id")])
    worlds.also_get(paths([home_id, hidden.text_at("home_id")]))
  })
}

// The second supplier's invoices for the shared home are for $0, since shares do tell how much of
// its allowance was left. The next test shows that.
test "a supplier can't tell what another supplier invoiced, even with the same numbers" {
  set_time_limit(120s)
  two_worlds.run(with_server, except: level_writes, scene: worlds => {
    north = set_up()
    south = Town { ..north, supplier: add_supplier(north.office, "south") }
    next_door = add_neighbour(south)
    _ = south.report(south.slip("1", 0))
    _ = worlds.secretly(owner: north.supplier, outsiders: [south.supplier], () => {
      _ = north.report(north.slip("2", 700))
      north.report(north.emergency("3", 900))
    })

    expect south.report(south.slip("2", 0)).status() == 201
    expect next_door.report(next_door.slip("3", 5_000)).status() == 201
    expect next_door.report(next_door.slip("2", 0)).contains("invoice_number_used")
    expect count_pages(south.supplier) == 3
    try_levels(south.supplier, [north.home_id, next_door.home_id])
    worlds.also_get(paths([north.home_id, next_door.home_id]))
  })
}

test "a supplier's own shares show what other invoices left of the allowance" {
  with_server(() => {
    north = set_up()
    south = Town { ..north, supplier: add_supplier(north.office, "south") }
    _ = north.report(north.slip("1", 700))
    expect scenes.shares(south.report(south.slip("1", 5_000))) == "3300.00 0.00 1700.00"
  })
}
