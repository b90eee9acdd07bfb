import tasks
import server/rules
import server/saved_state
import server/scenarios { TestClient, anonymous, power_loss, start }
import server/store
import /src/main
import /src/samples { flat_policy }
import /src/scenes {
  Slip, add_home, add_supplier, log_in, outcome_of, set_policy, set_up, with_server,
}

with scenarios

test "staff add a home, which needs an address and a real size" {
  with_server(() => {
    office = log_in("admin")
    home = `{"address":"1 River Road","floor_area_m2":92.5}`
    added = office.post("/homes", home)
    expect added.status() == 201 and added.json_at("floor_area_m2") == "92.5"
    expect anonymous().post("/homes", home).status() == 401
    expect office.post("/homes", home.replace("92.5", "0")).status() == 400
    expect office.post("/homes", home.replace("1 River Road", " ")).status() == 400
  })
}

test "staff list every home, a household its own, and a supplier just the addresses" {
  with_server(() => {
    town = set_up()
    _ = add_home(town.office, "2 River Road")
    expect town.office.get("/homes").json_at("homes.1.floor_area_m2") == "100.0"

    own = town.household.get("/homes")
    expect own.int_at("homes.size") == 1 and own.text_at("homes.0.id") == town.home_id

    addresses = town.supplier.get("/homes")
    expect addresses.int_at("homes.size") == 2 and not addresses.contains("floor_area_m2")
  })
}

fn form(address: Str, area: Int) -> Text {
  json.object().put("address", address).put("floor_area_m2", area).finish()
}

fn try_adding(office: TestClient, address: Str) -> Text {
  outcome_of(office.post("/homes", form(address, 100)))
}

fn try_correcting(office: TestClient, id: Str, address: Str, area: Int = 100) -> Text {
  outcome_of(office.put("/homes/{id}", form(address, area)))
}

test "a home can't be given another's address, in any case or spacing" {
  with_server(() => {
    office = log_in("admin")
    first = add_home(office, "9 Lake Road")
    expect try_adding(office, " 9 LAKE road ") == "409 address_used"

    unit = add_home(office, "9 Lake Road, unit B")
    before = office.get("/homes").body
    expect try_correcting(office, unit, "9 lake road", 50) == "409 address_used"
    expect office.put("/homes/nowhere", form("9 Lake Road", 50)).status() == 404
    expect office.get("/homes").body == before

    expect try_correcting(office, first, "9 LAKE ROAD", 120) == "200"
    expect try_correcting(office, first, "11 Lake Road") == "200"
    expect try_adding(office, "9 Lake Road") == "201"

    power_loss()
    start([])
    expect try_adding(office, "11 lake road") == "409 address_used"
  })
}

test "of several clerks who give out one address at once, just one succeeds" {
  with_server(() => {
    office = log_in("admin")
    id = add_home(office, "1 River Road")
    outcomes = simulate(only: [], () => tasks.map_index(3, i => {
      if i > 0 { return try_adding(office, "9 Lake Road") }
      try_correcting(office, id, "9 Lake Road")
    }))

    expect outcomes.count(outcome => outcome == "409 address_used") == 2
    expect office.get("/homes").body.count("9 Lake Road") == 1
  })
}

table Spelling | typed: Str       | meant: Int {
  plain        | "9 Lake Road"    | 1
  loud         | " 9 LAKE ROAD  " | 1
  short        | "9 Lake Rd"      | 2
  accented     | "2 Île Verte"    | 3
  lower        | "2 île verte"    | 3
}

// An entry corrects one of the homes so far, or else adds one.
data Entry { corrects: u8?, address: Spelling }
type Entries = List<Entry> where it.size <= 12

test "an address is refused just when another home has it" (entries: Entries) {
  set_time_limit(120s)
  with_server(() => {
    office = log_in("admin")
    var addresses = Map<Text, Spelling>()
    for entry in entries {
      own = addresses.keys().get(entry.corrects.map(choice => Int(choice) % 3) else -1)
      sent = form(entry.address.typed, 100)
      reply = if own is some(id) {
        office.put("/homes/{id}", sent)
      } else {
        office.post("/homes", sent)
      }

      if addresses.any((id, address) => id != own and address.meant == entry.address.meant) {
        expect outcome_of(reply) == "409 address_used"
      } else {
        expect reply.status() == if own is none { 201 } else { 200 }
        addresses[reply.text_at("id")] = entry.address
      }

      listed = json.decode<Homes>(office.get("/homes").body).homes
      expect listed.map(home => home.address) == addresses.map((_, address) => "{address.typed}")
    }
  })
}

// The register as it was saved while homes could share an address.
type OldState { homes: store.Table<Text, Home> = store.Table() }
OldState is store.Tables

OldState is saved_state.Stored {
  keeps_members = true
  fn rules(_before: OldState, _after: OldState, edit _tx: saved_state.Tx) {}
}

fn save_one_address_twice() {
  old_database = saved_state.Database<OldState>.new()
  with saved_state.Store = old_database.open() {
    old_database.change(rules.no_caller(), (state, _) => {
      for id in ["a", "b"] {
        state.homes.insert(id, Home { address: "9 Lake Road", floor_area_m2: 100 })
      }
    })
  }
}

fn either_build() -> u8 {
  if Env.get("ADMIN_NAME") is not none { return main.main() }
  save_one_address_twice() catch _ { return 1 }
  0
}

test "homes that already share an address keep it, and each its own allowance" {
  scenarios.run(either_build, autostart: false, scene: () => {
    expect scenarios.run_command("").exit_code == 0
    start(["ADMIN_NAME=admin", "ADMIN_PASSWORD=admin passphrase"])
    office = log_in("admin")
    set_policy(office, flat_policy)
    supplier = add_supplier(office, "north")
    for id in ["a", "b"] {
      slip = Slip { invoice_number: id, home_id: id, amount: 900 }
      expect supplier.post("/deliveries", json.encode(slip)).status() == 201
      expect try_correcting(office, id, "9 Lake Road", 120) == "200"
      expect try_correcting(office, id, "9 LAKE ROAD ", 80) == "200"
      expect office.get("/seasons/2026/homes/{id}/support").json_at("remaining") == "100.00"
    }

    expect try_adding(office, "9 Lake Road") == "409 address_used"
    expect try_correcting(office, "a", "11 Lake Road") == "200"
    expect try_correcting(office, "a", "9 Lake Road") == "409 address_used"
  })
}
