import server/scenarios { anonymous }
import /src/scenes { add_home, log_in, set_up, with_server }

with scenarios

test "staff add a home, which needs an address and a real size" {
  with_server(() => {
    office = log_in("admin")
    home = `{"address":"1 River Road","floor_area_m2":92.5}`
    added = office.post("/homes", home)
    expect added.status() == 201 and added.json_at("floor_area_m2") == "92.5"
    expect anonymous().post("/homes", home).status() == 401
    expect office.post("/homes", home.replace("92.5", "0")).status() == 400
    expect office.post("/homes", home.replace("1 River Road", " ")).status() == 400
  })
}

test "staff list every home, a household its own, and a supplier just the addresses" {
  with_server(() => {
    town = set_up()
    _ = add_home(town.office, "2 River Road")
    expect town.office.get("/homes").json_at("homes.1.floor_area_m2") == "100.0"

    own = town.household.get("/homes")
    expect own.int_at("homes.size") == 1 and own.text_at("homes.0.id") == town.home_id

    addresses = town.supplier.get("/homes")
    expect addresses.int_at("homes.size") == 2 and not addresses.contains("floor_area_m2")
  })
}
