import server/scenarios
import /src/scenes { add_home, add_household, record_day, set_up, with_server }

with scenarios

test "a household's allowance follows the cold and the size of the home" {
  with_server(() => {
    town = set_up()
    expect town.support("allowance") == "4000.00"

    record_day(town.office, "2027-01-05", -42)
    record_day(town.office, "2026-01-05", -42)  // That's another season.
    expect town.support("allowance") == "4020.00"
    expect town.support("allowance_in_normal_winter") == "4000.00"
    expect town.support("degree_days") == "7340.0" and town.support("days_with_readings") == "1"

    larger = `{"address":"1 River Road","floor_area_m2":200}`
    expect town.office.put("/homes/{town.home_id}", larger).status() == 200
    expect town.support("allowance") == "7690.00"
  })
}

test "only the household and staff see a home's support" {
  with_server(() => {
    town = set_up()
    neighbour = add_household(town.office, "bo", add_home(town.office, "2 River Road"))
    path = "/seasons/2026/homes/{town.home_id}/support"
    expect town.office.get(path).status() == 200
    expect neighbour.get(path).status() == 404 and town.supplier.get(path).status() == 404
    expect town.household.get(path.replace("/2026/", "/2025/")).contains("no_policy")
  })
}
