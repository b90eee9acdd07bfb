import server/scenarios { anonymous }
import /src/scenes { log_in, with_server }

with scenarios

test "staff add a home, which needs an address and a real size" {
  with_server(() => {
    office = log_in("admin")
    home = `{"address":"1 River Road","floor_area_m2":92.5}`
    added = office.post("/homes", home)
    expect added.status() == 201 and added.json_at("floor_area_m2") == "92.5"
    expect anonymous().post("/homes", home).status() == 401
    expect office.post("/homes", home.replace("92.5", "0")).status() == 400
    expect office.post("/homes", home.replace("1 River Road", " ")).status() == 400
  })
}
