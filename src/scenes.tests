// Steps that the scenes share. A scene runs the real server on a simulated network, disk and
// clock, starting on 2027-03-01.
import json
import server/scenarios { TestClient, anonymous, as_user }
import ./main
import ./policy { Policy }

pub fn with_server(scene: fn()) {
  scenarios.run(
    main.main,
    settings: ["ADMIN_NAME=admin", "ADMIN_PASSWORD=admin passphrase", "TIME_ZONE=America/Regina"],
    scene,
  )
}

pub fn log_in(name: Str) -> TestClient {
  login = json.object().put("name", name).put("password", "{name} passphrase").finish()
  as_user(name).with_login(anonymous().post("/login", login))
}

// Adds a home of 100 square metres, and returns its id.
pub fn add_home(office: TestClient, address: Str) -> Text {
  home = json.object().put("address", address).put("floor_area_m2", 100).finish()
  office.post("/homes", home).text_at("id")
}

pub fn set_policy(office: TestClient, terms: Policy) {
  expect office.put("/seasons/2026/policy", json.encode(terms)).status() == 200
}

// Records a day whose mean and low are both `celsius`.
pub fn record_day(office: TestClient, date: Str, celsius: Int) {
  day = json.object().put("date", date).put("mean_c", celsius).put("low_c", celsius).finish()
  expect office.post("/temperatures", `{"days":[DAY]}`.replace("DAY", day)).status() == 204
}
