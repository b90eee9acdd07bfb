// Steps that the scripts share. A script starts in an empty folder, with the built server's path in
// PROGRAM, a free port in PORT, and its address in URL.
import exec
import json
import settings
import web

const policy = `{"base_dollars":BASE,"dollars_per_m2_degree_day":0.005,"hardship_budget":1000,"dangerous_cold_c":-30,"normal_means_c":[-2,-2,-2,-2,-2,-2,-2,-2,-2,-2,-2,-2]}`

// `memory` is the server's memory limit, such as "112M".
pub fn start(memory: Setting? = none) -> exec.Child {
  program = settings.program("PROGRAM") else panic("PROGRAM isn't set")
  var options = exec.Start {
    output: :pipe,
    overrides: exec.any_environment(),
    settings: [
      exec.EnvVar { name: "ADMIN_NAME", value: "admin" },
      exec.EnvVar { name: "ADMIN_PASSWORD", value: "a long passphrase" },
    ],
  }

  if memory is some(limit) {
    options.settings.push(exec.EnvVar { name: "STET_MEMORY", value: limit })
  }

  :started(server) = exec.start(program, options) else panic("the server didn't start")
  if Exec.stream(server, :output)?.next() is none { panic("the server never said it was ready") }
  server
}

pub fn stop(take server: exec.Child) {
  if exec.stop(server, :term, 10s) is not :exited(0) { panic("the server didn't stop cleanly") }
}

pub fn post(client: web.Client, path: Url, body: json.Whole) -> json.Doc {
  json.parse(client.post_json<json.RawJson>(path, body).text())
}

pub fn log_in(url: Url, name: Str) -> web.Client {
  var client = web.Client { site: web.site(url) }
  login = json.object().put("name", name).put("password", "a long passphrase").finish()
  client.auth = web.bearer_from_secret(post(client, "/login", login).at("token").text(), url)
  client
}

pub fn set_policy(office: web.Client, base_dollars: Int) {
  terms = policy.replace("BASE", "{base_dollars}")
  _ = office.request("/seasons/2025/policy", web.Request { method: "PUT", body: :json(terms) })
}

// Sets a policy for 2025, and opens an account for the supplier "north".
pub fn set_up_season(office: web.Client) {
  set_policy(office, base_dollars: 350)

  // The longest name makes the largest invoices, which fill the memory soonest.
  access = json.object().put("role", "supplier").put("business", "N".repeat(200))
  account = json.object().put("name", "north").put("password", "a long passphrase")
  _ = post(office, "/accounts", account.object("access", access).finish())
}

pub fn add_home(office: web.Client, number: Int) -> Text {
  home = json.object().put("address", "{number} River Road").put("floor_area_m2", 100).finish()
  post(office, "/homes", home).at("id").text()
}
