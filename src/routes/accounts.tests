import tasks
import server/scenarios { TestClient, anonymous, checkpoint, send_sigterm, start }
import /src/scenes { add_home, add_household, add_supplier, log_in, open_account, with_server }

with scenarios

test "staff open accounts for households and suppliers, but not for other staff" {
  with_server(() => {
    expect open_account(log_in("admin"), "clerk", `{"role":"staff"}`).status() == 201
    clerk = log_in("clerk")
    ann = add_household(clerk, "ann", add_home(clerk, "1 River Road"))
    _ = add_supplier(clerk, "north")
    accounts = json.decode<Accounts>(clerk.get("/accounts").body).accounts
    expect accounts.map(one => one.access) is [:admin, :staff, :household(_), :supplier(_)]

    expect open_account(clerk, "bo", `{"role":"staff"}`).status() == 403
    expect open_account(clerk, "bo", `{"role":"admin"}`).status() == 403
    expect open_account(clerk, "bo", `{"role":"household","home_id":"none"}`).status() == 400
    expect open_account(ann, "bo", `{"role":"supplier","business":"Bo"}`).status() == 403

    admin = "/accounts/{accounts[0].id}"
    expect clerk.delete(admin).status() == 403
    expect clerk.put("{admin}/password", `{"password":"taken over"}`).status() == 403
  })
}

test "a reset password or a closed account ends its sessions" {
  with_server(() => {
    office = log_in("admin")
    id = open_account(office, "north", `{"role":"supplier","business":"North"}`).text_at("id")
    first_session = log_in("north")
    expect office.put("/accounts/{id}/password", `{"password":"north passphrase"}`).status() == 204
    expect first_session.get("/seasons/2026/temperatures").status() == 401

    second_session = log_in("north")
    expect second_session.get("/seasons/2026/temperatures").status() == 200
    expect office.delete("/accounts/{id}").status() == 204
    expect second_session.get("/seasons/2026/temperatures").status() == 401
  })
}

test "people replace the password that staff gave them" {
  with_server(() => {
    north = add_supplier(log_in("admin"), "north")
    change = `{"old_password":"north passphrase","new_password":"known to me alone"}`
    expect north.post("/password", change).status() == 200
    expect anonymous().post("/login", `{"name":"north","password":"known to me alone"}`).status()
      == 200
    expect anonymous().post("/login", `{"name":"north","password":"north passphrase"}`).status()
      == 401
  })
}

fn restart_with_admin(name: Str) -> TestClient {
  start(["ADMIN_NAME={name}", "ADMIN_PASSWORD={name} passphrase"])
  log_in(name)
}

test "an admin who leaves can be shut out, even the first one" {
  with_server(() => {
    first = log_in("admin")
    id = open_account(first, "deputy", `{"role":"admin"}`).text_at("id")
    (deputy, first_id) = (log_in("deputy"), first.get("/accounts").text_at("accounts.0.id"))
    expect deputy.delete("/accounts/{first_id}").status() == 403
    expect first.delete("/accounts/{id}").status() == 204
    expect deputy.get("/homes").status() == 401

    expect first.delete("/accounts/{first_id}").status() == 403  // That would leave no admin.
    expect restart_with_admin("successor").delete("/accounts/{first_id}").status() == 204
    expect first.get("/homes").status() == 401
  })
}

fn restart_warns(name: Str) -> Bool {
  send_sigterm()
  since = checkpoint()
  start(["ADMIN_NAME={name}", "ADMIN_PASSWORD={name} passphrase"])
  since.was_logged("no working admin has the admin's name")
}

test "a restart only warns if no working admin has the name in the settings" {
  with_server(() => {
    expect not restart_warns("admin")
    first = log_in("admin")
    first_id = first.get("/accounts").text_at("accounts.0.id")

    expect open_account(first, "clerk", `{"role":"staff"}`).status() == 201
    expect restart_warns("clerk")
    expect log_in("clerk").get("/accounts").text_at("accounts.1.access.role") == "staff"

    expect not restart_warns("successor") and not restart_warns("successor")
    expect log_in("successor").delete("/accounts/{first_id}").status() == 204
    expect restart_warns("admin")
  })
}

test "an admin who was added through the API works, even under an email address" {
  with_server(() => {
    expect open_account(log_in("admin"), "pat@example.com", `{"role":"admin"}`).status() == 201
    expect not restart_warns("pat@example.com")
  })
}

table Name | typed: Str {
  first    | "admin"
  loud     | "ADMIN"
  other    | "pat"
  address  | "pat@example.com"
}

type Turnover = restart(Name) | open(Name, is_admin: Bool) | close(Name)
type Turnovers = List<Turnover> where it.size <= 6

test "whoever has come and gone, a start warns just when no admin has its name" (steps: Turnovers) {
  set_time_limit(120s)
  with_server(() => {
    var office = log_in("admin")
    for number, step in steps {
      match step {
        :restart(name) => for _ in 0..2 {
          expect restart_warns(name.typed) == (account_of(office, name)?.access is not some(:admin))
        }
        :open(name, is_admin) => {
          access = if is_admin { `{"role":"admin"}` } else { `{"role":"staff"}` }
          _ = open_account(office, name.typed, access)
        }
        :close(name) => if account_of(office, name) is some(account) {
          office = restart_with_admin("successor{number}")
          expect office.delete("/accounts/{account.id}").status() == 204
        }
      }
    }
  })
}

fn account_of(office: TestClient, name: Name) -> AccountView? {
  accounts = json.decode<Accounts>(office.get("/accounts").body).accounts
  accounts.first_where(account => account.name.equals_no_case_ascii(name.typed))
}

type Arrival = household | supplier | staff | admin | admin_from_settings
type Arrivals = List<Arrival> where it.size <= 5

test "however accounts came to be, a new admin from the settings can close them all" (
  arrivals: Arrivals,
) {
  set_time_limit(120s)
  with_server(() => {
    var office = log_in("admin")
    var people: List<TestClient> = [office]
    for number, arrival in arrivals {
      name = "person{number}"
      match arrival {
        :household => _ = add_household(office, name, add_home(office, "{number} River Road"))
        :supplier => _ = add_supplier(office, name)
        :staff | :admin =>
          _ = open_account(office, name, json.object().put("role", arrival.name).finish())
        :admin_from_settings => office = restart_with_admin(name)
      }

      people.push(log_in(name))
    }

    successor = restart_with_admin("successor")
    for account in json.decode<Accounts>(successor.get("/accounts").body).accounts {
      if account.name == "successor" { continue }
      expect successor.delete("/accounts/{account.id}").status() == 204
    }

    for person in people { expect person.get("/homes").status() == 401 }
  })
}

test "a supplier isn't listed as staff while their account is being opened" {
  with_server(() => {
    office = log_in("admin")
    _ = simulate(only: [], () => tasks.map_index(2, i => {
      if i == 0 {
        _ = open_account(office, "north", `{"role":"supplier","business":"North"}`)
      } else {
        for _ in 0..10 { expect not office.get("/accounts").contains("staff") }
      }
    }))
  })
}
