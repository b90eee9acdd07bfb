import server/scenarios
import /src/scenes { set_up_prairie, with_server }

with scenarios

test "logging out ends just that session" {
  with_server(() => {
    _ = set_up_prairie()
    (first, second) = (scenes.log_in("north"), scenes.log_in("north"))
    expect first.post("/logout", "").status() == 204
    expect first.get("/homes").status() == 401 and second.get("/homes").status() == 200
  })
}
