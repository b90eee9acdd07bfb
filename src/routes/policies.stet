// The council's policy for each season.
import error
import server/http { Request, Response, SignedIn, Staff }
import server/verbs { Verbs }
import /src/calendar { Season }
import /src/ledger/emergencies
import /src/policy { Policy }
import /src/state { database }

pub fn add_routes(edit router: http.Router<Text>) {
  router.read("GET /seasons/:season/policy", show)

  // allow(mass-assignment): staff set every field of a policy
  router.write("PUT /seasons/:season/policy", set)
}

fn show(_: SignedIn<Text>, season: Season) -> Policy {
  error.found(database.state().policies.get(season))
}

fn set(staff: Staff<Text>, request: Request, season: Season, new: Policy) -> Response {
  database.write(request, staff, (state, _) => {
    emergencies.set_policy(edit state, season, new)
    http.json_of(200, new)
  })
}
