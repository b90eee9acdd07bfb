// Staff give back what's owed, once they're sure that a season's allowances are right.
import json { Json }
import server/http { Request, Response, Staff }
import server/verbs { Verbs }
import /src/calendar { Season }
import /src/ledger/settling { Refund }
import /src/state { database }

pub fn add_routes(edit router: http.Router<Text>) {
  // A settlement is one change, so that it's never left half done, and may rewrite a whole season.
  router.with(http.Options { cpu: 10s }, group => {
    group.write("POST /seasons/:season/settle", settle_season)
  })
}

data Settlement is Json { moved: List<Refund> }

fn settle_season(staff: Staff<Text>, request: Request, season: Season) -> Response {
  database.write(request, staff, (state, _) => {
    http.json_of(200, Settlement { moved: settling.settle(edit state, season) })
  })
}
