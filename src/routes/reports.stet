// What staff see of a whole season.
import json { Json }
import server/http { Request, Staff }
import server/verbs { Verbs }
import /src/calendar { Season }
import /src/state { database }
import /src/units { Dollars }

pub fn add_routes(edit router: http.Router<Text>) {
  router.read("GET /seasons/:season/hardship-fund", show_fund)
}

// `remaining` is negative once the fund is overdrawn. `awaiting_weather` is the part of `paid` that
// may still come back, if its day turns out to have been safe.
data Fund is Json { budget: Dollars, paid: Dollars, awaiting_weather: Dollars, remaining: Dollars }

fn show_fund(_: Staff<Text>, request: Request, season: Season) -> Fund {
  database.read(request, state => {
    budget: Dollars = state.policies.get(season)?.hardship_budget else 0
    var paid = Dollars(0), awaiting_weather = Dollars(0)
    for row in state.invoices.all_with_key(it => it.season, season) {
      bill = row.value()
      if not bill.is_payable() { continue }
      paid += bill.shares.hardship_fund
      if bill.urgency is :awaiting_weather { awaiting_weather += bill.shares.hardship_fund }
    }

    Fund { budget, paid, awaiting_weather, remaining: budget - paid }
  })
}
