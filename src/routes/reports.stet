// What staff see of a whole season.
import json { Json }
import server/http { Request, Staff }
import server/verbs { Verbs }
import /src/calendar { Season }
import /src/repairs { Assessment }
import /src/state { database }
import /src/units { Dollars }
import /src/usage

pub fn add_routes(edit router: http.Router<Text>) {
  router.read("GET /seasons/:season/hardship-fund", show_fund)
  router.read("GET /seasons/:season/repairs", list_repairs)
}

// `remaining` is negative once the fund is overdrawn. `awaiting_weather` is the part of `paid` that
// may still come back, if its day turns out to have been safe.
data Fund is Json { budget: Dollars, paid: Dollars, awaiting_weather: Dollars, remaining: Dollars }

fn show_fund(_: Staff<Text>, request: Request, season: Season) -> Fund {
  database.read(request, state => {
    budget: Dollars = state.policies.get(season)?.hardship_budget else 0
    var paid = Dollars(0), awaiting_weather = Dollars(0)
    for row in state.invoices.all_with_key(it => it.season, season) {
      bill = row.value()
      if not bill.is_payable() { continue }
      paid += bill.shares.hardship_fund
      if bill.urgency is :awaiting_weather { awaiting_weather += bill.shares.hardship_fund }
    }

    Fund { budget, paid, awaiting_weather, remaining: budget - paid }
  })
}

data HomeToCheck { home_id: Text, address: Text, percent_of_expected: Int, evidence: Assessment }
data UnassessedHome { home_id: Text, address: Text }

// `to_check` has the worst home first.
data Repairs is Json { to_check: List<HomeToCheck> = [], not_assessed: List<UnassessedHome> = [] }

fn list_repairs(_: Staff<Text>, request: Request, season: Season) -> Repairs {
  database.read(request, state => {
    terms = state.policy_for(season)
    climate = state.climate()
    var listed = Repairs {}
    for (home_id, home) in state.homes.all().to_list() {
      (address, house) = (home.address, climate.house(home))
      match repairs.assess(usage.by_day(house, state.history_of(home_id), season), terms) {
        none => listed.not_assessed.push(UnassessedHome { home_id, address })
        some(evidence) => if evidence.needs_check(terms) {
          percent_of_expected = evidence.percent_of_expected()
          listed.to_check.push(HomeToCheck { home_id, address, percent_of_expected, evidence })
        }
      }
    }

    listed.to_check.sort_by(home => -home.percent_of_expected)
    listed
  })
}
