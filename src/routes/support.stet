// What a household sees of its own home. Staff can see the same for any home.
import json { Json }
import server/http { Request, SignedIn }
import server/verbs { Verbs }
import /src/access
import /src/allowance
import /src/calendar { Season }
import /src/invoice { Shares }
import /src/ledger
import /src/state { database }
import /src/units { DegreeDays, Dollars }
import /src/weather { Weather }

pub fn add_routes(edit router: http.Router<Text>) {
  router.read("GET /seasons/:season/homes/:id/support", show_support)
}

data Support is Json {
  allowance: Dollars,
  allowance_in_normal_winter: Dollars,
  remaining: Dollars,
  paid: Shares,
  degree_days: DegreeDays,
  days_with_readings: Int,
}

fn show_support(caller: SignedIn<Text>, request: Request, season: Season, id: Str) -> Support {
  database.read(request, state => {
    area = access.visible_home(state, caller, id).floor_area_m2
    (terms, winter) = (state.policy_for(season), state.weather_in(season))
    balance = ledger.balance(state, id, season)
    Support {
      allowance: balance.allowance,
      allowance_in_normal_winter: allowance.for_season(terms, area, season, Weather {}),
      remaining: balance.remaining(),
      paid: balance.paid,
      degree_days: winter.degree_days(calendar.days(season), terms),
      days_with_readings: winter.means_c.size,
    }
  })
}
