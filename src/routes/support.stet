// What a household sees of its own home. Staff can see the same for any home.
import json { Json }
import time { Date }
import server/http { Request, SignedIn }
import server/verbs { Verbs }
import /src/access
import /src/allowance
import /src/calendar { Season }
import /src/delivery { Fuel }
import /src/invoice { Shares }
import /src/ledger/balances { Balance, balance_in }
import /src/local_time
import /src/state { State, database }
import /src/supply { House, Refill }
import /src/units { DegreeDays, Dollars }
import /src/usage { DayOfHeat }
import /src/weather { Weather }

pub fn add_routes(edit router: http.Router<Text>) {
  router.read("GET /seasons/:season/homes/:id/support", show_support)
  router.read("GET /seasons/:season/homes/:id/heat", show_heat)
}

pub data Support is Json {
  address: Text,
  allowance: Dollars,
  allowance_in_normal_winter: Dollars,
  remaining: Dollars,
  paid: Shares,
  degree_days: DegreeDays,
  days_with_readings: Int,
  refills: List<RefillView>,
}

// The deliveries behind this date are from any season, so it's always the refill that comes next.
pub data RefillView { fuel: Fuel, likely_date: Date?, is_overdue: Bool }

// A fuel that ran out longer ago than this is one that the home has stopped using.
const max_days_overdue = 365

fn refill_view(refill: Refill, today: Date) -> RefillView? {
  days_overdue = time.days_between(refill.date else today, today)
  if days_overdue > max_days_overdue { return none }
  RefillView { fuel: refill.fuel, likely_date: refill.date, is_overdue: days_overdue > 0 }
}

fn show_support(caller: SignedIn<Text>, request: Request, season: Season, id: Str) -> Support {
  today = local_time.date_at(Clock.now())
  database.read(request, state => support_for(state, caller, season, id, today))
}

pub fn support_for(
  state: State,
  caller: SignedIn<Text>,
  season: Season,
  id: Str,
  today: Date,
) -> Support {
  claim if succeeds {
    Balance { allowance: result.allowance, paid: result.paid }.is_true_of(state, id, season)
      and result.remaining.units == max(state.cents_left(id, season), 0)
  }

  home = access.visible_home(state, caller, id)
  terms = state.policy_for(season)
  house = state.climate().house(home)
  (balance, days) = (balance_in(state, id, season, house.winter), calendar.days(season))
  refills = house.refills(state.history_of(id), today)
  Support {
    address: home.address,
    allowance: balance.allowance,
    allowance_in_normal_winter: allowance.for_season(terms, house.area, season, Weather {}),
    remaining: balance.remaining(),
    paid: balance.paid,
    degree_days: house.winter.degree_days(days, terms),
    days_with_readings: days.count(day => house.winter.means_c.has(day)),
    refills: refills.filter_map(refill => refill_view(refill, today)),
  }
}

pub data DailyHeat is Json { address: Text, days: List<DayOfHeat> }

fn show_heat(caller: SignedIn<Text>, request: Request, season: Season, id: Str) -> DailyHeat {
  database.read(request, state => heat_for(state, caller, season, id))
}

pub fn heat_for(state: State, caller: SignedIn<Text>, season: Season, id: Str) -> DailyHeat {
  home = access.visible_home(state, caller, id)
  state.check_has_policy(season)
  house = state.climate().house(home)
  DailyHeat { address: home.address, days: usage.by_day(house, state.history_of(id), season) }
}
