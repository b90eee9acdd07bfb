// How much oil and wood a home had on hand, for its household and for staff.
import error
import json { Json }
import time { Date }
import server/http { Request, Response, SignedIn }
import server/saved_state { Tx }
import server/verbs { Verbs }
import /src/access
import /src/calendar { Season }
import /src/delivery { Fuel, FuelUnits }
import /src/history { Period }
import /src/level { Level, OnHand, Source }
import /src/local_time
import /src/state { State, database }

pub fn add_routes(edit router: http.Router<Text>) {
  router.read("GET /seasons/:season/homes/:id/levels", list)
  router.write("PUT /homes/:id/levels/:fuel/:date", enter)
  router.write("DELETE /homes/:id/levels/:fuel/:date", remove)
}

// A level has `burned` and `unexplained` if it ends a stretch.
pub data LevelView {
  date: Date,
  fuel: Fuel,
  quantity: OnHand,
  source: Source,
  burned: FuelUnits?,
  unexplained: FuelUnits?,
}

pub data Levels is Json { levels: List<LevelView> }

fn list(caller: SignedIn<Text>, request: Request, season: Season, id: Str) -> Levels {
  database.read(request, state => levels_for(state, caller, season, id))
}

pub fn levels_for(state: State, caller: SignedIn<Text>, season: Season, id: Str) -> Levels {
  _ = access.visible_home(state, caller, id)
  known = state.history_of(id)
  periods = known.periods(:oil) + known.periods(:wood)
  var levels = periods.filter_map(period => closing_view(period, season))
  levels.sort_by(shown => (shown.date, Int(shown.fuel)))
  Levels { levels }
}

fn closing_view(period: Period, season: Season) -> LevelView? {
  claim (result is not none)
    == (period.closing is some(last) and calendar.season_of(last.date) == some(season))
  claim if result is some(shown) {
    period.closing == Level {
      fuel: shown.fuel,
      date: shown.date,
      quantity: shown.quantity,
      source: shown.source,
    }
      and (shown.burned is none) == (shown.unexplained is none)
      and (shown.burned is none) == (period.stretch() is none)
  }

  claim if result is some(shown)
      and shown.burned is some(burned)
      and shown.unexplained is some(extra) {
    period.opening is some(first)
      and first.quantity.units + period.deliveries.sum(one => one.quantity.units) + extra.units
        == burned.units + shown.quantity.units
  }

  Level { date, fuel, quantity, source } = try period.closing
  if calendar.season_of(date) != some(season) { return none }
  stretch = period.stretch()
  LevelView {
    date,
    fuel,
    quantity,
    source,
    burned: stretch?.burned,
    unexplained: stretch?.unexplained,
  }
}

data LevelForm is Json { quantity: OnHand }

// The form is read late, so that an outsider gets 404 whatever they send.
fn enter(
  caller: SignedIn<Text>,
  request: Request,
  id: Str,
  fuel: Fuel,
  date: Date,
  form: http.Later<LevelForm>,
) -> Response {
  database.write(request, caller, (state, tx) => {
    key = checked_key(state, tx, id, fuel, date)
    quantity = form.read().quantity
    season = calendar.season_of(date) else panic("a checked date is in a season")
    state.check_has_policy(season)
    state.levels.put(key, quantity)
    http.empty(204)
  })
}

fn remove(caller: SignedIn<Text>, request: Request, id: Str, fuel: Fuel, date: Date) -> Response {
  database.write(request, caller, (state, tx) => {
    key = checked_key(state, tx, id, fuel, date)
    if not state.levels.has(key) { fail error.not_found() }
    state.levels.remove(key)
    http.empty(204)
  })
}

fn checked_key(state: State, tx: Tx, home_id: Str, fuel: Fuel, date: Date) -> (Text, Date, Text) {
  access.check_may_measure(state, tx, home_id)
  level.check_fuel(fuel)
  local_time.check_past_date(date, local_time.date_at(tx.now))
  (home_id, date, fuel.name)
}
