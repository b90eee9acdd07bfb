// How much oil and wood a home had on hand, for its household and for staff.
import json { Json }
import server/http { Request, SignedIn }
import server/verbs { Verbs }
import /src/access
import /src/calendar { Season }
import /src/level { Level }
import /src/state { State, database }

pub fn add_routes(edit router: http.Router<Text>) {
  router.read("GET /seasons/:season/homes/:id/levels", list)
}

pub data Levels is Json { levels: List<Level> }

fn list(caller: SignedIn<Text>, request: Request, season: Season, id: Str) -> Levels {
  database.read(request, state => levels_for(state, caller, season, id))
}

pub fn levels_for(state: State, caller: SignedIn<Text>, season: Season, id: Str) -> Levels {
  _ = access.visible_home(state, caller, id)
  Levels {
    levels: state.history_of(id).levels.filter(one => calendar.season_of(one.date) == some(season)),
  }
}
