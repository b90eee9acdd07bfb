// The register of homes.
import error
import json { Json }
import server/http { Created, Reply, Request, Response, SignedIn, Staff }
import server/verbs { Verbs }
import /src/access
import /src/home { Address, FloorArea, Home }
import /src/state { State, database, is_at, staff_rank }

pub fn add_routes(edit router: http.Router<Text>) {
  router.read("GET /homes", list)
  router.write("POST /homes", create)
  router.write("PUT /homes/:id", correct)
}

data HomeForm is Json { address: Address, floor_area_m2: FloorArea }
pub data HomeView is Json { id: Text, address: Text, floor_area_m2: FloorArea? }
pub data Homes is Json { homes: List<HomeView> }

fn HomeForm.home(self) -> Home { Home { address: @address, floor_area_m2: @floor_area_m2 } }

fn view(id: Str, home: Home) -> HomeView {
  HomeView { id, address: home.address, floor_area_m2: home.floor_area_m2 }
}

fn list(caller: SignedIn<Text>, request: Request) -> Homes {
  database.read(request, state => list_for(state, caller))
}

pub fn list_for(state: State, caller: SignedIn<Text>) -> Homes {
  claim if caller.role < staff_rank and state.roles.row(caller.id) is some(:household(own)) {
    is_just(result.homes, own, state.homes.row(own))
  }

  var homes = List<HomeView>()
  rows = state.homes.all().to_list()
  for done, (id, home) in rows {
    invariant if caller.role < staff_rank and state.roles.row(caller.id) is some(:household(own)) {
      if any i in 0..done { rows[i].0 == own } {
        is_just(homes, own, state.homes.row(own))
      } else {
        homes.is_empty()
      }
    }

    if access.may_see_home(state, caller, id) {
      homes.push(view(id, home))
    } else if access.may_see_address(state, caller, id) {
      homes.push(HomeView { id, address: home.address, floor_area_m2: none })
    }
  }

  Homes { homes }
}

spec fn is_just(listed: [HomeView], id: Str, stored: Home?) -> Bool {
  home = stored else return listed.size == 0
  listed is [only]
    and only.id == id
    and only.address == home.address
    and only.floor_area_m2 == home.floor_area_m2
}

fn create(staff: Staff<Text>, request: Request, form: HomeForm) -> Response {
  database.write(request, staff, (state, tx) => {
    check_address_is_free(state, form.home())
    id = tx.new_id()
    state.homes.insert(id, form.home())
    Created(view(id, form.home())).respond()
  })
}

fn correct(staff: Staff<Text>, request: Request, id: Str, form: HomeForm) -> Response {
  database.write(request, staff, (state, _) => {
    (was, now) = (error.found(state.homes.get(id)), form.home())
    if now.address_key() != was.address_key() { check_address_is_free(state, now) }
    state.homes.put(id, now)
    http.json_of(200, view(id, now))
  })
}

fn check_address_is_free(state: State, home: Home) {
  claim fails == any id: Text { is_at(state.homes.row(id), home.address) }

  if state.homes.count_by(it => it.address, home.address_key()) > 0 {
    fail error.conflict("Another home has that address.", code: "address_used")
  }
}
