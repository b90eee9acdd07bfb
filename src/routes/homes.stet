// The register of homes.
import json { Json }
import server/http { Created, Reply, Request, Response, Staff }
import server/verbs { Verbs }
import /src/home { Address, FloorArea, Home }
import /src/state { database }

pub fn add_routes(edit router: http.Router<Text>) { router.write("POST /homes", create) }

data HomeForm is Json { address: Address, floor_area_m2: FloorArea }
data HomeView is Json { id: Text, address: Text, floor_area_m2: FloorArea }

fn HomeForm.home(self) -> Home { Home { address: @address, floor_area_m2: @floor_area_m2 } }

fn view(id: Str, home: Home) -> HomeView {
  HomeView { id, address: home.address, floor_area_m2: home.floor_area_m2 }
}

fn create(staff: Staff<Text>, request: Request, form: HomeForm) -> Response {
  database.write(request, staff, (state, tx) => {
    id = tx.new_id()
    state.homes.insert(id, form.home())
    Created(view(id, form.home())).respond()
  })
}
