// Staff open and close every account. An admin does so for the staff.
import error
import json { Json }
import server/http { Created, Reply, Request, Response, Staff }
import server/members { Member }
import server/verbs { Verbs }
import /src/state { BusinessName, State, admin_rank, database, staff_rank }

pub fn add_routes(edit router: http.Router<Text>) {
  router.read("GET /accounts", list)
  router.write("DELETE /accounts/:id", close)
  router.with(members.slow, group => {
    group.write("POST /accounts", open)
    group.write("PUT /accounts/:id/password", reset_password)
  })
}

type Access = admin | staff | household(OfHome) | supplier(OfBusiness)
data OfHome { home_id: Text }
data OfBusiness { business: BusinessName }
Access is Json { tag = :member("role") }

data AccountView is Json { id: Text, name: Text, access: Access }
data Accounts is Json { accounts: List<AccountView> }

// Returns none for an account that was opened after `state` was read.
fn view(state: State, member: Member) -> AccountView? {
  claim if result?.access is some(:admin | :staff) { member.role >= staff_rank }

  access: Access = match state.roles.get(member.id) {
    some(:household(home_id)) => :household(OfHome { home_id })
    some(:supplier(business)) => :supplier(OfBusiness { business })
    none if member.role >= admin_rank => :admin
    none if member.role >= staff_rank => :staff
    none => return none
  }

  AccountView { id: member.id, name: member.name, access }
}

fn list(_: Staff<Text>) -> Accounts {
  (state, everyone) = (database.state(), database.members().list().items)
  Accounts { accounts: everyone.filter_map(member => view(state, member)) }
}

data NewAccount is Json { name: Text, password: Text, access: Access }

fn open(staff: Staff<Text>, request: Request, form: NewAccount) -> Response {
  if (form.access is :admin | :staff) and staff.role < admin_rank {
    fail error.forbidden("Only an admin can add staff.", code: "admin_only")
  }

  hash = members.hash_password(form.password, database)
  database.write(request, staff, (state, tx) => {
    id = members.add_account(edit tx, form.name, hash, database).id
    match form.access {
      :admin => members.set_role(edit tx, id, admin_rank, members.as_staff(staff), database)
      :staff => members.set_role(edit tx, id, staff_rank, members.as_staff(staff), database)
      :supplier(of) => state.roles.insert(id, :supplier(of.business))
      :household(of) => {
        error.check(state.homes.has(of.home_id), "There's no such home.", code: "unknown_home")
        state.roles.insert(id, :household(of.home_id))
      }
    }

    Created(AccountView { id, name: form.name, access: form.access }).respond()
  })
}

data NewPassword is Json { password: Text }

fn reset_password(staff: Staff<Text>, request: Request, id: Str, form: NewPassword) -> Response {
  hash = members.hash_password(form.password, database)
  database.write(request, staff, (_, tx) => {
    members.set_password(edit tx, id, hash, members.as_staff(staff), database)
    http.empty(204)
  })
}

fn close(staff: Staff<Text>, request: Request, id: Str) -> Response {
  database.write(request, staff, (state, tx) => {
    members.remove_account(edit tx, id, members.as_staff(staff), database)
    state.roles.remove(id)
    http.empty(204)
  })
}
