// Who may see and do what, on the routes that aren't for staff alone.
import error
import server/http { SignedIn }
import server/saved_state { Tx }
import ./home { Home }
import ./invoice { Invoice }
import ./state { State, staff_rank }

fn is_staff_or_household(state: State, account_id: Str, rank: Int, home_id: Str) -> Bool {
  rank >= staff_rank or (state.roles.get(account_id) is some(:household(own)) and own == home_id)
}

pub fn may_see_home(state: State, caller: SignedIn<Text>, home_id: Str) -> Bool {
  is_staff_or_household(state, caller.id, caller.role, home_id)
}

// Someone else's home gets 404, as if it didn't exist.
pub fn visible_home(state: State, caller: SignedIn<Text>, home_id: Str) -> Home {
  if not may_see_home(state, caller, home_id) { fail error.not_found() }
  error.found(state.homes.get(home_id))
}

// Those who may see a home may enter and remove its levels, and anyone else gets the same 404.
pub fn check_may_measure(state: State, tx: Tx, home_id: Str) {
  if not is_staff_or_household(state, tx.user_id, tx.role, home_id) { fail error.not_found() }
  _ = error.found(state.homes.get(home_id))
}

// A supplier has to find the home that they delivered to.
pub fn may_see_address(state: State, caller: SignedIn<Text>, home_id: Str) -> Bool {
  may_see_home(state, caller, home_id) or state.roles.get(caller.id) is some(:supplier(_))
}

pub fn may_see_invoice(state: State, caller: SignedIn<Text>, bill: Invoice) -> Bool {
  may_see_home(state, caller, bill.report.home_id) or bill.report.supplier_id == caller.id
}

// Returns the business that a change is made for, or fails if the caller isn't a supplier.
pub fn supplier_business(state: State, tx: Tx) -> Text {
  some(:supplier(business)) = state.roles.get(tx.user_id)
    else fail error.forbidden("Only a supplier can report a delivery.", code: "suppliers_only")
  business
}
