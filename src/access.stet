// Who may do what. Handlers ask these functions, and don't test the caller themselves.
import error
import server/http
import server/saved_state { Tx }
import ./state { admin_role, State }

pub type Action =
  | see_publisher(Text)
  | set_agreement(Text)
  // load and read articles, see the stock phrases, issue, list and release passes, and read the
  // words that they no longer show
  | use_newsroom
  | display  // read a pass whose id is known

pub fn may(state: State, user_id: Str, library_role: Int, action: Action) -> Bool {
  claim if action is :set_agreement(id) {
    result
      == (library_role >= admin_role
        or state.roles.row(user_id) is some(:publisher(own)) and own == id)
  }

  if library_role >= admin_role { return true }
  role = state.roles.get(user_id) else return false
  match (role, action) {
    (:editor, :see_publisher(_) | :use_newsroom | :display) => true
    (:site, :display) => true
    (:publisher(own), :see_publisher(id) | :set_agreement(id)) => own == id
    else => false
  }
}

pub fn permit_read(state: State, caller: http.SignedIn<Text>, action: Action) {
  if not may(state, caller.id, caller.role, action) { fail error.forbidden(code: "not_allowed") }
}

pub fn permit_change(state: State, tx: Tx, action: Action) {
  if not may(state, tx.user_id, tx.role, action) { fail error.forbidden(code: "not_allowed") }
}
