// Who is calling, and which rows they may reach. A statement takes each table from one of these
// functions, and the library adds the owner's condition, so a handler can't forget it.

import keys
import sql
import server/auth
import server/http
import server/tables

// ## Callers

// In order of rank, since the library knows a role by its number.
pub type Role = member | coordinator

// Whoever has COORDINATOR_TOKEN. It's an office, and has no row among the people.
pub type Coordinator = http.Staff<Text>

pub fn sign_in(request: http.SignInRequest, coordinator_token: keys.Key) -> auth.SignIn<Text> {
  proof = auth.verify_key("COORDINATOR_TOKEN", request.bearer(), coordinator_token) catch e {
    return auth.key_unavailable(e)
  }

  auth.by_proof_lookup(proof, _ => :found("coordinator", Int(Role.coordinator)))
}

// ## People

pub type People {}

People is tables.OfMember {
  name = "person"
  member_column = "id"
}

pub fn all_people(coordinator: Coordinator) -> sql.Writable<People, sql.Everyone> {
  People.whole().for_staff(coordinator)
}
