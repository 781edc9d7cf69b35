// Who is calling, and which rows they may reach. A statement takes each table from one of these
// functions, so a handler can't forget a condition, or reach more than its caller may.

import json { Json }
import keys
import sql { Row }
import server/auth
import server/http
import server/owned
import server/tables

// A list's `after` and `limit`, from the query string.
pub type Paging = owned.Wanted<500>

// ## Callers

// In order of rank, since the library knows a role by its number.
pub type Role = member | coordinator

// Whoever has COORDINATOR_TOKEN. It's an office, and has no row among the people.
pub type Coordinator = http.Staff<Text>

pub fn sign_in(request: http.SignInRequest, coordinator_token: keys.Key) -> auth.SignIn<Text> {
  proof = auth.verify_key("COORDINATOR_TOKEN", request.bearer(), coordinator_token) catch e {
    return auth.key_unavailable(e)
  }

  auth.by_proof_lookup(proof, _ => :found("coordinator", Int(Role.coordinator)))
}

// ## People

pub type People {}

People is tables.Shared { name = "person" }

pub fn all_people(_: Coordinator) -> sql.Writable<People, sql.Everyone> { People.rows() }

// What anyone who has signed in may know about a person.
pub data Person is Json, Row { id: Int, name: Text, manager_id: Int? }

pub fn directory() -> sql.Rows<Person> { "select id, name, manager_id from {People.rows()}" }
