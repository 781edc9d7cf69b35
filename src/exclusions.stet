// People whom someone never wants to be paired with, on either side and in any year. No route
// shows an exclusion to anyone but its author, since the coordinator may be who is excluded.
import error
import sql
import server/db { Page, Tx }
import server/http
import server/row
import server/verbs { Verbs }
import ./access { Identity, Member, Paging, Person }
import ./holds

pub fn add_routes(edit router: http.Router<Identity>) {
  router.query("GET /me/exclusions", list_excluded)

  // An idempotency key outlasts a token, so a new token could test which request had used one.
  router.change("PUT /me/exclusions/:id", add_exclusion, key: :ignored)
  router.change("DELETE /me/exclusions/:id", lift_exclusion, key: :ignored)
}

const max_exclusions = 100

fn list_excluded(me: Member, edit tx: Tx, paging: Paging) -> Page<Person> {
  tx.page<Person>(listed(me), "id", paging.page())
}

// Those whom the caller excludes, as far as their token may know.
pub fn listed(me: Member) -> sql.Rows<Person> {
  access.directory().where("""
    id in (select own.excluded_id from {access.own_exclusions(me)} own where not own.is_sealed)
    """)
}

// Neither write's reply depends on a sealed exclusion, or a new token could probe for one.
fn add_exclusion(me: Member, edit tx: Tx, id: Int) {
  holds.check_no_matching_runs(edit tx)
  if id == me.id { fail error.bad_request("You can't exclude yourself.") }
  _ = error.found(tx.find<Person>(access.directory(), id))

  own = access.own_exclusions(me)
  others = tx.one<Int>("select count(*) from {own} where not is_sealed and excluded_id <> {id}")
  if row.required(others) >= max_exclusions {
    fail error.conflict("You've excluded as many people as you can.", code: "too_many_exclusions")
  }

  tx.execute("""
    insert into {own} (excluded_id) values ({id})
    on conflict (person_id, excluded_id) do update set is_sealed = false
    """)
}

fn lift_exclusion(me: Member, edit tx: Tx, id: Int) {
  holds.check_no_matching_runs(edit tx)
  tx.execute("delete from {access.own_exclusions(me)} where excluded_id = {id}")
}
