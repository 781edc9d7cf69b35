// The company's people and their reporting lines, which the coordinator keeps up to date.
import error
import json { Json }
import sql { Row }
import server/auth
import server/db { Page, Tx }
import server/http { Created }
import server/row
import server/verbs { Verbs }
import ./access { Coordinator, Identity, Insider, Member, Paging, Person }

pub fn add_routes(edit router: http.Router<Identity>) {
  router.query("GET /me", show_self)
  router.query("GET /people", list_people)
  router.change("POST /people", add_person)
  router.change("PATCH /people/:id", update_person)

  // A token is never stored, so a retry can't be sent the same one. It gets a new one.
  router.change("POST /people/:id/token", replace_token, key: :ignored)
}

fn show_self(me: Member, edit tx: Tx) -> Person {
  row.required(tx.find<Person>(access.directory(), me.id))
}

fn list_people(_: Insider, edit tx: Tx, paging: Paging) -> Page<Person> {
  tx.page<Person>(access.directory(), "id", paging.page())
}

type Name = Text where not it.is_blank() and it.char_count() <= 200, "must have 1 to 200 characters"

data NewPerson is Json { name: Name, manager_id: Int? = none }
data Added is Json, Row { id: Int }

fn add_person(coordinator: Coordinator, edit tx: Tx, new: NewPerson) -> Created<Added> {
  managers = line_from(coordinator, edit tx, new.manager_id)
  added = tx.execute_one<Added>("""
    insert into {access.all_people(coordinator)} (name, manager_id, managers)
    values ({new.name}, {new.manager_id}, {managers}::bigint[]) returning *
    """)
  Created(row.required(added))
}

data Details is Json, Row { name: Name, manager_id: Int?, is_active: Bool }

fn update_person(coordinator: Coordinator, edit tx: Tx, id: Int, patch: http.Patch<Details>) {
  people = access.all_people(coordinator)
  current =
    error.found(tx.one<Details>("select name, manager_id, is_active from {people} where id = {id}"))
  wanted = patch.applied_to(current)
  if not wanted.is_active { see_off(coordinator, edit tx, id) }

  tx.execute(
    "update {people} set name = {wanted.name}, is_active = {wanted.is_active} where id = {id}"
  )
  if wanted.manager_id != current.manager_id { move(coordinator, edit tx, id, wanted.manager_id) }
}

// Someone who leaves loses their token, their running pairs and their entries. They stay in the
// reporting line of anyone below them, who is then still kept from the managers further up.
fn see_off(coordinator: Coordinator, edit tx: Tx, id: Int) {
  tx.execute("update {access.all_people(coordinator)} set token_hash = null where id = {id}")
  tx.execute("""
    update {access.all_pairs(coordinator)} set ended_at = now()
    where ended_at is null and (employee_id = {id} or mentor_id = {id})
    """)
  tx.execute("delete from {access.all_entries(coordinator)} where person_id = {id}")
}

// Gives a person another manager, or none. Everyone below them moves too.
fn move(coordinator: Coordinator, edit tx: Tx, id: Int, manager_id: Int?) {
  people = access.all_people(coordinator)
  managers = line_from(coordinator, edit tx, manager_id)
  if managers.has(id) {
    fail error.conflict("Nobody can be above themselves.", code: "reporting_cycle")
  }

  tx.execute("""
    update {people} set manager_id = {manager_id}, managers = {managers}::bigint[] where id = {id}
    """)
  tx.execute("""
    update {people}
    set managers = managers[1:array_position(managers, {id})] || {managers}::bigint[]
    where {id} = any(managers)
    """)
  end_pairs_in_line(coordinator, edit tx, managers)
}

// Ends each pair in which one of these managers is now above the other person.
fn end_pairs_in_line(coordinator: Coordinator, edit tx: Tx, managers: [Int]) {
  tx.execute("""
    update {access.all_pairs(coordinator)} set ended_at = now()
    where ended_at is null and (mentor_id = any({managers}) or employee_id = any({managers}))
      and exists (
        select 1 from {access.all_people(coordinator)}
        where (person.id = pair.employee_id and pair.mentor_id = any(person.managers))
          or (person.id = pair.mentor_id and pair.employee_id = any(person.managers)))
    """)
}

// Returns this manager and everyone above them, with the nearest first.
fn line_from(coordinator: Coordinator, edit tx: Tx, manager_id: Int?) -> List<Int> {
  id = manager_id else return []
  above = tx.one<List<Int>>("select managers from {access.all_people(coordinator)} where id = {id}")
  [id] + error.check_field("manager_id", above, "isn't anyone's id")
}

// The person's last token stops working. The coordinator sees the new one, so it mustn't show the
// exclusions that were made before.
fn replace_token(coordinator: Coordinator, edit tx: Tx, id: Int) -> http.Response {
  person = error.found(tx.find<Person>(access.directory(), id))
  if not person.is_active {
    fail error.conflict("That person has left.", code: "has_left")
  }

  access.seal_exclusions(coordinator, edit tx, id)
  token = auth.new_token()
  tx.execute(
    "update {access.all_people(coordinator)} set token_hash = {token.hash} where id = {id}"
  )
  http.json_with_token(201, "token", token)
}
