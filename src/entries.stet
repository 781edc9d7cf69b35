// What people state for a round. Each person may enter once as an employee and once as a mentor.
import error
import json { Json }
import sql { Row }
import server/db { Page, Tx }
import server/http
import server/row
import server/verbs { Verbs }
import ./access { Entrant, Identity, Insider, Member, Paging, Side }
import ./matching { max_employees, max_mentors }
import ./pairs
import ./rounds { Year }
import ./spelling
import ./week { Span }

// Each write is safe to repeat, and storing its idempotency key would let anyone fill the database.
pub fn add_routes(edit router: http.Router<Identity>) {
  router.query("GET /rounds/:year/employees", list_employees)
  router.query("GET /rounds/:year/employees/me", show_employee)
  router.change("PUT /rounds/:year/employees/me", enter_employee, key: :ignored)
  router.change("DELETE /rounds/:year/employees/me", withdraw_employee, key: :ignored)

  router.query("GET /rounds/:year/mentors", list_mentors)
  router.query("GET /rounds/:year/mentors/me", show_mentor)
  router.change("PUT /rounds/:year/mentors/me", enter_mentor, key: :ignored)
  router.change("DELETE /rounds/:year/mentors/me", withdraw_mentor, key: :ignored)
}

type Topic = Text
  where it.char_count() <= 60 and not spelling.key(it).is_empty(), "must have 1 to 60 characters"

type Topics = List<Topic> where 1 <= it.size <= 20
type FreeHours = List<Span> where 1 <= it.size <= 168
type Ranking = List<Int> where it.size <= 100
type Capacity = Int where 1 <= it <= max_employees

// An entry as it's stored, for either side. An earlier build accepted topics that a form now
// refuses, so those are read and shown as plain text.
data StoredEntry is Row {
  topics: List<Text>,
  free_hours: json.AsText<FreeHours>,
  ranking: Ranking,
  capacity: Capacity?,
}

// ## Employees

data EmployeeForm is Json { goals: Topics, free_hours: FreeHours, ranking: Ranking = [] }
data ShownEmployee is Json { goals: List<Text>, free_hours: FreeHours, ranking: Ranking }

fn list_employees(_: Insider, edit tx: Tx, year: Year, paging: Paging) -> Page<Entrant> {
  list(edit tx, year, :employee, paging)
}

fn show_employee(me: Member, edit tx: Tx, year: Year) -> ShownEmployee {
  entry = load(me, edit tx, year, :employee)
  ShownEmployee { goals: entry.topics, free_hours: entry.free_hours.value, ranking: entry.ranking }
}

fn enter_employee(me: Member, edit tx: Tx, year: Year, form: EmployeeForm) {
  save(me, edit tx, year, :employee, StoredEntry {
    topics: form.goals,
    free_hours: json.AsText(form.free_hours),
    ranking: form.ranking,
    capacity: none,
  })
}

fn withdraw_employee(me: Member, edit tx: Tx, year: Year) { withdraw(me, edit tx, year, :employee) }

// ## Mentors

data MentorForm is Json {
  expertise: Topics,
  capacity: Capacity,
  free_hours: FreeHours = week.any_time,
  ranking: Ranking = [],
}

data ShownMentor is Json {
  expertise: List<Text>,
  capacity: Capacity,
  free_hours: FreeHours,
  ranking: Ranking,
}

fn list_mentors(_: Insider, edit tx: Tx, year: Year, paging: Paging) -> Page<Entrant> {
  list(edit tx, year, :mentor, paging)
}

fn show_mentor(me: Member, edit tx: Tx, year: Year) -> ShownMentor {
  entry = load(me, edit tx, year, :mentor)
  ShownMentor {
    expertise: entry.topics,
    capacity: entry.capacity else panic("a constraint gives every mentor a capacity"),
    free_hours: entry.free_hours.value,
    ranking: entry.ranking,
  }
}

fn enter_mentor(me: Member, edit tx: Tx, year: Year, form: MentorForm) {
  save(me, edit tx, year, :mentor, StoredEntry {
    topics: form.expertise,
    free_hours: json.AsText(form.free_hours),
    ranking: form.ranking,
    capacity: form.capacity,
  })
}

fn withdraw_mentor(me: Member, edit tx: Tx, year: Year) { withdraw(me, edit tx, year, :mentor) }

// ## Either side

fn list(edit tx: Tx, year: Year, side: Side, paging: Paging) -> Page<Entrant> {
  _ = rounds.find(edit tx, year)
  tx.page<Entrant>(access.entrants(year, side), "id", paging.page())
}

fn load(me: Member, edit tx: Tx, year: Year, side: Side) -> StoredEntry {
  error.found(tx.one<StoredEntry>("""
    select topics, free_hours, ranking, capacity from {access.own_entries(me)}
    where year = {year} and side = {side}
    """))
}

fn save(me: Member, edit tx: Tx, year: Year, side: Side, entry: StoredEntry) {
  rounds.keep_open(edit tx, year)
  check_ranking(me, edit tx, entry.ranking)
  if entry.capacity is some(places) and places < pairs.count_running(me, edit tx, year, side) {
    fail error.conflict("You have more running pairs than that capacity.", code: "has_pairs")
  }

  // An entry that's changed keeps its number, and so its place in a tie.
  changed = tx.execute_and_count("""
    update {access.own_entries(me)}
    set topics = {entry.topics}::text[], free_hours = {entry.free_hours},
      ranking = {entry.ranking}::bigint[], capacity = {entry.capacity}, revision = default
    where year = {year} and side = {side}
    """)
  if changed > 0 { return }

  check_has_room(edit tx, year, side)
  tx.execute("""
    insert into {access.own_entries(me)} (year, side, topics, free_hours, ranking, capacity)
    values ({year}, {side}, {entry.topics}::text[], {entry.free_hours},
      {entry.ranking}::bigint[], {entry.capacity})
    """)
}

// Anyone else may be ranked, since they may yet enter. Refusing someone who has excluded the caller
// would give that away.
fn check_ranking(me: Member, edit tx: Tx, ranking: [Int]) {
  others = row.required(
    tx.one<Int>(
      "select count(*) from {access.directory()} p where id = any({ranking}) and id <> {me.id}"
    )
  )
  if others != ranking.size {
    fail error.bad_request("A ranking lists other people's ids, each once.", code: "bad_ranking")
  }
}

fn check_has_room(edit tx: Tx, year: Year, side: Side) {
  quota = match side {
    :employee => max_employees
    :mentor => max_mentors
  }

  if access.count_entrants(edit tx, year, side) >= quota {
    fail error.conflict("This side of the round is full.", code: "round_full")
  }
}

fn withdraw(me: Member, edit tx: Tx, year: Year, side: Side) {
  rounds.keep_open(edit tx, year)
  tx.must_change("delete from {access.own_entries(me)} where year = {year} and side = {side}")
  if pairs.count_running(me, edit tx, year, side) > 0 {
    fail error.conflict("That entry has a running pair. End it first.", code: "has_pairs")
  }
}
