// The routes that show a matched round, as it stands when it's read.
import error
import json { Json }
import sql { Row }
import server/db { Tx }
import server/http
import server/verbs { Verbs }
import ./access { Coordinator, Identity, Member, PairTable, Side }
import ./holds
import ./pairs
import ./rounds { Year }
import ./shortages { Shortage }
import ./stated { Entries, TopicsRow }

// An outcome can have 200,000 shortages, which is 150 MB of JSON.
pub const limits = http.Options { cpu: 60s, time_limit: holds.time_limit, memory: 2 << 30 }

pub fn add_routes(edit router: http.Router<Identity>) {
  router.with(limits, group => group.read("GET /rounds/:year/matching", show_outcome))
  router.query("GET /rounds/:year/matching/me", show_own_pairs)
}

// It never says who ended a pair, or why.
pub data NamedPair is Json, Row {
  employee_id: Int,
  employee: Text,
  mentor_id: Int,
  mentor: Text,
  started_at: Moment,
  ended_at: Moment?,
}

pub data Unmatched is Json, Row { id: Int, name: Text }

// It never says why someone is unmatched, since the reason may be an exclusion.
pub data Outcome is Json {
  pairs: List<NamedPair>,
  unmatched: List<Unmatched>,
  shortages: List<Shortage>,
}

// The part of an outcome that's read from the database: all of the round's pairs, and the employees
// who are waiting.
pub type Lists { pairs: List<NamedPair>, unmatched: List<Unmatched> }

pub fn Outcome.of(take lists: Lists, take shortages: List<Shortage>) -> Outcome {
  Outcome { pairs: lists.pairs, unmatched: lists.unmatched, shortages }
}

pub fn show_outcome(coordinator: Coordinator, year: Year, request: http.Request) -> Outcome {
  (lists, employees, mentors, running) = db.snapshot(tx => {
    check_matched(edit tx, year)
    (
      load_lists(coordinator, edit tx, year),
      load_topics(coordinator, edit tx, year, :employee),
      load_topics(coordinator, edit tx, year, :mentor),
      pairs.load_running(coordinator, edit tx, year),
    )
  })

  short = request.compute(() => {
    entries = Entries {
      employees: employees.map(row => row.parse()),
      mentors: mentors.map(row => row.parse()),
    }

    shortages.find(entries, running)
  })

  Outcome.of(lists, short)
}

pub fn load_lists(coordinator: Coordinator, edit tx: Tx, year: Year) -> Lists {
  all = access.all_pairs(coordinator).read_only()
  unmatched = tx.all<Unmatched>("""
    select id, name from {access.entrants(year, :employee)} entrant
    where id not in (
      select pair.employee_id from {all} where pair.year = {year} and pair.ended_at is null)
    order by id
    """)
  Lists { pairs: with_names(edit tx, all, year), unmatched }
}

fn load_topics(coordinator: Coordinator, edit tx: Tx, year: Year, side: Side) -> List<TopicsRow> {
  tx.all<TopicsRow>("""
    select person_id as id, topics, capacity
    from {access.all_entries(coordinator)} where year = {year} and side = {side}
    """)
}

data OwnPairs is Json { pairs: List<NamedPair> }

fn show_own_pairs(me: Member, edit tx: Tx, year: Year) -> OwnPairs {
  check_matched(edit tx, year)
  OwnPairs { pairs: with_names(edit tx, access.own_pairs(me), year) }
}

fn check_matched(edit tx: Tx, year: Year) {
  if rounds.find(edit tx, year).matched_at is none {
    fail error.not_found("That round hasn't been matched yet.")
  }
}

fn with_names(edit tx: Tx, rows: sql.Rows<PairTable>, year: Year) -> List<NamedPair> {
  tx.all<NamedPair>("""
    select pair.employee_id, employee.name as employee, pair.mentor_id, mentor.name as mentor,
      pair.started_at, pair.ended_at
    from {rows}
      join {access.directory()} employee on employee.id = pair.employee_id
      join {access.directory()} mentor on mentor.id = pair.mentor_id
    where pair.year = {year} order by pair.employee_id, pair.started_at, pair.ended_at
    """)
}
