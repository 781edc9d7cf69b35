// The routes that match a round, and show what came of it.
import error
import json { Json }
import sql { Row }
import server/db { Tx }
import server/http { Created }
import server/verbs { Verbs }
import ./access { Coordinator, Identity, Member, Pairs }
import ./matchmaker
import ./rounds { Year }
import ./shortages { Shortage }

pub fn add_routes(edit router: http.Router<Identity>) {
  // An outcome can have 200,000 shortages, which is 150 MB of JSON.
  limits = http.Options { cpu: 60s, time_limit: rounds.matching_time_limit, memory: 2 << 30 }
  router.with(limits, group => {
    group.write("POST /rounds/:year/matching", run_matching)
    group.query("GET /rounds/:year/matching", show_outcome)
  })

  router.query("GET /rounds/:year/matching/me", show_own_pairs)
}

// A pair ends if a move puts its two people in one reporting line.
data Pair is Json, Row {
  employee_id: Int,
  employee: Text,
  mentor_id: Int,
  mentor: Text,
  ended_at: Moment?,
}

data Unmatched is Json, Row { id: Int, name: Text }

// It never says why someone is unmatched, since the reason may be an exclusion.
data Outcome is Json { pairs: List<Pair>, unmatched: List<Unmatched>, shortages: List<Shortage> }

fn run_matching(coordinator: Coordinator, year: Year, request: http.Request) -> Created<Outcome> {
  matchmaker.match_round(coordinator, request, year)
  Created(db.snapshot(tx => show_outcome(coordinator, edit tx, year)))
}

fn show_outcome(coordinator: Coordinator, edit tx: Tx, year: Year) -> Outcome {
  check_matched(edit tx, year)
  pairs = access.all_pairs(coordinator).read_only()
  unmatched = tx.all<Unmatched>("""
    select id, name from {access.entrants(year, :employee)} entrant
    where id not in (select pair.employee_id from {pairs} where pair.year = {year})
    order by id
    """)
  short = tx.all<Shortage>("""
    select topic, wanted_by, unserved, unmatched from {access.all_shortages(coordinator)}
    where year = {year} order by unmatched desc, unserved desc, topic
    """)
  Outcome { pairs: with_names(edit tx, pairs, year), unmatched, shortages: short }
}

data OwnPairs is Json { pairs: List<Pair> }

fn show_own_pairs(me: Member, edit tx: Tx, year: Year) -> OwnPairs {
  check_matched(edit tx, year)
  OwnPairs { pairs: with_names(edit tx, access.own_pairs(me), year) }
}

fn check_matched(edit tx: Tx, year: Year) {
  if rounds.find(edit tx, year).matched_at is none {
    fail error.not_found("That round hasn't been matched yet.")
  }
}

fn with_names(edit tx: Tx, pairs: sql.Rows<Pairs>, year: Year) -> List<Pair> {
  tx.all<Pair>("""
    select pair.employee_id, employee.name as employee, pair.mentor_id, mentor.name as mentor,
      pair.ended_at
    from {pairs}
      join {access.directory()} employee on employee.id = pair.employee_id
      join {access.directory()} mentor on mentor.id = pair.mentor_id
    where pair.year = {year} order by pair.employee_id
    """)
}
