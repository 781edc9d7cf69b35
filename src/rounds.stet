// A round is one year's mentoring. It takes entries until its yearly matching begins, and again
// once that's saved.
import error
import json { Json }
import server/db { Page, Tx }
import server/http { Created }
import server/verbs { Verbs }
import ./access { Coordinator, Identity, Insider, Paging, Round }
import ./holds

pub fn add_routes(edit router: http.Router<Identity>) {
  router.query("GET /rounds", list_rounds)
  router.change("POST /rounds", open_round)
}

pub type Year = Int where 1 <= it <= 9999

fn list_rounds(_: Insider, edit tx: Tx, paging: Paging) -> Page<Round> {
  tx.page<Round>(access.rounds(), "year desc", paging.page())
}

data NewRound is Json { year: Year }

fn open_round(coordinator: Coordinator, edit tx: Tx, new: NewRound) -> Created<Round> {
  added = tx.execute_one<Round>("""
    insert into {access.all_rounds(coordinator)} (year) values ({new.year})
    on conflict (year) do nothing returning *
    """)
  Created(added else fail error.conflict("That year already has a round.", code: "round_exists"))
}

pub fn find(edit tx: Tx, year: Year) -> Round { error.found(tx.find<Round>(access.rounds(), year)) }

// Fails unless the round takes entries, and keeps it from closing until this transaction ends.
pub fn keep_open(edit tx: Tx, year: Year) {
  round = error.found(access.lock_round_shared(edit tx, year))
  if round.closed_at is not none and round.matched_at is none {
    fail error.conflict("That round has closed.", code: "round_closed")
  }

  holds.check_no_top_up_runs(edit tx, year)
}

// It may be closed already, so that a matching that failed can be retried.
pub fn close(coordinator: Coordinator, edit tx: Tx, year: Year) {
  check_unmatched(edit tx, year)
  tx.execute("""
    update {access.all_rounds(coordinator)} set closed_at = coalesce(closed_at, now())
    where year = {year}
    """)
}

pub fn mark_matched(coordinator: Coordinator, edit tx: Tx, year: Year) {
  check_unmatched(edit tx, year)
  tx.execute("update {access.all_rounds(coordinator)} set matched_at = now() where year = {year}")
}

pub fn check_unmatched(edit tx: Tx, year: Year) {
  if find(edit tx, year).matched_at is not none {
    fail error.conflict("That round has been matched.", code: "already_matched")
  }
}

// Fails unless the round has been matched, and no later one has a running pair.
pub fn check_takes_top_ups(edit tx: Tx, year: Year) {
  if find(edit tx, year).matched_at is none {
    fail error.conflict("That round hasn't been matched yet.", code: "not_matched")
  }

  if access.latest_year_with_a_running_pair(edit tx) is some(latest) and latest > year {
    fail error.conflict("The round of {latest} has running pairs.", code: "later_round")
  }
}
