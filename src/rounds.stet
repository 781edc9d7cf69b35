// A round is one year's matching. It takes entries from when it's opened until its matching begins.
import error
import json { Json }
import server/db { Page, Tx }
import server/http { Created }
import server/verbs { Verbs }
import ./access { Coordinator, Identity, Insider, Paging, Round }

pub fn add_routes(edit router: http.Router<Identity>) {
  router.query("GET /rounds", list_rounds)
  router.change("POST /rounds", open_round)
}

pub type Year = Int where 1 <= it <= 9999

fn list_rounds(_: Insider, edit tx: Tx, paging: Paging) -> Page<Round> {
  tx.page<Round>(access.rounds(), "year desc", paging.page())
}

data NewRound is Json { year: Year }

fn open_round(coordinator: Coordinator, edit tx: Tx, new: NewRound) -> Created<Round> {
  added = tx.execute_one<Round>("""
    insert into {access.all_rounds(coordinator)} (year) values ({new.year})
    on conflict (year) do nothing returning *
    """)
  Created(added else fail error.conflict("That year already has a round.", code: "round_exists"))
}

pub fn find(edit tx: Tx, year: Year) -> Round { error.found(tx.find<Round>(access.rounds(), year)) }

// Fails unless the round is open, and keeps it from closing until this transaction ends.
pub fn keep_open(edit tx: Tx, year: Year) {
  if error.found(access.lock_round_shared(edit tx, year)).closed_at is not none {
    fail error.conflict("That round has closed.", code: "round_closed")
  }
}

// A round that's closed can be closed again, so that a matching that failed can be retried.
pub fn close(coordinator: Coordinator, edit tx: Tx, year: Year) {
  check_unmatched(edit tx, year)
  all = access.all_rounds(coordinator)
  tx.execute("update {all} set closed_at = now() where year = {year} and closed_at is null")
}

pub fn mark_matched(coordinator: Coordinator, edit tx: Tx, year: Year) {
  check_unmatched(edit tx, year)
  tx.execute("update {access.all_rounds(coordinator)} set matched_at = now() where year = {year}")
}

fn check_unmatched(edit tx: Tx, year: Year) {
  if find(edit tx, year).matched_at is not none {
    fail error.conflict("That round has been matched.", code: "already_matched")
  }
}
