// A round is one year's matching. It takes entries from when it's opened until it's matched.
import error
import json { Json }
import server/db { Page, Tx }
import server/http { Created, SignedIn }
import server/verbs { Verbs }
import ./access { Coordinator, Paging, Round }

pub fn add_routes(edit router: http.Router<Text>) {
  router.read("GET /rounds", list_rounds)
  router.change("POST /rounds", open_round)
}

pub type Year = Int where 1 <= it <= 9999

fn list_rounds(_: SignedIn<Text>, paging: Paging) -> Page<Round> {
  db.page<Round>(access.rounds(), "year desc", paging.page())
}

data NewRound is Json { year: Year }

fn open_round(coordinator: Coordinator, edit tx: Tx, new: NewRound) -> Created<Round> {
  added = tx.execute_one<Round>("""
    insert into {access.all_rounds(coordinator)} (year) values ({new.year})
    on conflict (year) do nothing returning *
    """)
  Created(added else fail error.conflict("That year already has a round.", code: "round_exists"))
}

pub fn find(edit tx: Tx, year: Year) -> Round { error.found(tx.find<Round>(access.rounds(), year)) }

// Fails unless the round is open. The lock has an entry wait for a matching that has begun, which
// would otherwise have to start again.
pub fn keep_open(edit tx: Tx, year: Year) {
  check_open(error.found(access.lock_round_shared(edit tx, year)))
}

// Fails unless the round was open.
pub fn close(coordinator: Coordinator, edit tx: Tx, year: Year) {
  all = access.all_rounds(coordinator)
  check_open(error.found(tx.find_for_update<Round>(all, year)))
  tx.execute("update {all} set matched_at = now() where year = {year}")
}

fn check_open(round: Round) {
  if round.matched_at is not none {
    fail error.conflict("That round has been matched.", code: "round_closed")
  }
}
