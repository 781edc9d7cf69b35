// A matching holds its round while it runs. People's changes could spoil its drafts, so anyone
// could otherwise keep it from being saved. Several matchings may hold a round at once.
import error
import sql { Row }
import server/db { Tx }
import server/row
import ./access { Coordinator }

// A matching that failed may have had no chance to say so, and so holds on until its time is up, or
// until a later one is saved.
pub const time_limit = 3m

// Ids are in the order that the matchings began.
pub type Hold { id: Int, year: Int, deadline: Moment }
Hold is Row

pub fn begin(coordinator: Coordinator, edit tx: Tx, year: Int) -> Hold {
  row.required(tx.execute_one<Hold>("""
    insert into {access.all_holds(coordinator)} (year, deadline)
    values ({year}, now() + {time_limit}) returning *
    """))
}

pub fn Hold.release(self, coordinator: Coordinator, edit tx: Tx) {
  tx.execute("delete from {access.all_holds(coordinator)} where id = {@id}")
}

// The earlier matchings may have crashed. One that's still running will restore its hold.
pub fn Hold.release_with_earlier(self, coordinator: Coordinator, edit tx: Tx) {
  tx.execute("delete from {access.all_holds(coordinator)} where year = {@year} and id <= {@id}")
}

// Returns true if a later matching had released it.
pub fn Hold.restore(self, coordinator: Coordinator, edit tx: Tx) -> Bool {
  added = tx.execute_and_count("""
    insert into {access.all_holds(coordinator)} (id, year, deadline)
    values ({@id}, {@year}, {@deadline}) on conflict (id) do nothing
    """)
  added > 0
}

pub fn release_all(coordinator: Coordinator, edit tx: Tx, year: Int) {
  tx.execute("delete from {access.all_holds(coordinator)} where year = {year}")
}

pub fn check_no_matching_runs(edit tx: Tx) {
  if tx.one<Int>("select id from {access.holds()} where deadline > now() limit 1") is not none {
    fail error.conflict("A matching is running. Try again in a few minutes.", code: "matching_runs")
  }
}

// Only a top-up can hold a round that takes entries or has pairs.
pub fn check_no_top_up_runs(edit tx: Tx, year: Int) {
  running =
    tx.one<Int>("select id from {access.holds()} where year = {year} and deadline > now() limit 1")
  if running is not none {
    fail error.conflict("A top-up is running. Try again in a few minutes.", code: "matching_runs")
  }
}
