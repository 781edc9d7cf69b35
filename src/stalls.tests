// The two ways for a test to act while a matching runs. A matching takes almost none of a test's
// time, so both hold it up with locks.
// - `pause` stops it once, at a known stage. Use that for what one change or mishap does.
// - `slow_down` stretches all of its tries. Use that for whether it starts over, and how often.
import sql
import tasks
import server/db
import server/scenarios { Reply }
import server/test_db
import ./scenes { coordinator, execute }

pub table Kind | route: Str {
  yearly       | "matching"
  top_up       | "top-ups"
}

pub fn Kind.run(self, year: Int = 2027, timeout: Duration = 1m) -> Reply {
  coordinator().with_timeout(timeout).post("/rounds/{year}/{@route}", "")
}

// Both times count from the call.
pub fn hold_lock(lock: sql.Statement, from: Duration, until: Duration) {
  _ = tasks.sleep(from)
  with db.Pool = db.new_pool(), db.Db = test_db.of_scene() {
    db.transaction_no_retry(tx => {
      _ = tx.execute_and_count(lock)

      // A transaction that's idle for three seconds is ended.
      var left = until - from
      while left > 2500ms {
        _ = tasks.sleep(2s)
        _ = tx.one<Int>("select 1")
        left -= 2s
      }

      _ = tasks.sleep(left)
    })
  }
}

// ## Pausing

pub type Stage =
  // Its first draft has taken its snapshot, and so misses whatever changes meanwhile. Do anything
  // that reaches an exclusion first. A change that needs the entries, as a move, a departure, a
  // return or an ending does, waits a second for them, and the exclusions are then locked.
  | drafting
  // All of its checks have passed, and it's inserting a pair with this mentor.
  | saving(mentor_id: Int)

// Only the order of these times matters.
const matching_begins = 500ms
const test_acts = 1s
const exclusions_lock = 1500ms
const entries_unlock = 2s
const matching_resumes = 4s

// Runs a matching of 2027, and calls `meanwhile` while it waits at that stage. Returns the
// matching's reply, and what `meanwhile` returned.
pub fn pause<T: Copy + Owned>(
  kind: Kind,
  stage: Stage,
  meanwhile: concurrent fn() -> T,
) -> (Reply, T) {
  began = Clock.now()
  (locks_held, reply, result) = tasks.all(
    () => hold_at(stage),
    () => {
      _ = tasks.sleep(matching_begins)
      kind.run()
    },
    () => {
      _ = tasks.sleep(test_acts)
      done = meanwhile()
      expect Clock.now() < began + matching_resumes
      done
    },
  )

  expect locks_held or reply.end is not :status(200..=499)
  (reply, result)
}

// Returns false if a lock was lost, as it is in an outage.
fn hold_at(stage: Stage) -> Bool {
  match stage {
    // A draft reads the entries and then the exclusions. No one lock would do, since it would also
    // keep out the changes to its own table.
    :drafting => _ = tasks.all(
      () => hold_lock("lock table entry", 0s, entries_unlock),
      () => hold_lock("lock table exclusion", exclusions_lock, matching_resumes),
    ) catch _ {
      return false
    }
    :saving(id) =>
      hold_lock("select 1 from person where id = {id} for update", 0s, matching_resumes)
  }

  true
}

// A person's change that was let in just before a matching began can commit during its draft. After
// this, their requests do the same.
pub fn stop_refusing_changes() { _ = execute("update top_up set deadline = now()") }

// ## Slowing down

shared port Progress = Flag { end, is_running }

type Flag { is_over: Bool = false }

fn Flag.end(edit self) { @is_over = true }

fn Flag.is_running(self) -> Bool { not @is_over }

// Two tasks pass a lock between them, so each draft and each save takes a second or two, as in a
// large round. `meanwhile` is called every second with the number of its turn, starting in the
// first draft. Returns the matching's reply.
pub fn slow_down(kind: Kind, year: Int = 2027, meanwhile: concurrent fn(Int)) -> Reply {
  with Progress = Flag {} {
    (outcome, _, _) = tasks.all(
      () => {
        _ = tasks.sleep(100ms)
        reply = kind.run(year, timeout: 5m)
        Progress.end()
        reply
      },
      () => tasks.map_index(2, _ => {
        while Progress.is_running() { hold_lock("lock table entry", 0s, 1s) }
      }),
      () => {
        _ = tasks.sleep(500ms)
        var turn = 0
        while Progress.is_running() {
          meanwhile(turn)
          turn += 1
          _ = tasks.sleep(1s)
        }
      },
    )

    outcome
  }
}

// Times `slow_down`. Each whole second is a wait for the lock, so a second draft adds several.
pub fn seconds_to_match(kind: Kind, year: Int = 2027, meanwhile: concurrent fn(Int)) -> Int {
  began = Clock.now()
  expect slow_down(kind, year, meanwhile).status() == 201
  (Clock.now() - began).seconds()
}
