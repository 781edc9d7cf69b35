import json
import keys
import random
import tasks
import server/scenarios { Reply }
import server/test_db
import ./company { Company, Outcome, Step, pick }
import ./scenes {
  dismiss, exclude, set_manager, colleague, coordinator, match_now, offer, pairs_in, seek,
  start_round, test_keys, with_server,
}

with scenarios
with Keys, keys.KeyChecks = test_keys()

// Both rounds are open at once, so that either would show an entry or a pair of the other's.
test "drawn rounds follow every rule, from people's entries to the saved outcome" (seed: Int) {
  set_time_limit(5m)
  with_server(() => {
    var rng = random.new(seed), firm = Company.found(8, [2027, 2028])
    for (year, steps) in [(2027, 50), (2028, 15)] {
      for _ in 0..steps { firm.perform(firm.draw_step(edit rng)) }
      firm.judge(year, json.decode<Outcome>(match_now(year).body))
      firm.open_years.retain(open => open != year)
    }

    // People have moved since the first round.
    first = json.decode<Outcome>(coordinator().get("/rounds/2027/matching").body)
    for pair in first.pairs {
      expect pair.ended_at is not none or not firm.share_a_line(pair.employee_id, pair.mentor_id)
    }
  })
}

// The lock holds a matching up just after it takes its snapshot, so its draft misses the change.
fn commit_during_draft(change: sql.Statement) {
  with db.Pool = db.new_pool(), db.Db = test_db.of_scene() {
    db.transaction_no_retry(tx => {
      tx.execute("lock table entry")
      expect tx.execute_and_count(change) == 1
      _ = tasks.sleep(1s)
    })
  }
}

test "a draft is made again if someone in it leaves, moves or excludes the other meanwhile" {
  with_server(() => {
    start_round()
    _ = seek(colleague("Ann"), ["Go"])
    for name in ["Mo", "Ny"] { _ = offer(colleague(name), ["Go"], 1) }
    change: sql.Statement = each(
      """
        with withdrawn as (delete from entry where person_id = 2)
        update person set is_active = false, token_hash = null where id = 2
        """,
      "update person set manager_id = 2, managers = array[2] where id = 1",
      "update person set manager_id = 1, managers = array[1] where id = 2",
      "insert into exclusion values (1, 2)",
      "insert into exclusion values (2, 1)",
    )

    (_, outcome) = tasks.all(
      () => commit_during_draft(change),
      () => {
        _ = tasks.sleep(500ms)
        match_now()
      },
    )

    expect pairs_in(outcome) == ["Ann with Ny"]
  })
}

// A draft reads both of these tables, so a lock on either one holds it up.
type Locked = entries | exclusions

fn Locked.statement(self) -> sql.Statement {
  match self {
    :entries => "lock table entry"
    :exclusions => "lock table exclusion"
  }
}

// Like `commit_during_draft`, for requests. They can't use the table that's locked.
// Returns the matching's reply, and what `requests` returned.
fn match_during<T: Copy + Owned>(locked: Locked, requests: concurrent fn() -> T) -> (Reply, T) {
  (_, result, outcome) = tasks.all(
    () => with db.Pool = db.new_pool(), db.Db = test_db.of_scene() {
      db.transaction_no_retry(tx => {
        _ = tx.execute_and_count(locked.statement())
        _ = tasks.sleep(2s)
      })
    },
    () => {
      _ = tasks.sleep(1s)
      requests()
    },
    () => {
      _ = tasks.sleep(500ms)
      match_now()
    },
  )

  (outcome, result)
}

test "a pair that becomes suitable while a draft is made isn't overlooked" {
  with_server(() => {
    start_round()
    (ann, mo) = (colleague("Ann"), colleague("Mo"))
    _ = seek(ann, ["Go"])
    for mentor in [mo, colleague("Ny")] { _ = offer(mentor, ["Go"], 1) }

    (one, other) = each((ann, mo), (mo, ann))
    (outcome, change) = if each(false, true) {
      _ = exclude(one, other.id)
      match_during(:entries, () => one.client.delete("/me/exclusions/{other.id}"))
    } else {
      _ = set_manager(one.id, other.id)
      match_during(:entries, () => set_manager(one.id, none))
    }

    expect change.status() == 204 and pairs_in(outcome) == ["Ann with Mo"]
  })
}

test "an unmatched employee who leaves while a draft is made causes no shortage" {
  with_server(() => {
    start_round()
    ann = colleague("Ann")
    _ = seek(ann, ["Go"])
    (outcome, _) = match_during(:exclusions, () => dismiss(ann.id))
    expect outcome.body == `{"pairs":[],"unmatched":[],"shortages":[]}`
  })
}

test "a spare mentor who leaves while a draft is made hides no shortage" {
  with_server(() => {
    start_round()
    (ann, mo, ny) = (colleague("Ann"), colleague("Mo"), colleague("Ny"))
    _ = seek(ann, ["Go", "Art"])
    _ = offer(mo, ["Go"], 1)
    _ = offer(ny, ["Art"], 1)
    (outcome, _) = match_during(:exclusions, () => dismiss(ny.id))
    expect outcome.json_at("shortages")
      == `[{"topic":"art","wanted_by":1,"unserved":1,"unmatched":0}]`
  })
}

test "someone who leaves and comes back while a draft is made has no entry to be paired by" {
  with_server(() => {
    start_round()
    (ann, mo) = (colleague("Ann"), colleague("Mo"))
    _ = seek(ann, ["Go"])
    _ = offer(mo, ["Go"], 1)
    id = each(ann.id, mo.id)
    (outcome, comeback) = match_during(:exclusions, () => {
      _ = dismiss(id)
      coordinator().patch("/people/{id}", `{"is_active":true}`)
    })

    expect comeback.status() == 204 and pairs_in(outcome) == []
  })
}

fn can_pass_lock(step: Step, locked: Locked) -> Bool {
  match step {
    :enter(_) | :withdraw(_) => false  // The round has closed.
    :move(_, _) => true
    :exclude(_, _) | :lift(_, _) | :renew_token(_) | :come_back(_) => locked is :entries
    :leave(_) => locked is :exclusions
  }
}

test "whatever changes while a draft is made, the saved outcome follows every rule" (seed: Int) {
  set_time_limit(5m)
  with_server(() => {
    var rng = random.new(seed), firm = Company.found(6, [2027])
    for _ in 0..30 { firm.perform(firm.draw_step(edit rng)) }

    locked = pick(edit rng, [Locked.entries, :entries, :exclusions])
    (outcome, changed) = match_during(locked, () => {
      var changing = firm, draws = copy rng
      for _ in 0..12 {
        step = changing.draw_step(edit draws)
        if can_pass_lock(step, locked) { changing.perform(step) }
      }

      changing
    })

    changed.judge(2027, json.decode<Outcome>(outcome.body))
  })
}
