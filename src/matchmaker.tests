import json
import keys
import random
import tasks
import server/scenarios
import server/test_db
import ./company { Company, Outcome }
import ./scenes {
  colleague, coordinator, match_now, offer, pairs_in, seek, start_round, test_keys, with_server,
}

with scenarios
with Keys, keys.KeyChecks = test_keys()

// Both rounds are open at once, so that either would show an entry or a pair of the other's.
test "drawn rounds follow every rule, from people's entries to the saved outcome" (seed: Int) {
  set_time_limit(5m)
  with_server(() => {
    var rng = random.new(seed), firm = Company.found(8, [2027, 2028])
    for (year, steps) in [(2027, 50), (2028, 15)] {
      for _ in 0..steps { firm.perform(firm.draw_step(edit rng)) }
      firm.judge(year, json.decode<Outcome>(match_now(year).body))
      firm.open_years.retain(open => open != year)
    }

    // People have moved since the first round.
    first = json.decode<Outcome>(coordinator().get("/rounds/2027/matching").body)
    for pair in first.pairs {
      expect pair.ended_at is not none or not firm.share_a_line(pair.employee_id, pair.mentor_id)
    }
  })
}

// The lock holds a matching up just after it takes its snapshot, so its draft misses the change.
fn commit_during_draft(change: sql.Statement) {
  with db.Pool = db.new_pool(), db.Db = test_db.of_scene() {
    db.transaction_no_retry(tx => {
      tx.execute("lock table entry")
      expect tx.execute_and_count(change) == 1
      _ = tasks.sleep(1s)
    })
  }
}

test "a draft is made again if someone in it leaves, moves or excludes the other meanwhile" {
  with_server(() => {
    start_round()
    _ = seek(colleague("Ann"), ["Go"])
    for name in ["Mo", "Ny"] { _ = offer(colleague(name), ["Go"], 1) }
    change: sql.Statement = each(
      """
        with withdrawn as (delete from entry where person_id = 2)
        update person set is_active = false, token_hash = null where id = 2
        """,
      "update person set manager_id = 2, managers = array[2] where id = 1",
      "update person set manager_id = 1, managers = array[1] where id = 2",
      "insert into exclusion values (1, 2)",
      "insert into exclusion values (2, 1)",
    )

    (_, outcome) = tasks.all(
      () => commit_during_draft(change),
      () => {
        _ = tasks.sleep(500ms)
        match_now()
      },
    )

    expect pairs_in(outcome) == ["Ann with Ny"]
  })
}
