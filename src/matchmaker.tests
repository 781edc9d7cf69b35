import keys
import tasks
import server/scenarios
import server/test_db
import ./scenes { colleague, match_now, offer, pairs_in, seek, start_round, test_keys, with_server }

with scenarios
with Keys, keys.KeyChecks = test_keys()

// The lock holds a matching up just after it takes its snapshot, so its draft misses the change.
fn commit_during_draft(change: sql.Statement) {
  with db.Pool = db.new_pool(), db.Db = test_db.of_scene() {
    db.transaction_no_retry(tx => {
      tx.execute("lock table entry")
      expect tx.execute_and_count(change) == 1
      _ = tasks.sleep(1s)
    })
  }
}

test "a draft is made again if someone in it leaves, moves or excludes the other meanwhile" {
  with_server(() => {
    start_round()
    _ = seek(colleague("Ann"), ["Go"])
    for name in ["Mo", "Ny"] { _ = offer(colleague(name), ["Go"], 1) }
    change: sql.Statement = each(
      """
        with withdrawn as (delete from entry where person_id = 2)
        update person set is_active = false, token_hash = null where id = 2
        """,
      "update person set manager_id = 2, managers = array[2] where id = 1",
      "update person set manager_id = 1, managers = array[1] where id = 2",
      "insert into exclusion values (1, 2)",
      "insert into exclusion values (2, 1)",
    )

    (_, outcome) = tasks.all(
      () => commit_during_draft(change),
      () => {
        _ = tasks.sleep(500ms)
        match_now()
      },
    )

    expect pairs_in(outcome) == ["Ann with Ny"]
  })
}
