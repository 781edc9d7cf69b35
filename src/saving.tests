// A draft that a change has spoiled isn't saved, and the next one goes by that change.
import keys
import sql
import server/scenarios
import ./scenes {
  Cast, colleague, coordinator, dismiss, end_pair, exclude, execute, match_six, new_pairs_in, offer,
  pairs_in, seek, set_manager, start_round, test_keys, with_server,
}
import ./stalls { pause, stop_refusing_changes }

with scenarios
with Keys, keys.KeyChecks = test_keys()

test "a draft is made again if someone in it leaves, moves or excludes the other meanwhile" {
  with_server(() => {
    start_round()
    _ = seek(colleague("Ann"), ["Go"])
    for name in ["Mo", "Ny"] { _ = offer(colleague(name), ["Go"], 1) }
    change: sql.Statement = each(
      """
        with withdrawn as (delete from entry where person_id = 2)
        update person set is_active = false, token_hash = null where id = 2
        """,
      "update person set manager_id = 2, managers = array[2] where id = 1",
      "update person set manager_id = 1, managers = array[1] where id = 2",
      "insert into exclusion values (1, 2)",
      "insert into exclusion values (2, 1)",
    )

    (outcome, changed) = pause(:yearly, :drafting, () => execute(change))
    expect changed == 1 and pairs_in(outcome) == ["Ann with Ny"]
  })
}

test "a pair that becomes suitable while a draft is made isn't overlooked" {
  with_server(() => {
    start_round()
    (ann, mo) = (colleague("Ann"), colleague("Mo"))
    _ = seek(ann, ["Go"])
    for mentor in [mo, colleague("Ny")] { _ = offer(mentor, ["Go"], 1) }

    (one, other) = each((ann, mo), (mo, ann))
    (outcome, change) = if each(false, true) {
      _ = exclude(one, other.id)
      pause(:yearly, :drafting, () => {
        stop_refusing_changes()
        one.client.delete("/me/exclusions/{other.id}")
      })
    } else {
      _ = set_manager(one.id, other.id)
      pause(:yearly, :drafting, () => set_manager(one.id, none))
    }

    expect change.status() == 204 and pairs_in(outcome) == ["Ann with Mo"]
  })
}

test "an unmatched employee who leaves while a draft is made causes no shortage" {
  with_server(() => {
    start_round()
    ann = colleague("Ann")
    _ = seek(ann, ["Go"])
    (outcome, _) = pause(:yearly, :drafting, () => dismiss(ann.id))
    expect outcome.body == `{"pairs":[],"unmatched":[],"shortages":[]}`
  })
}

test "a spare mentor who leaves while a draft is made hides no shortage" {
  with_server(() => {
    start_round()
    (ann, mo, ny) = (colleague("Ann"), colleague("Mo"), colleague("Ny"))
    _ = seek(ann, ["Go", "Art"])
    _ = offer(mo, ["Go"], 1)
    _ = offer(ny, ["Art"], 1)
    (outcome, _) = pause(:yearly, :drafting, () => dismiss(ny.id))
    expect outcome.json_at("shortages")
      == `[{"topic":"art","wanted_by":1,"unserved":1,"unmatched":0}]`
  })
}

test "someone who leaves and comes back while a draft is made has no entry to be paired by" {
  with_server(() => {
    start_round()
    (ann, mo) = (colleague("Ann"), colleague("Mo"))
    _ = seek(ann, ["Go"])
    _ = offer(mo, ["Go"], 1)
    id = each(ann.id, mo.id)
    (outcome, comeback) = pause(:yearly, :drafting, () => {
      _ = dismiss(id)
      coordinator().patch("/people/{id}", `{"is_active":true}`)
    })

    expect comeback.status() == 204 and pairs_in(outcome) == []
  })
}

// Cat waits, and Pat and then Rae have a place for her.
test "a top-up honors a change to an entry or a pair that was on its way when it began" {
  with_server(() => {
    Cast { mo, ann, cat, .. } = match_six()
    (pat, rae, eve) = (colleague("Pat"), colleague("Rae"), colleague("Eve"))
    for mentor in [pat, rae] { _ = offer(mentor, ["sql"], 1) }

    case = each(0..5)
    (outcome, change) = pause(:top_up, :drafting, () => {
      stop_refusing_changes()
      match case {
        0 => seek(cat, ["sql"], ranking: [rae.id])
        1 => offer(mo, ["sql"], 3)
        2 => seek(eve, ["sql"])
        3 => end_pair(ann.client, ann, mo)
        else => {
          _ = pat.client.delete("/rounds/2027/mentors/me")
          offer(pat, ["sql"], 1)  // It's the same entry, but now comes after Rae's.
        }
      }
    })

    expected: List<List<Text>> = [
      ["Cat with Rae"],
      ["Cat with Mo"],
      ["Cat with Pat", "Eve with Rae"],
      ["Ann with Pat", "Cat with Mo"],
      ["Cat with Rae"],
    ]
    expect change.status() == 204 and new_pairs_in(outcome) == expected[case]
  })
}

test "the coordinator can end a pair while a top-up runs, which then fills that place" {
  with_server(() => {
    Cast { mo, ann, .. } = match_six()
    (outcome, _) =
      pause(:top_up, :drafting, () => { expect end_pair(coordinator(), ann, mo).status() == 204 })

    expect new_pairs_in(outcome) == ["Cat with Mo"]
  })
}
