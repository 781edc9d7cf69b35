// What a move in the reporting line does to pairs.
import keys
import tasks
import server/scenarios
import ./scenes {
  Colleague, colleague, hire, match_now, offer, read_outcome, running_in, seek, set_manager,
  shortages_in, start_round, test_keys, unmatched_in, with_server,
}

with scenarios
with Keys, keys.KeyChecks = test_keys()

fn enter_both(employee: Colleague, mentor: Colleague) {
  start_round()
  _ = seek(employee, ["Go"])
  _ = offer(mentor, ["Go"], 2)
}

test "a move that puts a pair in one line ends it for good, and no other" {
  with_server(() => {
    (anns_boss, mos_boss) = (hire("Ann's boss"), hire("Mo's boss"))
    (ann, mo) = (colleague("Ann", anns_boss), colleague("Mo", mos_boss))
    enter_both(ann, mo)
    _ = seek(colleague("Bo"), ["Go"])
    _ = match_now()
    expect running_in(read_outcome()) == ["Ann with Mo", "Bo with Mo"]

    (moved, manager) = each((anns_boss, mo.id), (mos_boss, ann.id))
    expect set_manager(moved, manager).status() == 204
      and running_in(read_outcome()) == ["Bo with Mo"]
    expect set_manager(moved, none).status() == 204 and running_in(read_outcome()) == ["Bo with Mo"]
    expect ann.client.get("/rounds/2027/matching/me").contains("ended_at")
  })
}

test "once a move has ended a pair, its employee is unmatched and its place is free" {
  with_server(() => {
    start_round()
    (ann, bo, mo, ny) = (colleague("Ann"), colleague("Bo"), colleague("Mo"), colleague("Ny"))
    _ = seek(ann, ["Go"])
    _ = seek(bo, ["Art", "Go"], ranking: [ny.id])
    _ = offer(mo, ["Go"], 1, ranking: [ann.id])
    _ = offer(ny, ["Art"], 1)
    expect shortages_in(match_now()) == ["go 2, 1, 0"]

    _ = set_manager(ann.id, mo.id)
    expect unmatched_in(read_outcome()) == ["Ann"]
      and shortages_in(read_outcome()) == ["go 2, 2, 1"]
  })
}

test "a move during a matching leaves nobody mentored by their manager" {
  with_server(() => {
    (ann, mo) = (colleague("Ann"), colleague("Mo"))
    enter_both(ann, mo)
    first = each(0, 1)
    statuses = tasks.map_index(2, i => {
      if i == first { match_now().status() } else { set_manager(ann.id, mo.id).status() }
    })

    expect statuses.sorted() == [201, 204] and running_in(read_outcome()) == []
  })
}
