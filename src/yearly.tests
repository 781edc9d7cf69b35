import json
import keys
import tasks
import server/scenarios
import ./scenes {
  Trio, colleague, coordinator, dismiss, exclude, hire, match_now, match_three, offer, pairs_in,
  read_outcome, seek, set_manager, start_round, test_keys, unmatched_in, with_new_token,
  with_server,
}

with scenarios
with Keys, keys.KeyChecks = test_keys()

test "each kind of unsuitable mentor is passed over, even if they were ranked" {
  with_server(() => {
    start_round()
    (above, between) = (colleague("Above"), hire("Between"))
    ann = colleague("Ann", between)
    (below, shunned, shy) = (colleague("Below", ann.id), colleague("Shunned"), colleague("Shy"))
    (gone, busy, fine) = (colleague("Gone"), colleague("Busy"), colleague("Fine"))
    for mentor in [ann, above, below, shunned, shy, gone, fine] {
      expect offer(mentor, ["Go"], 1).status() == 204
    }

    afternoons = `{"expertise":["Go"],"capacity":1,"free_hours":[{"day":"mon","from":12,"to":17}]}`
    expect busy.client.put("/rounds/2027/mentors/me", afternoons).status() == 204
    _ = seek(ann, ["Go"], ranking: [above.id, below.id, shunned.id, shy.id, gone.id, busy.id])

    _ = set_manager(between, above.id)
    for id in [between, gone.id] { _ = dismiss(id) }
    _ = exclude(ann, shunned.id)
    _ = exclude(shy, ann.id)
    _ = with_new_token("Shy", shy.id)  // This seals the exclusion.
    expect pairs_in(match_now()) == ["Ann with Fine"]
  })
}

test "a tie goes to whoever entered first, even if they've changed their entry" {
  with_server(() => {
    start_round()
    (ann, bo) = (colleague("Ann"), colleague("Bo"))
    _ = offer(colleague("Mo"), ["Go"], 1)
    for employee in [bo, ann, bo] { _ = seek(employee, ["Go"]) }
    expect pairs_in(match_now()) == ["Bo with Mo"]
  })
}

test "someone who withdraws loses their place in a tie, and a yearly reply has no new_pairs" {
  with_server(() => {
    Trio { mo, ann, bob } = match_three()
    start_round(2028)
    _ = offer(mo, ["sql"], 1, year: 2028)
    for employee in [ann, bob] { _ = seek(employee, ["sql"], year: 2028) }
    _ = ann.client.delete("/rounds/2028/employees/me")
    _ = seek(ann, ["sql"], year: 2028)

    outcome = match_now(2028)
    expect pairs_in(outcome) == ["Bob with Mo"]
    expect json.decode<Map<Text, json.RawJson>>(outcome.body).keys()
      == ["pairs", "unmatched", "shortages"]
  })
}

test "a round is matched once, and the next one only keeps the exclusions" {
  with_server(() => {
    expect match_now().status() == 404
    start_round()
    (ann, bo, mo) = (colleague("Ann"), colleague("Bo"), colleague("Mo"))
    for employee in [ann, bo] { _ = seek(employee, ["Go"]) }
    _ = offer(mo, ["Go"], 2)
    _ = exclude(bo, mo.id)
    outcome = match_now()
    expect match_now().status() == 409
    expect offer(mo, ["Go"], 1).status() == 204 and seek(ann, ["Go"]).status() == 204
    expect ann.client.delete("/rounds/2027/employees/me").status() == 409

    start_round(2028)
    _ = seek(bo, ["Go"], year: 2028)
    _ = offer(mo, ["Go"], 2, year: 2028)
    expect pairs_in(match_now(2028)) == []
    expect coordinator().get("/rounds/2027/matching").body == outcome.body
  })
}

test "of matchings and entries at once, one matching wins, and has each accepted entry" {
  with_server(() => {
    start_round()
    employees = [colleague("Ann"), colleague("Bo")]
    _ = offer(colleague("Mo"), ["Go"], 2)
    delay = each(0ms, 1ms, 5ms)
    replies = tasks.map_index(4, i => {
      if i >= 2 { return match_now() }
      _ = tasks.sleep(delay * i)
      seek(employees[i], ["Go"])
    })

    // Someone is only left waiting if they entered after the matching was saved.
    matchings = replies[2..].sorted_by(reply => reply.status())
    expect matchings.map(reply => reply.status()) == [201, 409] and unmatched_in(matchings[0]) == []
    (pairs, late) = (pairs_in(matchings[0]), unmatched_in(read_outcome()))
    for i, name in ["Ann", "Bo"] {
      expect replies[i].status()
        == if pairs.has("{name} with Mo") or late.has(name) { 204 } else { 409 }
    }
  })
}

test "whatever fails, a matching is saved whole or can be run again" {
  set_time_limit(5m)
  with_server(() => {
    start_round()
    _ = seek(colleague("Ann"), ["Go", "Art"])
    _ = offer(colleague("Mo"), ["Go"], 1)
    first = simulate(() => match_now())
    retry = match_now().status()
    expect retry == 409 or (retry == 201 and first.end is not :status(201))

    outcome = coordinator().get("/rounds/2027/matching")
    expect pairs_in(outcome) == ["Ann with Mo"] and outcome.int_at("shortages.size") == 1
  })
}
