import keys
import tasks
import server/scenarios { kill, start }
import server/test_db
import ./scenes {
  Colleague, colleague, coordinator, dismiss, exclude, hire, match_now, offer, pairs_in, seek,
  read_outcome, running_in, shortages_in, unmatched_in, set_manager, start_round, test_keys,
  with_new_token, with_server, Trio, match_three, read_openings, refusal_in,
}

with scenarios
with Keys, keys.KeyChecks = test_keys()

test "the coordinator gets the pairs and the shortages, and others only their own pairs" {
  with_server(() => {
    start_round()
    (ann, bo, cy, mo) = (colleague("Ann"), colleague("Bo"), colleague("Cy"), colleague("Mo"))
    _ = offer(mo, ["SQL", "Go"], 2, ranking: [cy.id])
    _ = seek(ann, ["sql", " SQL", "Art"])  // That's only one shared topic, and Bo has two.
    _ = seek(bo, ["go", "Sql"])
    _ = seek(cy, ["go"])
    expect coordinator().get("/rounds/2027/matching").status() == 404
    expect mo.client.post("/rounds/2027/matching", "").status() == 403

    outcome = match_now()
    expect outcome.status() == 201 and pairs_in(outcome) == ["Bo with Mo", "Cy with Mo"]
    expect outcome.json_at("unmatched") == `[{"id":1,"name":"Ann"}]`
    expect outcome.json_at("shortages") == json.encode([
      Shortage { topic: "art", wanted_by: 1, unserved: 1, unmatched: 1 },
      Shortage { topic: "sql", wanted_by: 2, unserved: 1, unmatched: 1 },
    ])

    kill()
    start([])
    expect coordinator().get("/rounds/2027/matching").body == outcome.body
    expect mo.client.get("/rounds/2027/matching").status() == 403
    expect pairs_in(ann.client.get("/rounds/2027/matching/me")) == []
    expect pairs_in(bo.client.get("/rounds/2027/matching/me")) == ["Bo with Mo"]
    expect pairs_in(mo.client.get("/rounds/2027/matching/me")) == ["Bo with Mo", "Cy with Mo"]
  })
}

test "an outcome has people's names as they are now" {
  with_server(() => {
    Trio { mo, ann, bob } = match_three()
    _ = coordinator().patch("/people/{mo.id}", `{"name":"Maureen"}`)
    _ = coordinator().patch("/people/{bob.id}", `{"name":"Rob"}`)
    outcome = read_outcome()
    expect running_in(outcome) == ["Ann with Maureen"] and unmatched_in(outcome) == ["Rob"]
    expect pairs_in(ann.client.get("/rounds/2027/matching/me")) == ["Ann with Maureen"]
  })
}

test "a round has no outcome until it's matched, even if an earlier one has" {
  with_server(() => {
    ann = match_three().ann
    start_round(2028)
    expect read_outcome(2028).status() == 404
    expect ann.client.get("/rounds/2028/matching/me").status() == 404
    expect refusal_in(read_openings(ann, 2028)) == "409 not_matched"
  })
}

test "each kind of unsuitable mentor is passed over, even if they were ranked" {
  with_server(() => {
    start_round()
    (above, between) = (colleague("Above"), hire("Between"))
    ann = colleague("Ann", between)
    (below, shunned, shy) = (colleague("Below", ann.id), colleague("Shunned"), colleague("Shy"))
    (gone, busy, fine) = (colleague("Gone"), colleague("Busy"), colleague("Fine"))
    for mentor in [ann, above, below, shunned, shy, gone, fine] {
      expect offer(mentor, ["Go"], 1).status() == 204
    }

    afternoons = `{"expertise":["Go"],"capacity":1,"free_hours":[{"day":"mon","from":12,"to":17}]}`
    expect busy.client.put("/rounds/2027/mentors/me", afternoons).status() == 204
    _ = seek(ann, ["Go"], ranking: [above.id, below.id, shunned.id, shy.id, gone.id, busy.id])

    _ = set_manager(between, above.id)
    for id in [between, gone.id] { _ = dismiss(id) }
    _ = exclude(ann, shunned.id)
    _ = exclude(shy, ann.id)
    _ = with_new_token("Shy", shy.id)  // This seals the exclusion.
    expect pairs_in(match_now()) == ["Ann with Fine"]
  })
}

test "a tie goes to whoever entered first, even if they've changed their entry" {
  with_server(() => {
    start_round()
    (ann, bo) = (colleague("Ann"), colleague("Bo"))
    _ = offer(colleague("Mo"), ["Go"], 1)
    for employee in [bo, ann, bo] { _ = seek(employee, ["Go"]) }
    expect pairs_in(match_now()) == ["Bo with Mo"]
  })
}

test "someone who withdraws loses their place in a tie, and a yearly reply has no new_pairs" {
  with_server(() => {
    Trio { mo, ann, bob } = match_three()
    start_round(2028)
    _ = offer(mo, ["sql"], 1, year: 2028)
    for employee in [ann, bob] { _ = seek(employee, ["sql"], year: 2028) }
    _ = ann.client.delete("/rounds/2028/employees/me")
    _ = seek(ann, ["sql"], year: 2028)

    outcome = match_now(2028)
    expect pairs_in(outcome) == ["Bob with Mo"]
    expect json.decode<Map<Text, json.RawJson>>(outcome.body).keys()
      == ["pairs", "unmatched", "shortages"]
  })
}

test "a round is matched once, and the next one only keeps the exclusions" {
  with_server(() => {
    expect match_now().status() == 404
    start_round()
    (ann, bo, mo) = (colleague("Ann"), colleague("Bo"), colleague("Mo"))
    for employee in [ann, bo] { _ = seek(employee, ["Go"]) }
    _ = offer(mo, ["Go"], 2)
    _ = exclude(bo, mo.id)
    outcome = match_now()
    expect match_now().status() == 409
    expect offer(mo, ["Go"], 1).status() == 204 and seek(ann, ["Go"]).status() == 204
    expect ann.client.delete("/rounds/2027/employees/me").status() == 409

    start_round(2028)
    _ = seek(bo, ["Go"], year: 2028)
    _ = offer(mo, ["Go"], 2, year: 2028)
    expect pairs_in(match_now(2028)) == []
    expect coordinator().get("/rounds/2027/matching").body == outcome.body
  })
}

test "of matchings and entries at once, one matching wins, and has each accepted entry" {
  with_server(() => {
    start_round()
    employees = [colleague("Ann"), colleague("Bo")]
    _ = offer(colleague("Mo"), ["Go"], 2)
    delay = each(0ms, 1ms, 5ms)
    replies = tasks.map_index(4, i => {
      if i >= 2 { return match_now() }
      _ = tasks.sleep(delay * i)
      seek(employees[i], ["Go"])
    })

    // Someone is only left waiting if they entered after the matching was saved.
    matchings = replies[2..].sorted_by(reply => reply.status())
    expect matchings.map(reply => reply.status()) == [201, 409] and unmatched_in(matchings[0]) == []
    (pairs, late) = (pairs_in(matchings[0]), unmatched_in(read_outcome()))
    for i, name in ["Ann", "Bo"] {
      expect replies[i].status()
        == if pairs.has("{name} with Mo") or late.has(name) { 204 } else { 409 }
    }
  })
}

test "whatever fails, a matching is saved whole or can be run again" {
  set_time_limit(5m)
  with_server(() => {
    start_round()
    _ = seek(colleague("Ann"), ["Go", "Art"])
    _ = offer(colleague("Mo"), ["Go"], 1)
    first = simulate(() => match_now())
    retry = match_now().status()
    expect retry == 409 or (retry == 201 and first.end is not :status(201))

    outcome = coordinator().get("/rounds/2027/matching")
    expect pairs_in(outcome) == ["Ann with Mo"] and outcome.int_at("shortages.size") == 1
  })
}

// ## Moves after a matching

fn enter_both(employee: Colleague, mentor: Colleague) {
  start_round()
  _ = seek(employee, ["Go"])
  _ = offer(mentor, ["Go"], 2)
}

fn live_pairs() -> List<Text> { running_in(read_outcome()) }

test "a move that puts a pair in one line ends it for good, and no other" {
  with_server(() => {
    (anns_boss, mos_boss) = (hire("Ann's boss"), hire("Mo's boss"))
    (ann, mo) = (colleague("Ann", anns_boss), colleague("Mo", mos_boss))
    enter_both(ann, mo)
    _ = seek(colleague("Bo"), ["Go"])
    _ = match_now()
    expect live_pairs() == ["Ann with Mo", "Bo with Mo"]

    (moved, manager) = each((anns_boss, mo.id), (mos_boss, ann.id))
    expect set_manager(moved, manager).status() == 204 and live_pairs() == ["Bo with Mo"]
    expect set_manager(moved, none).status() == 204 and live_pairs() == ["Bo with Mo"]
    expect ann.client.get("/rounds/2027/matching/me").contains("ended_at")
  })
}

test "once a move has ended a pair, its employee is unmatched and its place is free" {
  with_server(() => {
    start_round()
    (ann, bo, mo, ny) = (colleague("Ann"), colleague("Bo"), colleague("Mo"), colleague("Ny"))
    _ = seek(ann, ["Go"])
    _ = seek(bo, ["Art", "Go"], ranking: [ny.id])
    _ = offer(mo, ["Go"], 1, ranking: [ann.id])
    _ = offer(ny, ["Art"], 1)
    expect shortages_in(match_now()) == ["go 2, 1, 0"]

    _ = set_manager(ann.id, mo.id)
    expect unmatched_in(read_outcome()) == ["Ann"]
      and shortages_in(read_outcome()) == ["go 2, 2, 1"]
  })
}

test "a move during a matching leaves nobody mentored by their manager" {
  with_server(() => {
    (ann, mo) = (colleague("Ann"), colleague("Mo"))
    enter_both(ann, mo)
    first = each(0, 1)
    statuses = tasks.map_index(2, i => {
      if i == first { match_now().status() } else { set_manager(ann.id, mo.id).status() }
    })

    expect statuses.sorted() == [201, 204] and live_pairs() == []
  })
}

test "the database refuses a wrong reporting line, and a mentor in one" {
  with_server(() => {
    enter_both(colleague("Ann"), colleague("Mo"))
    _ = match_now()
    _ = hire("Other")
    with db.Pool = db.new_pool(), db.Db = test_db.of_scene() {
      expect db.execute("update person set manager_id = 3 where id = 1") fails _
      expect db.execute(
        "update person set manager_id = 2, managers = array[2] where id = 1"
      ) fails _
      expect db.execute("update person set manager_id = 3, managers = array[3] where id = 1") == 1
      expect db.execute(
        "update person set manager_id = 2, managers = array[2] where id = 3"
      ) fails _
    }
  })
}
