import json
import keys
import tasks
import server/scenarios { anonymous, wait }
import ./scenes {
  Cast, colleague, coordinator, dismiss, end_pair, entrants, match_now, match_six, offer, pairs_in,
  read_outcome, running_in, seek, shortages_in, start_round, test_keys, unmatched_in, with_server,
}

with scenarios
with Keys, keys.KeyChecks = test_keys()

test "either of its people or the coordinator ends a pair, and a repeat changes nothing" {
  with_server(() => {
    Cast { mo, ann, .. } = match_six()
    allowed = [ann.client, mo.client, coordinator()]
    expect end_pair(allowed[each(0..3)], ann, mo).status() == 204

    outcome = read_outcome()
    expect pairs_in(outcome) == ["Ann with Mo", "Bob with Mo", "Dan with Nia"]
    expect running_in(outcome) == ["Bob with Mo", "Dan with Nia"]
    expect unmatched_in(outcome) == ["Ann", "Cat"] and shortages_in(outcome) == ["sql 3, 2, 2"]

    // Nothing says who ended it.
    shown = json.object()
      .put("employee_id", ann.id)
      .put("employee", "Ann")
      .put("mentor_id", mo.id)
      .put("mentor", "Mo")
      .put("started_at", outcome.text_at("pairs.1.started_at"))
      .put("ended_at", outcome.text_at("pairs.0.ended_at"))
      .finish()
    expect outcome.json_at("pairs.0") == shown
    for who in [ann, mo] {
      expect who.client.get("/rounds/2027/matching/me").json_at("pairs.0") == shown
    }

    wait(1h)
    for client in allowed { expect end_pair(client, ann, mo).status() == 204 }
    expect read_outcome().body == outcome.body
  })
}

test "anyone else can't tell a pair, running or ended, from one that never existed" {
  with_server(() => {
    Cast { mo, nia, ann, bob, cat, .. } = match_six()
    if each(false, true) { _ = end_pair(ann.client, ann, mo) }
    before = read_outcome()

    missing = end_pair(cat.client, cat, mo)
    expect missing.status() == 404
    for reply in [
      end_pair(cat.client, ann, mo),
      end_pair(bob.client, ann, mo),
      end_pair(nia.client, ann, mo),
      end_pair(ann.client, mo, ann),
      end_pair(ann.client, ann, mo, year: 2030),
      end_pair(coordinator(), cat, mo),
    ] {
      expect reply.status() == 404 and reply.body == missing.body
    }

    expect end_pair(anonymous(), ann, mo).status() == 401
    expect read_outcome().body == before.body
  })
}

test "ending a pair leaves the same people's other pairs running" {
  with_server(() => {
    (ann, mo) = (colleague("Ann"), colleague("Mo"))
    for year in [2027, 2028] {
      start_round(year)
      for who in [ann, mo] {
        _ = seek(who, ["Go"], year: year)
        _ = offer(who, ["Go"], 1, year: year)
      }

      _ = match_now(year)
    }

    expect end_pair(ann.client, ann, mo).status() == 204
    expect running_in(read_outcome()) == ["Mo with Ann"]
    expect running_in(read_outcome(2028)) == ["Ann with Mo", "Mo with Ann"]
  })
}

test "all three can end a pair at once" {
  with_server(() => {
    Cast { mo, ann, .. } = match_six()
    clients = [ann.client, mo.client, coordinator()]
    expect tasks.map(clients, client => end_pair(client, ann, mo).status()) == [204, 204, 204]
    expect running_in(read_outcome()) == ["Bob with Mo", "Dan with Nia"]
  })
}

test "a yearly pair started when its round was matched" {
  with_server(() => {
    _ = match_six()
    wait(1h)
    expect read_outcome().text_at("pairs.2.started_at")
      == coordinator().get("/rounds").text_at("items.0.matched_at")
  })
}

// ## Leavers

test "a mentor who leaves loses their entry and their pairs, and coming back restores neither" {
  with_server(() => {
    Cast { mo, ann, .. } = match_six()
    _ = end_pair(ann.client, ann, mo)
    first_end = read_outcome().text_at("pairs.0.ended_at")
    wait(1h)

    expect dismiss(mo.id).status() == 204
    if each(false, true) {
      _ = coordinator().patch("/people/{mo.id}", `{"is_active":true}`)
    }

    outcome = read_outcome()
    expect pairs_in(outcome) == ["Ann with Mo", "Bob with Mo", "Dan with Nia"]
    expect running_in(outcome) == ["Dan with Nia"] and entrants("mentors") == ["Nia"]
    expect unmatched_in(outcome) == ["Ann", "Bob", "Cat"]
    expect shortages_in(outcome) == ["sql 3, 3, 3"]
    expect outcome.text_at("pairs.0.ended_at") == first_end
  })
}

test "an employee who leaves is neither paired nor waiting in any round" {
  with_server(() => {
    Cast { mo, ann, cat, .. } = match_six()
    start_round(2028)
    _ = seek(ann, ["sql"], year: 2028)
    _ = offer(mo, ["sql"], 1, year: 2028)
    _ = match_now(2028)

    for leaver in [ann, cat] { _ = dismiss(leaver.id) }
    expect running_in(read_outcome()) == ["Bob with Mo", "Dan with Nia"]
    expect running_in(read_outcome(2028)) == []
    for outcome in [read_outcome(), read_outcome(2028)] {
      expect unmatched_in(outcome) == [] and shortages_in(outcome) == []
    }
  })
}
