import keys
import server/scenarios
import server/test_db
import ./scenes {
  Cast, Trio, colleague, coordinator, dismiss, end_pair, hire, match_six, match_three, offer,
  pairs_in, read_outcome, running_in, seek, shortages_in, start_round, test_keys, unmatched_in,
  with_server,
}

with scenarios
with Keys, keys.KeyChecks = test_keys()

test "an entry can be read back, replaced and withdrawn, apart from the other side's" {
  with_server(() => {
    ann = colleague("Ann")
    expect seek(ann, ["Go"]).status() == 404
    start_round()
    expect seek(ann, ["Go"]).status() == 204 and offer(ann, ["Art"], 3).status() == 204
    expect seek(ann, ["SQL"], ranking: [colleague("Bo").id]).status() == 204
    expect ann.client.get("/rounds/2027/employees/me").body
      == `{"goals":["SQL"],"free_hours":[{"day":"mon","from":9,"to":12}],"ranking":[2]}`

    expect ann.client.delete("/rounds/2027/employees/me").status() == 204
    expect ann.client.get("/rounds/2027/employees/me").status() == 404
    expect ann.client.get("/rounds/2027/mentors/me").int_at("capacity") == 3
  })
}

test "others only see an entrant's name and topics, until they leave" {
  with_server(() => {
    start_round()
    (ann, bo) = (colleague("Ann"), colleague("Bo"))
    _ = offer(ann, ["Art"], 3, ranking: [bo.id])
    for client in [bo.client, coordinator()] {
      expect client.get("/rounds/2027/mentors").json_at("items")
        == `[{"id":1,"name":"Ann","topics":["Art"]}]`
      expect client.get("/rounds/2027/employees").json_at("items") == "[]"
    }

    expect bo.client.get("/rounds/2027/mentors/me").status() == 404
    expect bo.client.get("/rounds/2028/mentors").status() == 404
    _ = dismiss(ann.id)
    expect bo.client.get("/rounds/2027/mentors").json_at("items") == "[]"
  })
}

test "an entry that makes no sense is refused" {
  with_server(() => {
    start_round()
    (ann, bo) = (colleague("Ann"), colleague("Bo"))
    expect seek(ann, []).status() == 400 and seek(ann, ["\u{a0}"]).status() == 400
    expect offer(ann, ["Go"], 0).status() == 400
    expect seek(ann, ["Go"], ranking: [ann.id]).status() == 400
    expect seek(ann, ["Go"], ranking: [bo.id, bo.id]).status() == 400
    expect seek(ann, ["Go"], ranking: [99]).status() == 400
    for body in [
      `{"goals":["Go"]}`,
      `{"goals":["Go"],"free_hours":[]}`,
      `{"goals":["Go"],"free_hours":[{"day":"mon","from":9,"to":9}]}`,
      `{"goals":["Go"],"free_hours":[{"day":"mon","from":9,"to":25}]}`,
      `{"goals":["\u0000"],"free_hours":[{"day":"mon","from":9,"to":10}]}`,
    ] {
      expect ann.client.put("/rounds/2027/employees/me", body).status() == 400
    }
  })
}

test "an entry may reach each of its limits, but not pass it" {
  with_server(() => {
    Trio { mo, bob, .. } = match_three()
    others = List.filled_by(101, _ => hire("Other"))
    for (extra, status) in [(0, 204), (1, 400)] {
      hours = List.filled(168 + extra, Span { day: :mon, from: 9, to: 12 })
      form = json.object().put("goals", ["sql"]).put("free_hours", hours).finish()
      expect bob.client.put("/rounds/2027/employees/me", form).status() == status
      expect seek(bob, List.filled_by(20 + extra, at => "goal {at}")).status() == status
      expect seek(bob, ["é".repeat(60 + extra)]).status() == status
      expect seek(bob, ["é".repeat(60) + "\u{200b}".repeat(extra)]).status() == status
      expect seek(bob, ["sql"], ranking: others[..100 + extra]).status() == status
      expect offer(mo, ["sql"], 10_000 + extra).status() == status
    }
  })
}

test "a mentor who gives no hours is shown as free all week" {
  with_server(() => {
    days = ["mon", "tue", "wed", "thu", "fri", "sat", "sun"]
    hours = days.map(day => json.object().put("day", day).put("from", 0).put("to", 24).finish())
    expect match_three().mo.client.get("/rounds/2027/mentors/me").body
      == `{"expertise":["sql"],"capacity":1,"free_hours":[` + hours.join(",") + `],"ranking":[]}`
  })
}

test "an entry that's sent again under new idempotency keys stores none of them" {
  with_server(() => {
    start_round()
    ann = colleague("Ann")
    for key in ["one", "two", "three"] {
      client = ann.client.with_header("idempotency-key", key)
      expect client.put("/rounds/2027/mentors/me", `{"expertise":["Go"],"capacity":1}`).status()
        == 204
    }

    expect test_db.rows("select 1 from acted_once").size == 0
  })
}

// ## Late entries

test "a matched round takes late entries, who wait" {
  with_server(() => {
    Cast { mo, cat, .. } = match_six()
    eve = colleague("Eve")
    expect seek(eve, ["sql"], ranking: [mo.id]).status() == 204
    expect unmatched_in(read_outcome()) == ["Cat", "Eve"]
    expect shortages_in(read_outcome()) == ["sql 4, 2, 2"]

    expect cat.client.delete("/rounds/2027/employees/me").status() == 204
    expect cat.client.delete("/rounds/2027/employees/me").status() == 404
    expect unmatched_in(read_outcome()) == ["Eve"]

    // Mo's pairs are on his other side.
    expect seek(mo, ["art"]).status() == 204
    expect mo.client.delete("/rounds/2027/employees/me").status() == 204
  })
}

test "an entry can't be withdrawn or shrunk from under a running pair, and a change ends none" {
  with_server(() => {
    Cast { mo, ann, bob, .. } = match_six()
    for refused in [
      offer(mo, ["sql"], 1),
      mo.client.delete("/rounds/2027/mentors/me"),
      bob.client.delete("/rounds/2027/employees/me"),
    ] {
      expect refused.status() == 409 and refused.text_at("code") == "has_pairs"
    }

    expect end_pair(mo.client, bob, mo).status() == 204
    expect offer(mo, ["sql"], 1).status() == 204
    expect bob.client.delete("/rounds/2027/employees/me").status() == 204
    expect seek(ann, ["hiring"]).status() == 204

    outcome = read_outcome()
    expect pairs_in(outcome) == ["Ann with Mo", "Bob with Mo", "Dan with Nia"]
    expect running_in(outcome) == ["Ann with Mo", "Dan with Nia"]
    expect unmatched_in(outcome) == ["Cat"]
    expect shortages_in(outcome) == ["sql 1, 1, 1", "hiring 2, 1, 0"]
  })
}
