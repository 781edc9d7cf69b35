import keys
import server/scenarios { kill, start }
import ./scenes {
  Trio, colleague, coordinator, match_now, match_three, offer, pairs_in, read_openings,
  read_outcome, refusal_in, running_in, seek, start_round, test_keys, unmatched_in, with_server,
}

with scenarios
with Keys, keys.KeyChecks = test_keys()

test "the coordinator gets the pairs and the shortages, and others only their own pairs" {
  with_server(() => {
    start_round()
    (ann, bo, cy, mo) = (colleague("Ann"), colleague("Bo"), colleague("Cy"), colleague("Mo"))
    _ = offer(mo, ["SQL", "Go"], 2, ranking: [cy.id])
    _ = seek(ann, ["sql", " SQL", "Art"])  // That's only one shared topic, and Bo has two.
    _ = seek(bo, ["go", "Sql"])
    _ = seek(cy, ["go"])
    expect coordinator().get("/rounds/2027/matching").status() == 404
    expect mo.client.post("/rounds/2027/matching", "").status() == 403

    outcome = match_now()
    expect outcome.status() == 201 and pairs_in(outcome) == ["Bo with Mo", "Cy with Mo"]
    expect outcome.json_at("unmatched") == `[{"id":1,"name":"Ann"}]`
    expect outcome.json_at("shortages") == json.encode([
      Shortage { topic: "art", wanted_by: 1, unserved: 1, unmatched: 1 },
      Shortage { topic: "sql", wanted_by: 2, unserved: 1, unmatched: 1 },
    ])

    kill()
    start([])
    expect coordinator().get("/rounds/2027/matching").body == outcome.body
    expect mo.client.get("/rounds/2027/matching").status() == 403
    expect pairs_in(ann.client.get("/rounds/2027/matching/me")) == []
    expect pairs_in(bo.client.get("/rounds/2027/matching/me")) == ["Bo with Mo"]
    expect pairs_in(mo.client.get("/rounds/2027/matching/me")) == ["Bo with Mo", "Cy with Mo"]
  })
}

test "an outcome has people's names as they are now" {
  with_server(() => {
    Trio { mo, ann, bob } = match_three()
    _ = coordinator().patch("/people/{mo.id}", `{"name":"Maureen"}`)
    _ = coordinator().patch("/people/{bob.id}", `{"name":"Rob"}`)
    outcome = read_outcome()
    expect running_in(outcome) == ["Ann with Maureen"] and unmatched_in(outcome) == ["Rob"]
    expect pairs_in(ann.client.get("/rounds/2027/matching/me")) == ["Ann with Maureen"]
  })
}

test "a round has no outcome until it's matched, even if an earlier one has" {
  with_server(() => {
    ann = match_three().ann
    start_round(2028)
    expect read_outcome(2028).status() == 404
    expect ann.client.get("/rounds/2028/matching/me").status() == 404
    expect refusal_in(read_openings(ann, 2028)) == "409 not_matched"
  })
}
