// Each of these starts from `match_six`: Ann and Bob are with Mo, Dan is with Nia, and Cat waits.
import keys
import tasks
import server/scenarios
import ./scenes {
  Cast, colleague, coordinator, dismiss, end_pair, exclude, match_now, match_six, new_pairs_in,
  offer, pairs_in, read_outcome, running_in, seek, set_manager, shortages_in, start_round,
  test_keys, top_up_now, unmatched_in, with_server,
}

with scenarios
with Keys, keys.KeyChecks = test_keys()

test "a top-up gives a freed place to someone else, and the next one has nothing to do" {
  with_server(() => {
    Cast { mo, ann, .. } = match_six()
    _ = end_pair(ann.client, ann, mo)
    reply = top_up_now()
    expect new_pairs_in(reply) == ["Cat with Mo"] and shortages_in(reply) == ["sql 3, 1, 1"]
    expect reply.json_at("new_pairs.0") == reply.json_at("pairs.2")
    for field in ["pairs", "unmatched", "shortages"] {
      expect reply.json_at(field) == read_outcome().json_at(field)
    }

    expect new_pairs_in(top_up_now()) == []
  })
}

test "a top-up breaks no pair for someone whom the mentor likes better" {
  with_server(() => {
    Cast { mo, .. } = match_six()
    eve = colleague("Eve")
    _ = seek(eve, ["sql"], ranking: [mo.id])
    _ = offer(mo, ["sql"], 2, ranking: [eve.id])
    reply = top_up_now()
    expect new_pairs_in(reply) == []
    expect unmatched_in(reply) == ["Cat", "Eve"] and shortages_in(reply) == ["sql 4, 2, 2"]

    _ = offer(mo, ["sql"], 3, ranking: [eve.id])
    expect new_pairs_in(top_up_now()) == ["Eve with Mo"]
  })
}

test "a new mentor takes over from a leaver, and an employee's pairs are listed oldest first" {
  with_server(() => {
    Cast { mo, nia, ann, .. } = match_six()
    _ = dismiss(mo.id)
    pat = colleague("Pat")
    _ = offer(pat, ["sql"], 2)
    expect new_pairs_in(top_up_now()) == ["Ann with Pat", "Bob with Pat"]
    own = ann.client.get("/rounds/2027/matching/me")
    expect pairs_in(own) == ["Ann with Mo", "Ann with Pat"] and running_in(own) == ["Ann with Pat"]

    _ = end_pair(ann.client, ann, pat)
    _ = offer(nia, ["sql"], 2)
    expect pairs_in(top_up_now()) == [
      "Ann with Mo", "Ann with Pat", "Ann with Nia", "Bob with Mo", "Bob with Pat", "Cat with Pat",
      "Dan with Nia",
    ]
  })
}

test "a top-up goes by today's lines and exclusions, and doesn't restore a pair that a move ended" {
  with_server(() => {
    Cast { nia, cat, dan, .. } = match_six()
    _ = set_manager(dan.id, nia.id)
    _ = set_manager(dan.id, none)
    (pat, rae) = (colleague("Pat"), colleague("Rae"))
    _ = offer(pat, ["sql", "hiring"], 2)
    _ = exclude(pat, cat.id)
    _ = offer(rae, ["sql"], 1)
    _ = set_manager(cat.id, rae.id)

    reply = top_up_now()
    expect new_pairs_in(reply) == ["Dan with Pat"]
    expect unmatched_in(reply) == ["Cat"] and shortages_in(reply) == ["sql 3, 1, 1"]
  })
}

test "an ended pair isn't made again the other way round, except in another year" {
  with_server(() => {
    Cast { mo, ann, .. } = match_six()
    _ = end_pair(coordinator(), ann, mo)
    _ = seek(mo, ["writing"])
    _ = offer(ann, ["writing"], 1)
    reply = top_up_now()
    expect new_pairs_in(reply) == ["Cat with Mo"] and unmatched_in(reply) == ["Mo", "Ann"]

    start_round(2028)
    _ = seek(ann, ["sql"], year: 2028)
    _ = offer(mo, ["sql"], 1, year: 2028)
    expect pairs_in(match_now(2028)) == ["Ann with Mo"]
  })
}

test "only the coordinator tops up, and only a matched round" {
  with_server(() => {
    Cast { mo, ann, .. } = match_six()
    start_round(2028)
    expect ann.client.post("/rounds/2027/top-ups", "").status() == 403
    expect top_up_now(2030).status() == 404
    for (reply, code) in [(top_up_now(2028), "not_matched"), (match_now(), "already_matched")] {
      expect reply.status() == 409 and reply.text_at("code") == code
    }

    // None of those counts as running.
    expect exclude(ann, mo.id).status() == 204 and seek(ann, ["sql"], year: 2028).status() == 204
  })
}

test "of two top-ups at once, just one makes the pair" {
  with_server(() => {
    _ = match_six()
    _ = offer(colleague("Pat"), ["sql"], 5)
    replies = simulate(only: [], () => tasks.map_index(2, _ => top_up_now()))
    expect replies.map(reply => new_pairs_in(reply)).sorted() == [[], ["Cat with Pat"]]
    expect pairs_in(read_outcome())
      == ["Ann with Mo", "Bob with Mo", "Cat with Pat", "Dan with Nia"]
  })
}

test "whatever overlaps a top-up, no pair is left running against a rule" {
  set_time_limit(5m)
  with_server(() => {
    Cast { mo, cat, .. } = match_six()
    _ = offer(mo, ["sql"], 3)
    case = each(0..5)
    (reply, change) = simulate(
      only: [],
      () => tasks.all(
        () => top_up_now(),
        () => match case {
          0 => set_manager(cat.id, mo.id)
          1 => dismiss(cat.id)
          2 => dismiss(mo.id)
          3 => offer(mo, ["sql"], 2)
          else => cat.client.delete("/rounds/2027/employees/me")
        },
      ),
    )

    // Only people's own changes can be refused.
    expect reply.status() == 201
      and (change.status() == 204 or (case >= 3 and change.status() == 409))
    expect running_in(read_outcome()).has("Cat with Mo") == (change.status() == 409)
  })
}

test "whatever fails, a top-up is saved whole or not at all" {
  set_time_limit(5m)
  with_server(() => {
    Cast { mo, .. } = match_six()
    _ = dismiss(mo.id)
    _ = offer(colleague("Pat"), ["sql"], 2)
    first = simulate(() => top_up_now())

    // If the reply to a commit is lost, the server can't tell that it has saved.
    retry = top_up_now()
    expect new_pairs_in(retry) == []
      or (new_pairs_in(retry) == ["Ann with Pat", "Bob with Pat"] and first.end is not :status(201))
    expect running_in(retry) == ["Ann with Pat", "Bob with Pat", "Dan with Nia"]
  })
}
