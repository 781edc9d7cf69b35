// Top-ups that are repeated under an idempotency key.
import keys
import random
import tasks
import server/scenarios { Reply, kill, move_clock, start }
import ./company { Company }
import ./scenes {
  Trio, colleague, coordinator, end_pair, exclude, match_now, match_three, new_pairs_in, offer,
  read_outcome, refusal_in, running_in, seek, start_round, test_keys, top_up_under, unmatched_in,
  with_server,
}

with scenarios
with Keys, keys.KeyChecks = test_keys()

// Mo has three places, and a top-up under k1 gives Bob the second. Cat has entered since.
fn top_up_once() -> Trio {
  trio = match_three()
  _ = offer(trio.mo, ["sql"], 3)
  expect new_pairs_in(top_up_under("k1")) == ["Bob with Mo"]
  _ = seek(colleague("Cat"), ["sql"])
  trio
}

test "a repeat under a key makes no pairs, and shows the first one's, even after a restart" {
  with_server(() => {
    _ = top_up_once()
    for _ in 0..2 {
      repeat = top_up_under("k1")
      expect new_pairs_in(repeat) == ["Bob with Mo"] and unmatched_in(repeat) == ["Cat"]
      kill()
      start([])
    }

    for reply in tasks.map_index(2, _ => top_up_under("k2")) {
      expect new_pairs_in(reply) == ["Cat with Mo"]
    }

    start_round(2028)
    _ = match_now(2028)
    expect refusal_in(top_up_under("k1", 2028)) == "409 key_reused"
  })
}

test "a repeat under a key shows the round as it stands, even if it could no longer be topped up" {
  with_server(() => {
    Trio { mo, bob, .. } = top_up_once()
    _ = end_pair(bob.client, bob, mo)
    start_round(2028)
    _ = offer(mo, ["sql"], 1, year: 2028)
    _ = seek(bob, ["sql"], year: 2028)
    _ = match_now(2028)

    repeat = top_up_under("k1")
    expect new_pairs_in(repeat) == ["Bob with Mo"] and running_in(repeat) == ["Ann with Mo"]
    expect repeat.json_at("new_pairs.0") == repeat.json_at("pairs.1")
    for field in ["pairs", "unmatched", "shortages"] {
      expect repeat.json_at(field) == read_outcome().json_at(field)
    }
  })
}

test "a top-up that makes no pairs still uses its key up" {
  with_server(() => {
    mo = match_three().mo
    expect new_pairs_in(top_up_under("k1")) == []
    _ = offer(mo, ["sql"], 2)
    repeat = top_up_under("k1")
    expect new_pairs_in(repeat) == [] and unmatched_in(repeat) == ["Bob"]
    expect new_pairs_in(top_up_under("k2")) == ["Bob with Mo"]
  })
}

test "a key that was used for another year is refused before the round is looked at" {
  with_server(() => {
    _ = top_up_once()
    start_round(2028)
    for year in [2028, 2030] {
      expect refusal_in(top_up_under("k1", year)) == "409 key_reused"
    }

    expect refusal_in(top_up_under("k2", 2028)) == "409 not_matched"
    expect top_up_under("k2", 2030).status() == 404
  })
}

test "top-ups' keys are kept apart from those of the other routes" {
  with_server(() => {
    _ = offer(match_three().mo, ["sql"], 2)
    keyed = coordinator().with_header("idempotency-key", "k1")
    added = keyed.post("/people", `{"name":"Cat"}`)
    expect new_pairs_in(top_up_under("k1")) == ["Bob with Mo"]

    again = keyed.post("/people", `{"name":"Cat"}`)
    expect again.status() == 201 and again.int_at("id") == added.int_at("id")
  })
}

test "a key lasts a day, and a repeat doesn't extend that" {
  with_server(() => {
    _ = top_up_once()
    move_clock(24h - 1m)
    expect new_pairs_in(top_up_under("k1")) == ["Bob with Mo"]
    move_clock(1m)
    for _ in 0..2 { expect new_pairs_in(top_up_under("k1")) == ["Cat with Mo"] }
  })
}

test "only a saved top-up uses its key up, and a yearly matching under one is still refused" {
  with_server(() => {
    start_round()
    _ = offer(colleague("Mo"), ["sql"], 1)
    expect refusal_in(top_up_under("k1")) == "409 not_matched"

    keyed = coordinator().with_header("idempotency-key", "k1")
    for expected in ["201", "409 already_matched"] {
      expect refusal_in(keyed.post("/rounds/2027/matching", "")) == expected
    }

    _ = seek(colleague("Ann"), ["sql"])
    expect new_pairs_in(top_up_under("k1")) == ["Ann with Mo"]
  })
}

test "a top-up takes the same keys as the other routes" {
  with_server(() => {
    _ = match_three()
    key = each("", "a b", "é", "x".repeat(255), "x".repeat(256), "x".repeat(9000))
    hired = coordinator().with_header("idempotency-key", key).post("/people", `{"name":"Eve"}`)
    expect refusal_in(top_up_under(key)) == refusal_in(hired)
  })
}

// What a key was first used for.
data Use { hour: Int, first: Reply }

test "in drawn rounds, each key makes pairs at most once a day, and its repeats show those" (
  seed: Int,
) {
  set_time_limit(5m)
  with_server(() => {
    var rng = random.new(seed), firm = Company.found(6, [2027])
    firm.judge_matching(2027, match_now())
    var used = Map<Text, Use>(), hour = 0
    for _ in 0..6 {
      for _ in 0..7 { firm.perform(firm.draw_step(edit rng)) }
      key = "k{rng.below(2)}"
      replies = tasks.map_index(1 + rng.below(3), _ => top_up_under(key))
      if not (used.get(key) is some(earlier) and hour < earlier.hour + 24) {
        firm.judge_top_up(2027, replies[0])
        used[key] = Use { hour, first: replies[0] }
      }

      for reply in replies {
        expect new_pairs_in(reply) == new_pairs_in(used[key].first)
        firm.judge_outcome(2027, reply)
      }

      move_clock(10h)
      hour += 10
    }
  })
}

test "whatever fails, a repeat under a key shows the pairs, and nothing is refused afterwards" {
  set_time_limit(5m)
  with_server(() => {
    Trio { mo, bob, .. } = match_three()
    _ = offer(mo, ["sql"], 3)
    _ = simulate(() => top_up_under("k1"))
    expect new_pairs_in(top_up_under("k1")) == ["Bob with Mo"]
    expect exclude(bob, mo.id).status() == 204
  })
}

test "of top-ups that overlap under one key, just one is saved, in whichever year" {
  set_time_limit(5m)
  with_server(() => {
    Trio { mo, bob, .. } = match_three()
    _ = offer(mo, ["sql"], 3)
    start_round(2028)
    _ = match_now(2028)

    years = [2027, each(2027, 2028)]
    replies = simulate(only: [], () => tasks.map(years, year => top_up_under("k1", year)))
    expect replies.map(reply => refusal_in(reply)).sorted()
      == ["201", if years[1] == 2027 { "201" } else { "409 key_reused" }]

    is_paired = running_in(read_outcome()).has("Bob with Mo")
    for at, reply in replies {
      if years[at] != 2027 { continue }
      expect (reply.status() == 201) == is_paired
      if is_paired { expect new_pairs_in(reply) == ["Bob with Mo"] }
    }

    expect exclude(bob, mo.id).status() == 204
  })
}
