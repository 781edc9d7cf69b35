import json
import keys
import server/scenarios
import ./scenes {
  colleague, execute, match_now, match_three, new_pairs_in, offer, pairs_in, read_outcome,
  running_in, seek, shortages_in, start_round, test_keys, top_up_now, with_server,
}

with Keys, keys.KeyChecks = test_keys()

// Each mentor and employee have a round of their own.
fn expect_paired(is_paired: Bool, topics: [(Str, Str)]) {
  (mo, ann) = (colleague("Mo"), colleague("Ann"))
  for at, (offered, wanted) in topics {
    year = 2027 + at
    start_round(year)
    _ = offer(mo, [offered], 1, year: year)
    _ = seek(ann, [wanted], year: year)
    expect (wanted, pairs_in(match_now(year)) == ["Ann with Mo"]) == (wanted, is_paired)
  }
}

test "topics that look the same are paired" with scenarios {
  with_server(() => expect_paired(true, [
    ("women's", "women’s"),
    ("İletişim", "iletişim"),
    ("public speaking", "public  speaking"),
    ("public speaking", "public\tspeaking"),
    ("public speaking", "public\u{a0}speaking"),
    ("sql", "sql\u{200b}"),
    ("sql", "\u{feff}sql"),
    ("leadership", "leader\u{ad}ship"),
  ]))
}

test "topics that differ in other ways aren't paired" with scenarios {
  with_server(() => expect_paired(false, [
    ("café", "cafe"),
    ("data base", "database"),
    ("C", "C++"),
    ("IŞIK", "ışık"),
  ]))
}

test "entries show topics as typed, and shortages as compared" with scenarios {
  with_server(() => {
    _ = match_three()
    cat = colleague("Cat")
    _ = seek(cat, ["Women’s Health", "women's health"])
    _ = seek(colleague("Dan"), ["WOMEN'S \u{200b} HEALTH"])
    expect shortages_in(read_outcome()) == ["women's health 2, 2, 2", "sql 2, 1, 1"]
    expect cat.client.get("/rounds/2027/employees/me").json_at("goals")
      == `["Women’s Health","women's health"]`
  })
}

test "a topic with nothing left is refused as a blank one is" with scenarios {
  with_server(() => {
    _ = match_three()
    eve = colleague("Eve")
    for (refused, blank) in [
      (seek(eve, ["\u{200b}"]), seek(eve, [" "])),
      (offer(eve, ["\u{feff} \u{ad}"], 1), offer(eve, [" "], 1)),
    ] {
      expect refused.status() == 400 and refused.body == blank.body
    }
  })
}

test "topics that were stored with nothing left are still shown, but match nothing" with scenarios {
  with_server(() => {
    trio = match_three()
    pat = colleague("Pat")
    _ = offer(pat, ["sql"], 1)
    stored: List<Text> = ["\u{200b}"]
    _ = execute("update entry set topics = {stored}::text[], revision = default")

    expect trio.bob.client.get("/rounds/2027/employees/me").json_at("goals") == json.encode(stored)
    expect pat.client.get("/rounds/2027/mentors/me").json_at("expertise") == json.encode(stored)
    outcome = top_up_now()
    expect new_pairs_in(outcome) == [] and running_in(outcome) == ["Ann with Mo"]
    expect shortages_in(outcome) == [] and shortages_in(read_outcome()) == []
  })
}
