import keys
import tasks
import server/scenarios { anonymous }
import ./scenes {
  Cast, Colleague, colleague, coordinator, dismiss, end_pair, exclude, match_now, match_six,
  new_pairs_in, offer, openings_of, pairs_in, read_openings, refusal_in, seek, set_manager,
  start_round, test_keys, top_up_now, with_new_token, with_server,
}
import ./stalls { pause, seconds_to_match }

with scenarios
with Keys, keys.KeyChecks = test_keys()

// Adds two openings for Cat to `match_six`. Nia has a place but not her topic, and Pat has one but
// not her hours, so a top-up leaves her waiting.
fn open_two_places() -> (Cast, Colleague) {
  (cast, pat) = (match_six(), colleague("Pat"))
  _ = offer(cast.nia, ["hiring"], 2)
  fridays = `{"expertise":["sql"],"capacity":1,"free_hours":[{"day":"fri","from":9,"to":12}]}`
  _ = pat.client.put("/rounds/2027/mentors/me", fridays)
  expect new_pairs_in(top_up_now()) == []
  (cast, pat)
}

test "openings are the mentors with a place free, whatever their topics and hours, in pages" {
  with_server(() => {
    (Cast { cat, .. }, _) = open_two_places()
    expect read_openings(cat).body
      == `{"items":[{"id":2,"name":"Nia","topics":["hiring"]},{"id":7,"name":"Pat","topics":["sql"]}]}`

    path = "/rounds/2027/openings/me?limit=1"
    first = cat.client.get(path)
    expect first.json_at("items") == `[{"id":2,"name":"Nia","topics":["hiring"]}]`
    expect cat.client.get("{path}&after={first.text_at("next")}").body
      == `{"items":[{"id":7,"name":"Pat","topics":["sql"]}]}`
  })
}

test "someone who ranks an opening gets it in a top-up, and it's then gone for a latecomer" {
  with_server(() => {
    (Cast { nia, cat, .. }, _) = open_two_places()
    _ = seek(cat, ["sql"], ranking: [nia.id])
    expect new_pairs_in(top_up_now()) == ["Cat with Nia"]
    expect refusal_in(read_openings(cat)) == "409 not_waiting"

    eve = colleague("Eve")
    _ = seek(eve, ["sql"])
    expect openings_of(eve) == ["Pat"]
  })
}

test "an ended pair's place is open to others, but its people aren't to each other or themselves" {
  with_server(() => {
    (Cast { mo, ann, cat, .. }, _) = open_two_places()
    _ = end_pair(ann.client, ann, mo)
    expect openings_of(cat) == ["Mo", "Nia", "Pat"] and openings_of(ann) == ["Nia", "Pat"]

    _ = seek(mo, ["writing"])
    _ = offer(ann, ["writing"], 1)
    expect openings_of(mo) == ["Nia", "Pat"] and openings_of(ann) == ["Nia", "Pat"]
  })
}

test "someone's own running mentee can be an opening, since two people may mentor each other" {
  with_server(() => {
    (Cast { mo, ann, .. }, _) = open_two_places()
    _ = seek(mo, ["writing"])
    _ = offer(ann, ["writing"], 1)
    expect openings_of(mo) == ["Nia", "Ann", "Pat"]
    expect new_pairs_in(top_up_now()) == ["Mo with Ann"]
  })
}

test "other rounds make no difference to openings, unless a later one has a running pair" {
  with_server(() => {
    (Cast { mo, nia, cat, .. }, pat) = open_two_places()
    year = each(2026, 2028)
    start_round(year)
    _ = seek(cat, ["sql"], year: year)
    for mentor in [nia, pat] { _ = offer(mentor, ["sql"], 1, year: year) }
    _ = offer(mo, ["sql"], 9, year: year)
    expect pairs_in(match_now(year)) == ["Cat with Nia"]
    if year == 2026 { expect openings_of(cat) == ["Nia", "Pat"] }

    _ = end_pair(cat.client, cat, nia, year: year)
    expect openings_of(cat) == ["Nia", "Pat"]
    if year == 2028 { expect openings_of(cat, 2028) == ["Mo", "Pat"] }
  })
}

test "nobody above or below the caller is an opening" {
  with_server(() => {
    (Cast { nia, bob, cat, .. }, pat) = open_two_places()
    _ = set_manager(cat.id, bob.id)
    _ = set_manager(bob.id, pat.id)
    expect openings_of(cat) == ["Nia"]

    _ = set_manager(nia.id, cat.id)
    expect read_openings(cat).body == `{"items":[]}` and openings_of(cat) == []

    // Nia is now further below Cat, and then beside her.
    _ = set_manager(nia.id, colleague("Eve", manager_id: cat.id).id)
    expect openings_of(cat) == []
    _ = set_manager(nia.id, bob.id)
    expect openings_of(cat) == ["Nia"]
  })
}

test "openings keep up with the caller's exclusions, with leavers and with capacities" {
  with_server(() => {
    (Cast { mo, nia, cat, .. }, pat) = open_two_places()
    _ = exclude(cat, nia.id)
    expect openings_of(cat) == ["Pat"]

    _ = cat.client.delete("/me/exclusions/{nia.id}")
    _ = dismiss(pat.id)
    expect openings_of(cat) == ["Nia"]

    _ = offer(nia, ["hiring"], 1)
    _ = offer(mo, ["sql"], 3)
    expect openings_of(cat) == ["Mo"]
  })
}

test "a mentor who has excluded the caller is still listed, but a top-up doesn't pair them" {
  with_server(() => {
    (Cast { nia, cat, .. }, _) = open_two_places()
    _ = exclude(nia, cat.id)
    expect openings_of(cat) == ["Nia", "Pat"]

    _ = seek(cat, ["sql"], ranking: [nia.id])
    expect new_pairs_in(top_up_now()) == [] and openings_of(cat) == ["Nia", "Pat"]
  })
}

test "a sealed exclusion leaves no gap in the openings, until it's made again" {
  with_server(() => {
    (Cast { nia, cat, .. }, _) = open_two_places()
    _ = exclude(cat, nia.id)
    renewed = Colleague { id: cat.id, client: with_new_token("Cat", cat.id) }
    expect openings_of(renewed) == ["Nia", "Pat"]

    _ = exclude(renewed, nia.id)
    expect openings_of(renewed) == ["Pat"]
  })
}

test "only someone who is waiting in a matched round has openings" {
  with_server(() => {
    (Cast { mo, ann, cat, .. }, _) = open_two_places()
    path = "/rounds/2027/openings/me"
    expect coordinator().get(path).status() == 403 and anonymous().get(path).status() == 401
    expect read_openings(cat, 2030).status() == 404

    start_round(2028)
    expect refusal_in(read_openings(cat, 2028)) == "409 not_matched"
    for who in [cat, mo] { _ = seek(who, ["sql"], year: 2028) }
    expect refusal_in(read_openings(cat, 2028)) == "409 not_matched"

    _ = cat.client.delete("/rounds/2027/employees/me")
    for who in [ann, mo, cat] { expect refusal_in(read_openings(who)) == "409 not_waiting" }
  })
}

// ## While a top-up runs

test "openings show none of a top-up's pairs until it's saved, and reserve nothing" {
  with_server(() => {
    Cast { cat, .. } = match_six()
    (eve, pat) = (colleague("Eve"), colleague("Pat"))
    _ = seek(eve, ["sql"])
    _ = offer(pat, ["sql"], 1)

    (outcome, _) = pause(:top_up, :saving(pat.id), () => {
      expect tasks.map([eve, cat], who => openings_of(who)) == [["Pat"], ["Pat"]]
      expect seek(eve, ["sql"]).text_at("code") == "matching_runs"
    })

    expect new_pairs_in(outcome) == ["Cat with Pat"]
    expect read_openings(cat).text_at("code") == "not_waiting" and openings_of(eve) == []
  })
}

test "reading openings doesn't make a top-up start over" {
  with_server(() => {
    Cast { cat, .. } = match_six()
    _ = offer(colleague("Pat"), ["art"], 1)
    undisturbed = seconds_to_match(:top_up, _ => {})
    expect seconds_to_match(:top_up, _ => { expect openings_of(cat) == ["Pat"] }) == undisturbed
  })
}
