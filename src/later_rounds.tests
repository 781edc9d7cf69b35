// A round can't be topped up while a later year's has a running pair.
import keys
import server/scenarios
import ./scenes {
  Trio, colleague, end_pair, exclude, match_now, match_six, match_three, new_pairs_in, offer,
  openings_of, pairs_in, read_openings, read_outcome, refusal_in, running_in, seek, start_round,
  test_keys, top_up_now, try_each_change, unmatched_in, with_server,
}
import ./stalls { Kind, pause }

with scenarios
with Keys, keys.KeyChecks = test_keys()

test "a later round's running pair stops a round's top-ups and openings, until it ends" {
  with_server(() => {
    Trio { mo, ann, bob } = match_three()
    _ = end_pair(ann.client, ann, mo)
    start_round(2028)
    cat = colleague("Cat")
    _ = offer(mo, ["sql"], 1, year: 2028)
    _ = seek(cat, ["sql"], year: 2028)
    expect pairs_in(match_now(2028)) == ["Cat with Mo"]

    for reply in [top_up_now(), read_openings(bob), read_openings(cat)] {
      expect refusal_in(reply) == "409 later_round" and reply.text_at("error").contains("2028")
    }

    outcome = read_outcome()
    expect pairs_in(outcome) == ["Ann with Mo"] and running_in(outcome) == []
    expect unmatched_in(outcome) == ["Ann", "Bob"]
    expect seek(bob, ["sql"]).status() == 204 and exclude(bob, cat.id).status() == 204
    expect new_pairs_in(top_up_now(2028)) == []

    _ = end_pair(cat.client, cat, mo, year: 2028)
    expect new_pairs_in(top_up_now()) == ["Bob with Mo"]
  })
}

test "a later round that's open, or has no pairs, stops nothing" {
  with_server(() => {
    Trio { mo, ann, bob } = match_three()
    _ = end_pair(ann.client, ann, mo)
    for year in [2028, 2072] { start_round(year) }
    _ = offer(mo, ["sql"], 1, year: 2028)
    _ = seek(colleague("Cat"), ["sql"], year: 2028)
    expect pairs_in(match_now(2072)) == []

    expect openings_of(bob) == ["Mo"]
    expect new_pairs_in(top_up_now()) == ["Bob with Mo"]
  })
}

test "an earlier round still has its yearly matching, and is then told of the latest running year" {
  with_server(() => {
    Trio { mo, bob, .. } = match_three()
    for year in [2026, 2028] {
      start_round(year)
      _ = offer(mo, ["sql"], 1, year: year)
      _ = seek(bob, ["sql"], year: year)
    }

    for reply in [top_up_now(2026), read_openings(bob, 2026)] {
      expect refusal_in(reply) == "409 not_matched"
    }

    for year in [2028, 2026] { expect pairs_in(match_now(year)) == ["Bob with Mo"] }
    expect top_up_now(2026).text_at("error").contains("2028")
    expect end_pair(bob.client, bob, mo, year: 2026).status() == 204
  })
}

test "a top-up that's under way makes no pairs once a later round has one, and stops no changes" {
  with_server(() => {
    cast = match_six()
    (pat, rae) = (colleague("Pat"), colleague("Rae"))
    _ = offer(pat, ["sql"], 1)
    before = read_outcome()

    start_round(2028)
    kind = each(Kind.all)
    if kind == :top_up { _ = match_now(2028) }
    _ = offer(rae, ["sql"], 1, year: 2028)
    _ = seek(cast.cat, ["sql"], year: 2028)

    (outcome, later) = pause(:top_up, :saving(pat.id), () => kind.run(2028))
    expect pairs_in(later) == ["Cat with Rae"] and refusal_in(outcome) == "409 later_round"
    expect read_outcome().body == before.body
    expect try_each_change(cast).keys() == ["204"]
  })
}
