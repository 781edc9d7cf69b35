// What a matching refuses while it runs, and when those refusals end.
import keys
import server/scenarios { kill, power_loss, set_peer, start, wait }
import ./crowds { gather_crowd }
import ./scenes {
  Cast, colleague, end_pair, exclude, match_now, match_six, new_pairs_in, offer, read_outcome,
  refusal_in, seek, start_round, test_keys, top_up_now, try_each_change, with_server,
}
import ./stalls { Kind, pause }

with scenarios
with Keys, keys.KeyChecks = test_keys()

test "a top-up refuses people's changes to exclusions and to its round, until it's saved" {
  with_server(() => {
    cast = match_six()
    Cast { mo, ann, bob, cat, .. } = cast
    _ = end_pair(bob.client, bob, mo)
    start_round(2026)
    _ = seek(ann, ["sql"], year: 2026)
    _ = offer(mo, ["sql"], 1, year: 2026)
    _ = match_now(2026)

    (outcome, _) = pause(:top_up, :drafting, () => {
      expect try_each_change(cast).keys() == ["409 matching_runs"]

      // These change nothing, or another round.
      expect end_pair(bob.client, bob, mo).status() == 204
      expect end_pair(cat.client, ann, mo).status() == 404
      expect end_pair(ann.client, ann, mo, year: 2026).status() == 204
      expect seek(cat, ["sql"], year: 2026).status() == 204
      expect read_outcome().status() == 200
    })

    expect new_pairs_in(outcome) == ["Cat with Mo"]
    expect try_each_change(cast).keys() == ["204"]
  })
}

// ## Matchings that never finish

test "exclusions can change again once a matching is saved, or one that crashed is out of time" {
  with_server(() => {
    start_round()
    (ann, mo) = (colleague("Ann"), colleague("Mo"))
    _ = pause(:yearly, :drafting, () => kill())
    start([])
    wait(168s)
    expect exclude(ann, mo.id).text_at("code") == "matching_runs"
    expect ann.client.delete("/me/exclusions/{mo.id}").status() == 409
    for refused in [seek(ann, ["Go"]), ann.client.delete("/rounds/2027/employees/me")] {
      expect refused.text_at("code") == "round_closed"
    }

    if each(false, true) { wait(10s) } else { expect match_now().status() == 201 }
    expect exclude(ann, mo.id).status() == 204
    expect ann.client.delete("/me/exclusions/{mo.id}").status() == 204
  })
}

test "a top-up that crashes makes no pairs, and stops changes for three minutes or until the next" {
  with_server(() => {
    cast = match_six()
    _ = offer(colleague("Pat"), ["sql"], 1)
    before = read_outcome()
    _ = pause(:top_up, :drafting, () => kill())
    start([])
    expect read_outcome().body == before.body

    wait(168s)
    expect try_each_change(cast).keys() == ["409 matching_runs"]
    if each(false, true) {
      wait(10s)
    } else {
      expect new_pairs_in(top_up_now()) == ["Cat with Pat"]
    }

    expect try_each_change(cast).keys() == ["204"]
  })
}

type Mishap = kill | power_loss | outage

fn Mishap.strike(self) {
  match self {
    :kill => kill()
    :power_loss => power_loss()
    :outage => set_peer("sql", :down)
  }
}

fn Mishap.recover(self) {
  if self == :outage { set_peer("sql", :ok) } else { start([]) }
}

test "however a round's matchings were cut short, their refusals end once a later one is saved" {
  set_time_limit(5m)
  with_server(() => {
    kind = each(Kind.all)
    crowd = gather_crowd(1, kind)
    for _ in 0..each(1, 2) {
      mishap = each(Mishap.all)
      (reply, _) = pause(kind, :drafting, () => mishap.strike())
      expect reply.end is not :status(201)
      mishap.recover()
    }

    // Another round's matchings say nothing of this one's.
    start_round(2028)
    expect match_now(2028).status() == 201 and top_up_now(2028).status() == 201
    expect refusal_in(exclude(crowd.cat, crowd.mo.id)) == "409 matching_runs"

    expect kind.run().status() == 201
    for reply in [
      exclude(crowd.cat, crowd.mo.id),
      seek(crowd.cat, ["Zen"]),
      end_pair(crowd.mo.client, crowd.employees[0], crowd.mo),
    ] {
      expect reply.status() == 204
    }
  })
}
