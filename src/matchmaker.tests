// Who can make a matching start over, and when it gives up.
import keys
import tasks
import server/scenarios
import ./crowds { each_spoiler, gather_crowd }
import ./scenes {
  colleague, each_route, exclude, execute, match_now, member_bodies, new_pairs_in, offer, pairs_in,
  read_outcome, refusal_in, seek, start_round, test_keys, with_server,
}
import ./stalls { Kind, hold_lock, seconds_to_match, slow_down }

with scenarios
with Keys, keys.KeyChecks = test_keys()

// ## People's changes

test "an entrant who keeps changing their exclusions can't stop a matching" {
  set_time_limit(5m)
  with_server(() => {
    start_round()
    ann = colleague("Ann")
    _ = seek(ann, ["Go"])
    mentors = ["Mo", "Ny", "Oz"].map(name => colleague(name))
    for mentor in mentors { _ = offer(mentor, ["Go"], 1) }
    _ = exclude(ann, mentors[0].id)

    outcome = slow_down(:yearly, turn => {
      _ = ann.client.delete("/me/exclusions/{mentors[turn % 3].id}")
      _ = exclude(ann, mentors[(turn + 1) % 3].id)
    })

    expect outcome.status() == 201
  })
}

test "on every route, nothing that a member sends makes a matching start over" {
  set_time_limit(5m)
  with_server(() => {
    (ann, mo) = (colleague("Ann"), colleague("Mo"))
    for year in [2026, 2027] {
      start_round(year)
      for who in [ann, mo] {
        _ = seek(who, ["Go"], year: year)
        _ = offer(who, ["Go"], 1, year: year)
      }
    }

    if each(false, true) { _ = exclude(ann, mo.id) }
    kind = each(Kind.all)
    (method, path) = each(each_route().filter(served => served.0 != "GET"))
    if kind == :top_up { _ = match_now(2026) }
    undisturbed = seconds_to_match(kind, 2026, _ => {})

    if kind == :top_up { _ = match_now(2027) }
    disturbed = seconds_to_match(kind, 2027, _ => {
      for body in member_bodies { _ = ann.client.call(method, path, body) }
    })

    expect disturbed == undisturbed
  })
}

// Each of them is let in before the matching begins, and then waits for a lock of its own.
test "people's changes that land one after another can't make a matching give up" {
  set_time_limit(5m)
  with_server(() => {
    kind = each(Kind.all)
    crowd = gather_crowd(6, kind)
    for employee in crowd.employees { _ = exclude(employee, crowd.mo.id) }
    gap = each(2s, 3s, 4s)

    (_, lifts, reply) = tasks.all(
      () => tasks.map_index(
        6,
        at => hold_lock(
          "select 1 from exclusion where person_id = {crowd.employees[at].id} for update",
          0s,
          2s + gap * at,
        ),
      ),
      () => tasks.map(crowd.employees, employee => {
        _ = tasks.sleep(500ms)
        employee.client.with_timeout(1m).delete("/me/exclusions/{crowd.mo.id}")
      }),
      () => {
        _ = tasks.sleep(1s)
        slow_down(kind, _ => {})
      },
    )

    expect pairs_in(reply).has("Cat with Pat")

    // The database decides which of them to run again, and those may then be refused.
    for at, lift in lifts {
      is_lifted = crowd.employees[at].client.get("/me/exclusions").int_at("items.size") == 0
      expect refusal_in(lift) == if is_lifted { "204" } else { "409 matching_runs" }
    }
  })
}

// The leaver spoils the first top-up's draft, so that a later one is saved while it's still
// running.
test "a top-up that later ones overtake still can't be stopped by someone who keeps changing" {
  set_time_limit(5m)
  with_server(() => {
    crowd = gather_crowd(1, :top_up)
    eve = colleague("Eve")
    _ = seek(eve, ["Zen"])
    (count, gap) = (each(1, 4), each(1s, 2s, 3s))
    (first, later) = tasks.all(
      () => slow_down(:top_up, turn => {
        if turn == 0 { crowd.spoil(:leaving, 0) }
        _ = seek(eve, ["Zen {turn}"])
        _ = eve.client.call(["PUT", "DELETE"][turn % 2], "/me/exclusions/{crowd.mo.id}", "")
      }),
      () => tasks.map_index(count, at => {
        _ = tasks.sleep(gap * (at + 1))
        Kind.top_up.run(timeout: 5m)
      }),
    )

    expect ([first] + later).flat_map(reply => new_pairs_in(reply)) == ["Cat with Pat"]
    expect seek(eve, ["Zen"]).status() == 204
  })
}

// ## The coordinator's changes

test "any run of the coordinator's changes soon makes a matching give up, and refuse no more" {
  set_time_limit(5m)
  with_server(() => {
    kind = each(Kind.all)
    (crowd, spoiler) = (gather_crowd(40, kind), each_spoiler(kind))
    began = Clock.now()
    reply = slow_down(kind, turn => if turn < 40 { crowd.spoil(spoiler, turn) })
    expect refusal_in(reply) == "409 round_changing" and Clock.now() < began + 30s

    expect exclude(crowd.cat, crowd.mo.id).status() == 204
    expect refusal_in(seek(crowd.cat, ["Art"]))
      == if kind == :top_up { "204" } else { "409 round_closed" }
    expect not read_outcome().contains("Pat")
    expect pairs_in(kind.run()).has("Cat with Pat")
  })
}

// The statement stands for a change of Cat's that was on its way when the matching began.
test "two of the coordinator's changes never make a matching give up, even after someone else's" {
  set_time_limit(5m)
  with_server(() => {
    kind = each(Kind.all)
    (crowd, spoiler) = (gather_crowd(2, kind), each_spoiler(kind))
    _ = exclude(crowd.cat, crowd.mo.id)
    gap = each(1..=5)
    reply = slow_down(kind, turn => {
      if turn == 0 { _ = execute("delete from exclusion") }

      for at in 0..2 {
        if turn == gap * (at + 1) { crowd.spoil(spoiler, at) }
      }
    })

    expect pairs_in(reply).has("Cat with Pat")
  })
}
