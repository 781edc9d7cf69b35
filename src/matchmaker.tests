import keys
import random
import sql
import tasks
import server/scenarios { Reply, kill, power_loss, set_peer, start, wait }
import ./company { Company, Step }
import ./scenes {
  Cast, Colleague, colleague, coordinator, dismiss, each_route, end_pair, exclude, execute,
  match_now, match_six, member_bodies, new_pairs_in, offer, openings_of, pairs_in, read_openings,
  read_outcome, refusal_in, seek, set_manager, start_round, test_keys, top_up_now, with_server,
}
import ./stalls { Kind, hold_lock, pause, seconds_to_match, slow_down, stop_refusing_changes }

with scenarios
with Keys, keys.KeyChecks = test_keys()

// Both rounds are open at once, so that either would show an entry or a pair of the other's.
test "drawn rounds follow every rule, from people's entries to the saved outcome" (seed: Int) {
  set_time_limit(5m)
  with_server(() => {
    var rng = random.new(seed), firm = Company.found(8, [2027, 2028])
    for (year, steps) in [(2027, 50), (2028, 15)] {
      for _ in 0..steps { firm.perform(firm.draw_step(edit rng)) }
      firm.judge_matching(year, match_now(year))
    }

    // People have moved and left since the first round.
    firm.judge_outcome(2027, read_outcome())
    for year in firm.years { firm.judge_openings(year) }
  })
}

test "drawn top-ups follow every rule, and outcomes keep up with what happens between them" (
  seed: Int,
) {
  set_time_limit(5m)
  with_server(() => {
    var rng = random.new(seed), firm = Company.found(8, [2027])
    for _ in 0..15 { firm.perform(firm.draw_step(edit rng)) }
    firm.judge_matching(2027, match_now())
    for _ in 0..4 {
      for _ in 0..12 { firm.perform(firm.draw_step(edit rng)) }
      firm.judge_outcome(2027, read_outcome())
      firm.judge_openings(2027)
      firm.judge_top_up(2027, top_up_now())
    }
  })
}

test "drawn top-ups of several years only make pairs while no later round has one running" (
  seed: Int,
) {
  set_time_limit(5m)
  with_server(() => {
    var rng = random.new(seed), years: List<Int> = [2026, 2027, 2028]
    var firm = Company.found(6, years)
    for _ in 0..25 { firm.perform(firm.draw_step(edit rng)) }
    rng.shuffle(edit years)
    for year in years { firm.judge_matching(year, match_now(year)) }

    for year in years {
      for _ in 0..8 { firm.perform(firm.draw_step(edit rng)) }
      firm.judge_openings(year)
      firm.judge_top_up(year, top_up_now(year))
      firm.judge_outcome(year, read_outcome(year))
    }
  })
}

test "a draft is made again if someone in it leaves, moves or excludes the other meanwhile" {
  with_server(() => {
    start_round()
    _ = seek(colleague("Ann"), ["Go"])
    for name in ["Mo", "Ny"] { _ = offer(colleague(name), ["Go"], 1) }
    change: sql.Statement = each(
      """
        with withdrawn as (delete from entry where person_id = 2)
        update person set is_active = false, token_hash = null where id = 2
        """,
      "update person set manager_id = 2, managers = array[2] where id = 1",
      "update person set manager_id = 1, managers = array[1] where id = 2",
      "insert into exclusion values (1, 2)",
      "insert into exclusion values (2, 1)",
    )

    (outcome, changed) = pause(:yearly, :drafting, () => execute(change))
    expect changed == 1 and pairs_in(outcome) == ["Ann with Ny"]
  })
}

test "a pair that becomes suitable while a draft is made isn't overlooked" {
  with_server(() => {
    start_round()
    (ann, mo) = (colleague("Ann"), colleague("Mo"))
    _ = seek(ann, ["Go"])
    for mentor in [mo, colleague("Ny")] { _ = offer(mentor, ["Go"], 1) }

    (one, other) = each((ann, mo), (mo, ann))
    (outcome, change) = if each(false, true) {
      _ = exclude(one, other.id)
      pause(:yearly, :drafting, () => {
        stop_refusing_changes()
        one.client.delete("/me/exclusions/{other.id}")
      })
    } else {
      _ = set_manager(one.id, other.id)
      pause(:yearly, :drafting, () => set_manager(one.id, none))
    }

    expect change.status() == 204 and pairs_in(outcome) == ["Ann with Mo"]
  })
}

test "an unmatched employee who leaves while a draft is made causes no shortage" {
  with_server(() => {
    start_round()
    ann = colleague("Ann")
    _ = seek(ann, ["Go"])
    (outcome, _) = pause(:yearly, :drafting, () => dismiss(ann.id))
    expect outcome.body == `{"pairs":[],"unmatched":[],"shortages":[]}`
  })
}

test "a spare mentor who leaves while a draft is made hides no shortage" {
  with_server(() => {
    start_round()
    (ann, mo, ny) = (colleague("Ann"), colleague("Mo"), colleague("Ny"))
    _ = seek(ann, ["Go", "Art"])
    _ = offer(mo, ["Go"], 1)
    _ = offer(ny, ["Art"], 1)
    (outcome, _) = pause(:yearly, :drafting, () => dismiss(ny.id))
    expect outcome.json_at("shortages")
      == `[{"topic":"art","wanted_by":1,"unserved":1,"unmatched":0}]`
  })
}

test "someone who leaves and comes back while a draft is made has no entry to be paired by" {
  with_server(() => {
    start_round()
    (ann, mo) = (colleague("Ann"), colleague("Mo"))
    _ = seek(ann, ["Go"])
    _ = offer(mo, ["Go"], 1)
    id = each(ann.id, mo.id)
    (outcome, comeback) = pause(:yearly, :drafting, () => {
      _ = dismiss(id)
      coordinator().patch("/people/{id}", `{"is_active":true}`)
    })

    expect comeback.status() == 204 and pairs_in(outcome) == []
  })
}

// A step's turn while a draft is paused, or none if a closed round refuses it.
fn turn_of(step: Step, is_closed: Bool) -> Int? {
  match step {
    :enter(_) | :withdraw(_) | :end(_, _) => if is_closed { none } else { 2 }
    :exclude(_, _) | :lift(_, _) | :renew_token(_) => 1
    :move(_, _) | :leave(_) | :come_back(_) => 2
  }
}

test "whatever changes while a draft is made, the saved outcome follows every rule" (seed: Int) {
  set_time_limit(5m)
  with_server(() => {
    var rng = random.new(seed), firm = Company.found(6, [2027])
    for _ in 0..30 { firm.perform(firm.draw_step(edit rng)) }
    kind = each(Kind.all)
    if kind == :top_up {
      firm.judge_matching(2027, match_now())
      for _ in 0..15 { firm.perform(firm.draw_step(edit rng)) }
    }

    (outcome, changed) = pause(kind, :drafting, () => {
      stop_refusing_changes()
      var changing = firm, draws = copy rng
      for turn in [1, 2] {
        for _ in 0..10 {
          step = changing.draw_step(edit draws)
          if turn_of(step, is_closed: kind == :yearly) != turn { continue }

          // By the second turn it's too late for a new token, which seals exclusions.
          if step is :come_back(id) { company.readmit(id) } else { changing.perform(step) }
        }
      }

      changing
    })

    firm = changed
    match kind {
      :yearly => firm.judge_matching(2027, outcome)
      :top_up => firm.judge_top_up(2027, outcome)
    }
  })
}

// Cat waits, and Pat and then Rae have a place for her.
test "a top-up honors a change to an entry or a pair that was on its way when it began" {
  with_server(() => {
    Cast { mo, ann, cat, .. } = match_six()
    (pat, rae, eve) = (colleague("Pat"), colleague("Rae"), colleague("Eve"))
    for mentor in [pat, rae] { _ = offer(mentor, ["sql"], 1) }

    case = each(0..5)
    (outcome, change) = pause(:top_up, :drafting, () => {
      stop_refusing_changes()
      match case {
        0 => seek(cat, ["sql"], ranking: [rae.id])
        1 => offer(mo, ["sql"], 3)
        2 => seek(eve, ["sql"])
        3 => end_pair(ann.client, ann, mo)
        else => {
          _ = pat.client.delete("/rounds/2027/mentors/me")
          offer(pat, ["sql"], 1)  // It's the same entry, but now comes after Rae's.
        }
      }
    })

    expected: List<List<Text>> = [
      ["Cat with Rae"],
      ["Cat with Mo"],
      ["Cat with Pat", "Eve with Rae"],
      ["Ann with Pat", "Cat with Mo"],
      ["Cat with Rae"],
    ]
    expect change.status() == 204 and new_pairs_in(outcome) == expected[case]
  })
}

test "an entrant who keeps changing their exclusions can't stop a matching" {
  set_time_limit(5m)
  with_server(() => {
    start_round()
    ann = colleague("Ann")
    _ = seek(ann, ["Go"])
    mentors = ["Mo", "Ny", "Oz"].map(name => colleague(name))
    for mentor in mentors { _ = offer(mentor, ["Go"], 1) }
    _ = exclude(ann, mentors[0].id)

    outcome = slow_down(:yearly, turn => {
      _ = ann.client.delete("/me/exclusions/{mentors[turn % 3].id}")
      _ = exclude(ann, mentors[(turn + 1) % 3].id)
    })

    expect outcome.status() == 201
  })
}

test "on every route, nothing that a member sends makes a matching start over" {
  set_time_limit(5m)
  with_server(() => {
    (ann, mo) = (colleague("Ann"), colleague("Mo"))
    for year in [2026, 2027] {
      start_round(year)
      for who in [ann, mo] {
        _ = seek(who, ["Go"], year: year)
        _ = offer(who, ["Go"], 1, year: year)
      }
    }

    if each(false, true) { _ = exclude(ann, mo.id) }
    kind = each(Kind.all)
    (method, path) = each(each_route().filter(served => served.0 != "GET"))
    if kind == :top_up { _ = match_now(2026) }
    undisturbed = seconds_to_match(kind, 2026, _ => {})

    if kind == :top_up { _ = match_now(2027) }
    disturbed = seconds_to_match(kind, 2027, _ => {
      for body in member_bodies { _ = ann.client.call(method, path, body) }
    })

    expect disturbed == undisturbed
  })
}

test "exclusions can change again once a matching is saved, or one that crashed is out of time" {
  with_server(() => {
    start_round()
    (ann, mo) = (colleague("Ann"), colleague("Mo"))
    _ = pause(:yearly, :drafting, () => kill())
    start([])
    wait(168s)
    expect exclude(ann, mo.id).text_at("code") == "matching_runs"
    expect ann.client.delete("/me/exclusions/{mo.id}").status() == 409
    for refused in [seek(ann, ["Go"]), ann.client.delete("/rounds/2027/employees/me")] {
      expect refused.text_at("code") == "round_closed"
    }

    if each(false, true) { wait(10s) } else { expect match_now().status() == 201 }
    expect exclude(ann, mo.id).status() == 204
    expect ann.client.delete("/me/exclusions/{mo.id}").status() == 204
  })
}

// ## While a top-up runs

// Makes each kind of change that a top-up refuses, and returns the statuses with any codes.
fn try_each_change(cast: Cast) -> Set<Text> {
  Cast { mo, nia, ann, cat, dan, .. } = cast
  replies = [
    exclude(ann, nia.id),
    ann.client.delete("/me/exclusions/{nia.id}"),
    seek(ann, ["art"]),
    offer(mo, ["sql"], 3),
    offer(cat, ["art"], 1),
    cat.client.delete("/rounds/2027/mentors/me"),
    end_pair(dan.client, dan, nia),
  ]
  Set.of(replies.map(reply => refusal_in(reply)))
}

test "a top-up refuses people's changes to exclusions and to its round, until it's saved" {
  with_server(() => {
    cast = match_six()
    Cast { mo, ann, bob, cat, .. } = cast
    _ = end_pair(bob.client, bob, mo)
    start_round(2026)
    _ = seek(ann, ["sql"], year: 2026)
    _ = offer(mo, ["sql"], 1, year: 2026)
    _ = match_now(2026)

    (outcome, _) = pause(:top_up, :drafting, () => {
      expect try_each_change(cast).keys() == ["409 matching_runs"]

      // These change nothing, or another round.
      expect end_pair(bob.client, bob, mo).status() == 204
      expect end_pair(cat.client, ann, mo).status() == 404
      expect end_pair(ann.client, ann, mo, year: 2026).status() == 204
      expect seek(cat, ["sql"], year: 2026).status() == 204
      expect read_outcome().status() == 200
    })

    expect new_pairs_in(outcome) == ["Cat with Mo"]
    expect try_each_change(cast).keys() == ["204"]
  })
}

test "the coordinator can end a pair while a top-up runs, which then fills that place" {
  with_server(() => {
    Cast { mo, ann, .. } = match_six()
    (outcome, _) =
      pause(:top_up, :drafting, () => { expect end_pair(coordinator(), ann, mo).status() == 204 })

    expect new_pairs_in(outcome) == ["Cat with Mo"]
  })
}

test "a top-up that's under way makes no pairs once a later round has one, and stops no changes" {
  with_server(() => {
    cast = match_six()
    (pat, rae) = (colleague("Pat"), colleague("Rae"))
    _ = offer(pat, ["sql"], 1)
    before = read_outcome()

    start_round(2028)
    kind = each(Kind.all)
    if kind == :top_up { _ = match_now(2028) }
    _ = offer(rae, ["sql"], 1, year: 2028)
    _ = seek(cast.cat, ["sql"], year: 2028)

    (outcome, later) = pause(:top_up, :saving(pat.id), () => kind.run(2028))
    expect pairs_in(later) == ["Cat with Rae"] and refusal_in(outcome) == "409 later_round"
    expect read_outcome().body == before.body
    expect try_each_change(cast).keys() == ["204"]
  })
}

test "openings show none of a top-up's pairs until it's saved, and reserve nothing" {
  with_server(() => {
    Cast { cat, .. } = match_six()
    (eve, pat) = (colleague("Eve"), colleague("Pat"))
    _ = seek(eve, ["sql"])
    _ = offer(pat, ["sql"], 1)

    (outcome, _) = pause(:top_up, :saving(pat.id), () => {
      expect tasks.map([eve, cat], who => openings_of(who)) == [["Pat"], ["Pat"]]
      expect seek(eve, ["sql"]).text_at("code") == "matching_runs"
    })

    expect new_pairs_in(outcome) == ["Cat with Pat"]
    expect read_openings(cat).text_at("code") == "not_waiting" and openings_of(eve) == []
  })
}

test "reading openings doesn't make a top-up start over" {
  with_server(() => {
    Cast { cat, .. } = match_six()
    _ = offer(colleague("Pat"), ["art"], 1)
    undisturbed = seconds_to_match(:top_up, _ => {})
    expect seconds_to_match(:top_up, _ => { expect openings_of(cat) == ["Pat"] }) == undisturbed
  })
}

test "a top-up that crashes makes no pairs, and stops changes for three minutes or until the next" {
  with_server(() => {
    cast = match_six()
    _ = offer(colleague("Pat"), ["sql"], 1)
    before = read_outcome()
    _ = pause(:top_up, :drafting, () => kill())
    start([])
    expect read_outcome().body == before.body

    wait(168s)
    expect try_each_change(cast).keys() == ["409 matching_runs"]
    if each(false, true) {
      wait(10s)
    } else {
      expect new_pairs_in(top_up_now()) == ["Cat with Pat"]
    }

    expect try_each_change(cast).keys() == ["204"]
  })
}

// ## A round that keeps changing

// The coordinator's changes that spoil a draft. Only a top-up's round has pairs to end.
type Spoiler = leaving | moving | ending

// Each of Mo's would-be employees reports to Oz, who is a mentor too. Cat is left waiting for Pat.
data Crowd { mo: Colleague, cat: Colleague, employees: List<Colleague> }

fn gather_crowd(size: Int, kind: Kind) -> Crowd {
  start_round()
  (mo, oz) = (colleague("Mo"), colleague("Oz"))
  for mentor in [mo, oz] { _ = offer(mentor, ["Go"], size) }
  employees = List.filled_by(size, at => colleague("Employee {at}", oz.id))
  for employee in employees { _ = seek(employee, ["Go"]) }
  if kind == :top_up { _ = match_now() }

  cat = colleague("Cat")
  _ = seek(cat, ["Art"])
  _ = offer(colleague("Pat"), ["Art"], 1)
  Crowd { mo, cat, employees }
}

fn Crowd.spoil(self, spoiler: Spoiler, turn: Int) {
  employee = @employees[turn]
  reply = match spoiler {
    :leaving => dismiss(employee.id)
    :moving => set_manager(employee.id, none)
    :ending => end_pair(coordinator(), employee, @mo)
  }

  expect reply.status() == 204
}

fn each_spoiler(kind: Kind) -> Spoiler {
  each(Spoiler.all.filter(spoiler => kind == :top_up or spoiler != :ending))
}

test "any run of the coordinator's changes soon makes a matching give up, and refuse no more" {
  set_time_limit(5m)
  with_server(() => {
    kind = each(Kind.all)
    (crowd, spoiler) = (gather_crowd(40, kind), each_spoiler(kind))
    began = Clock.now()
    reply = slow_down(kind, turn => if turn < 40 { crowd.spoil(spoiler, turn) })
    expect refusal_in(reply) == "409 round_changing" and Clock.now() < began + 30s

    expect exclude(crowd.cat, crowd.mo.id).status() == 204
    expect refusal_in(seek(crowd.cat, ["Art"]))
      == if kind == :top_up { "204" } else { "409 round_closed" }
    expect not read_outcome().contains("Pat")
    expect pairs_in(kind.run()).has("Cat with Pat")
  })
}

// The statement stands for a change of Cat's that was on its way when the matching began.
test "two of the coordinator's changes never make a matching give up, even after someone else's" {
  set_time_limit(5m)
  with_server(() => {
    kind = each(Kind.all)
    (crowd, spoiler) = (gather_crowd(2, kind), each_spoiler(kind))
    _ = exclude(crowd.cat, crowd.mo.id)
    gap = each(1..=5)
    reply = slow_down(kind, turn => {
      if turn == 0 { _ = execute("delete from exclusion") }

      for at in 0..2 {
        if turn == gap * (at + 1) { crowd.spoil(spoiler, at) }
      }
    })

    expect pairs_in(reply).has("Cat with Pat")
  })
}

// Each of them is let in before the matching begins, and then waits for a lock of its own.
test "people's changes that land one after another can't make a matching give up" {
  set_time_limit(5m)
  with_server(() => {
    kind = each(Kind.all)
    crowd = gather_crowd(6, kind)
    for employee in crowd.employees { _ = exclude(employee, crowd.mo.id) }
    gap = each(2s, 3s, 4s)

    (_, lifts, reply) = tasks.all(
      () => tasks.map_index(
        6,
        at => hold_lock(
          "select 1 from exclusion where person_id = {crowd.employees[at].id} for update",
          0s,
          2s + gap * at,
        ),
      ),
      () => tasks.map(crowd.employees, employee => {
        _ = tasks.sleep(500ms)
        employee.client.with_timeout(1m).delete("/me/exclusions/{crowd.mo.id}")
      }),
      () => {
        _ = tasks.sleep(1s)
        slow_down(kind, _ => {})
      },
    )

    expect pairs_in(reply).has("Cat with Pat")

    // The database decides which of them to run again, and those may then be refused.
    for at, lift in lifts {
      is_lifted = crowd.employees[at].client.get("/me/exclusions").int_at("items.size") == 0
      expect refusal_in(lift) == if is_lifted { "204" } else { "409 matching_runs" }
    }
  })
}

// ## Matchings that never finish

type Mishap = kill | power_loss | outage

fn Mishap.strike(self) {
  match self {
    :kill => kill()
    :power_loss => power_loss()
    :outage => set_peer("sql", :down)
  }
}

fn Mishap.recover(self) {
  if self == :outage { set_peer("sql", :ok) } else { start([]) }
}

test "however a round's matchings were cut short, their refusals end once a later one is saved" {
  set_time_limit(5m)
  with_server(() => {
    kind = each(Kind.all)
    crowd = gather_crowd(1, kind)
    for _ in 0..each(1, 2) {
      mishap = each(Mishap.all)
      (reply, _) = pause(kind, :drafting, () => mishap.strike())
      expect reply.end is not :status(201)
      mishap.recover()
    }

    // Another round's matchings say nothing of this one's.
    start_round(2028)
    expect match_now(2028).status() == 201 and top_up_now(2028).status() == 201
    expect refusal_in(exclude(crowd.cat, crowd.mo.id)) == "409 matching_runs"

    expect kind.run().status() == 201
    for reply in [
      exclude(crowd.cat, crowd.mo.id),
      seek(crowd.cat, ["Zen"]),
      end_pair(crowd.mo.client, crowd.employees[0], crowd.mo),
    ] {
      expect reply.status() == 204
    }
  })
}

// The leaver spoils the first top-up's draft, so that a later one is saved while it's still
// running.
test "a top-up that later ones overtake still can't be stopped by someone who keeps changing" {
  set_time_limit(5m)
  with_server(() => {
    crowd = gather_crowd(1, :top_up)
    eve = colleague("Eve")
    _ = seek(eve, ["Zen"])
    (count, gap) = (each(1, 4), each(1s, 2s, 3s))
    (first, later) = tasks.all(
      () => slow_down(:top_up, turn => {
        if turn == 0 { crowd.spoil(:leaving, 0) }
        _ = seek(eve, ["Zen {turn}"])
        _ = eve.client.call(["PUT", "DELETE"][turn % 2], "/me/exclusions/{crowd.mo.id}", "")
      }),
      () => tasks.map_index(count, at => {
        _ = tasks.sleep(gap * (at + 1))
        Kind.top_up.run(timeout: 5m)
      }),
    )

    expect ([first] + later).flat_map(reply => new_pairs_in(reply)) == ["Cat with Pat"]
    expect seek(eve, ["Zen"]).status() == 204
  })
}
