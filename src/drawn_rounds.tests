// Drawn companies, whose matchings and openings the plain model in src/company.tests judges.
import keys
import random
import server/scenarios
import ./company { Company, Step }
import ./scenes { match_now, read_outcome, test_keys, top_up_now, with_server }
import ./stalls { Kind, pause, stop_refusing_changes }

with scenarios
with Keys, keys.KeyChecks = test_keys()

// Both rounds are open at once, so that either would show an entry or a pair of the other's.
test "drawn rounds follow every rule, from people's entries to the saved outcome" (seed: Int) {
  set_time_limit(5m)
  with_server(() => {
    var rng = random.new(seed), firm = Company.found(8, [2027, 2028])
    for (year, steps) in [(2027, 50), (2028, 15)] {
      for _ in 0..steps { firm.perform(firm.draw_step(edit rng)) }
      firm.judge_matching(year, match_now(year))
    }

    // People have moved and left since the first round.
    firm.judge_outcome(2027, read_outcome())
    for year in firm.years { firm.judge_openings(year) }
  })
}

test "drawn top-ups follow every rule, and outcomes keep up with what happens between them" (
  seed: Int,
) {
  set_time_limit(5m)
  with_server(() => {
    var rng = random.new(seed), firm = Company.found(8, [2027])
    for _ in 0..15 { firm.perform(firm.draw_step(edit rng)) }
    firm.judge_matching(2027, match_now())
    for _ in 0..4 {
      for _ in 0..12 { firm.perform(firm.draw_step(edit rng)) }
      firm.judge_outcome(2027, read_outcome())
      firm.judge_openings(2027)
      firm.judge_top_up(2027, top_up_now())
    }
  })
}

test "drawn top-ups of several years only make pairs while no later round has one running" (
  seed: Int,
) {
  set_time_limit(5m)
  with_server(() => {
    var rng = random.new(seed), years: List<Int> = [2026, 2027, 2028]
    var firm = Company.found(6, years)
    for _ in 0..25 { firm.perform(firm.draw_step(edit rng)) }
    rng.shuffle(edit years)
    for year in years { firm.judge_matching(year, match_now(year)) }

    for year in years {
      for _ in 0..8 { firm.perform(firm.draw_step(edit rng)) }
      firm.judge_openings(year)
      firm.judge_top_up(year, top_up_now(year))
      firm.judge_outcome(year, read_outcome(year))
    }
  })
}

// ## Changes during a draft

// A step's turn while a draft is paused, or none if a closed round refuses it.
fn turn_of(step: Step, is_closed: Bool) -> Int? {
  match step {
    :enter(_) | :withdraw(_) | :end(_, _) => if is_closed { none } else { 2 }
    :exclude(_, _) | :lift(_, _) | :renew_token(_) => 1
    :move(_, _) | :leave(_) | :come_back(_) => 2
  }
}

test "whatever changes while a draft is made, the saved outcome follows every rule" (seed: Int) {
  set_time_limit(5m)
  with_server(() => {
    var rng = random.new(seed), firm = Company.found(6, [2027])
    for _ in 0..30 { firm.perform(firm.draw_step(edit rng)) }
    kind = each(Kind.all)
    if kind == :top_up {
      firm.judge_matching(2027, match_now())
      for _ in 0..15 { firm.perform(firm.draw_step(edit rng)) }
    }

    (outcome, changed) = pause(kind, :drafting, () => {
      stop_refusing_changes()
      var changing = firm, draws = copy rng
      for turn in [1, 2] {
        for _ in 0..10 {
          step = changing.draw_step(edit draws)
          if turn_of(step, is_closed: kind == :yearly) != turn { continue }

          // By the second turn it's too late for a new token, which seals exclusions.
          if step is :come_back(id) { company.readmit(id) } else { changing.perform(step) }
        }
      }

      changing
    })

    firm = changed
    match kind {
      :yearly => firm.judge_matching(2027, outcome)
      :top_up => firm.judge_top_up(2027, outcome)
    }
  })
}
