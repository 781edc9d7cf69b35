import ./profiles { entry }

// Ann (1) and Bo (2) are employees, and Mo (3) and Ny (4) are mentors. 9 hasn't entered.
fn standings(
  managers: [(Int, Int)] = [],
  exclusions: [(Int, Int)] = [],
  ended: [(Int, Int)] = [],
) -> Standings {
  Map.of(
    [1, 2, 3, 4],
    id => (
      id,
      Standing {
        id,
        sides: [if id <= 2 { :employee } else { :mentor }],
        revisions: [id],
        managers: Set.of(managers.filter(link => link.0 == id).map(link => link.1)),
        excluded: Set.of(exclusions.filter(link => link.0 == id).map(link => link.1)),
        former_mentors: Set.of(ended.filter(link => link.0 == id).map(link => link.1)),
      },
    ),
  )
}

fn ann_with_mo(before: Standings) -> Draft {
  entries = Entries {
    employees: [entry(1, ["Go"]), entry(2, ["Art"])],
    mentors: [entry(3, ["Go"], 1), entry(4, ["Go"], 1)],
  }

  draft = make(entries, Frozen.of(before), [])
  expect draft.pairs == [Pair { employee_id: 1, mentor_id: 3 }]
  draft
}

test "a draft outlasts a change that can't affect it" {
  before = standings(managers: [(1, 9)], exclusions: [(1, 4), (2, 9)])
  draft = ann_with_mo(before)
  expect draft.still_holds(before, [])
  expect draft.still_holds(standings(exclusions: [(1, 4)]), [])
  expect draft.still_holds(standings(exclusions: [(1, 4), (2, 3)]), [])
  expect draft.still_holds(standings(managers: [(4, 1)]), [])
}

test "a draft is spoiled if someone's entry on either side has gone" {
  var both_sides = standings(), without_bo = standings()
  both_sides[2].sides.push(:mentor)
  _ = without_bo.swap_remove(2)
  expect not ann_with_mo(standings()).still_holds(without_bo, [])
  expect not ann_with_mo(both_sides).still_holds(standings(), [])
}

test "a draft is spoiled if an entry has been changed" {
  var revised = standings()
  revised[2].revisions[0] = 5
  expect not ann_with_mo(standings()).still_holds(revised, [])
}

test "a draft is spoiled if a pair has started or ended, or if one of its own has done both" {
  draft = ann_with_mo(standings())
  expect not draft.still_holds(standings(), [Pair { employee_id: 2, mentor_id: 4 }])
  expect not draft.still_holds(standings(ended: [(1, 3)]), [])

  topped_up = top_up(standings(), [(2, 3)])
  expect topped_up.still_holds(standings(), [Pair { employee_id: 2, mentor_id: 3 }])
  expect not topped_up.still_holds(standings(ended: [(2, 3)]), [])
}

// ## Top-ups

// All four have the same topic, and each mentor has one place.
fn top_up(now: Standings, running: [(Int, Int)]) -> Draft {
  entries = Entries {
    employees: [entry(1, ["Go"]), entry(2, ["Go"])],
    mentors: [entry(3, ["Go"], 1), entry(4, ["Go"], 1)],
  }

  make(
    entries,
    Frozen.of(now),
    running.map(((employee_id, mentor_id)) => Pair { employee_id, mentor_id }),
  )
}

fn Draft.ids(self) -> List<(Int, Int)> { @pairs.map(pair => (pair.employee_id, pair.mentor_id)) }

test "a draft only gives free places to waiting employees, and its shortages count every pair" {
  expect top_up(standings(), []).ids() == [(1, 3), (2, 4)]
  expect top_up(standings(), [(2, 3)]).ids() == [(1, 4)]
  expect top_up(standings(), [(1, 4), (2, 3)]).ids() == []
  expect top_up(standings(), [(2, 3)]).shortages == []
  expect top_up(standings(exclusions: [(1, 4)]), [(2, 3)]).shortages
    == [Shortage { topic: "go", wanted_by: 2, unserved: 1, unmatched: 1 }]
}

test "two people whose pair has ended aren't drafted again, in either role" {
  expect top_up(standings(ended: [each((1, 3), (3, 1))]), []).ids() == [(1, 4), (2, 3)]
}
