import ./profiles { entry }

// Employees are numbered from 1 and mentors from 101.
fn shortages_of(
  goals: [List<Text>],
  offers: [(List<Text>, Size)],
  pairs: [(Int, Int)],
) -> List<Shortage> {
  entries = Entries {
    employees: List.filled_by(goals.size, at => entry(1 + at, goals[at])),
    mentors: List.filled_by(offers.size, at => entry(101 + at, offers[at].0, offers[at].1)),
  }

  find(entries, pairs.map(((employee_id, mentor_id)) => Pair { employee_id, mentor_id }))
}

test "nothing is short when there are just enough places" {
  expect shortages_of([], [], []) == []
  expect shortages_of([["go"], ["go"]], [(["go"], 2)], [(1, 101), (2, 101)]) == []
}

test "every goal of an unmatched employee is short" {
  expect shortages_of([["go"], ["go", "art"]], [(["go"], 1)], [(1, 101)]) == [
    Shortage { topic: "art", wanted_by: 1, unserved: 1, unmatched: 1 },
    Shortage { topic: "go", wanted_by: 2, unserved: 1, unmatched: 1 },
  ]
}

test "a matched employee's other goal is short only if no place is left for it" {
  expect shortages_of([["go", "art"]], [(["go"], 1), (["art"], 1)], [(1, 101)]) == []
  expect shortages_of([["go", "art"]], [(["go"], 1)], [(1, 101)])
    == [Shortage { topic: "art", wanted_by: 1, unserved: 1 }]
  expect shortages_of([["go", "art"], ["art"]], [(["go"], 1), (["art"], 1)], [(1, 101), (2, 102)])
    == [Shortage { topic: "art", wanted_by: 2, unserved: 1 }]
}

test "the most unmatched come first, then the most unserved, and then it goes by topic" {
  found = shortages_of([["go", "sql"], ["sql", "zen", "art"], ["zen"]], [(["go"], 1)], [(1, 101)])
  expect found.map(short => short.topic) == ["zen", "sql", "art"]
}

// An earlier build could pair someone who had left and come back.
test "a pair counts even if one of its people has no entry" {
  expect shortages_of([["go"]], [], [(1, 101)])
    == [Shortage { topic: "go", wanted_by: 1, unserved: 1 }]
  expect shortages_of([["go", "art"]], [(["go"], 1), (["art"], 1)], [(1, 101), (2, 102)])
    == [Shortage { topic: "art", wanted_by: 1, unserved: 1 }]
}
