import ./profiles { profile }

fn after_matching(goals: [List<Text>], offers: [(List<Text>, Size)]) -> List<Shortage> {
  employees = List.filled_by(goals.size, at => profile(at, goals[at]))
  mentors = List.filled_by(offers.size, at => Mentor {
    profile: profile(100 + at, offers[at].0),
    capacity: offers[at].1,
  })

  find(employees, mentors, matching.run(employees, mentors), profiles.topic_names)
}

test "nothing is short when there are just enough places" {
  expect after_matching([], []) == []
  expect after_matching([["go"], ["go"]], [(["go"], 2)]) == []
}

test "every goal of an unmatched employee is short" {
  expect after_matching([["go"], ["go", "art"]], [(["go"], 1)]) == [
    Shortage { topic: "art", wanted_by: 1, unserved: 1, unmatched: 1 },
    Shortage { topic: "go", wanted_by: 2, unserved: 1, unmatched: 1 },
  ]
}

test "a matched employee's other goal is short only if no place is left for it" {
  expect after_matching([["go", "art"]], [(["go"], 1), (["art"], 1)]) == []
  expect after_matching([["go", "art"]], [(["go"], 1)])
    == [Shortage { topic: "art", wanted_by: 1, unserved: 1 }]
  expect after_matching([["go", "art"], ["art"]], [(["go"], 1), (["art"], 1)])
    == [Shortage { topic: "art", wanted_by: 2, unserved: 1 }]
}
