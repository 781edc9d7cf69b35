import ./profiles { profile }
import ./week { Span }

test "a pair needs a shared topic, unless the employee asked for that mentor" {
  expect can_pair(profile(1, ["sql", "go"]), profile(2, ["go"]))
  expect not can_pair(profile(1, ["sql"]), profile(2, ["go"]))
  expect can_pair(profile(1, ["sql"], ranking: [2]), profile(2, ["go"]))
  expect not can_pair(profile(1, ["sql"]), profile(2, ["go"], ranking: [1]))
}

test "ranking each other overrides nothing else" {
  (ann, bo) = (profile(1, ["go"], ranking: [2, 1]), profile(2, ["go"], ranking: [1]))
  expect not can_pair(ann, ann)
  expect not can_pair(Profile { ..ann, managers: Set.of([7, 2]) }, bo)
  expect not can_pair(ann, Profile { ..bo, managers: Set.of([1]) })
  expect not can_pair(Profile { ..ann, avoided: Set.of([2]) }, bo)
  expect not can_pair(ann, Profile { ..bo, avoided: Set.of([1]) })
  expect not can_pair(
    Profile { ..ann, free_hours: Week.of([Span { day: :mon, from: 9, to: 12 }]) },
    Profile { ..bo, free_hours: Week.of([Span { day: :tue, from: 9, to: 12 }]) },
  )
}

test "people with the same manager may be paired" {
  expect can_pair(
    Profile { ..profile(1, ["go"]), managers: Set.of([7]) },
    Profile { ..profile(2, ["go"]), managers: Set.of([7]) },
  )
}

test "a ranking is completed by shared topics" {
  ann = profile(1, ["go", "sql"], ranking: [5, 4])
  others = [profile(2, ["go"]), profile(3, ["sql", "go"]), profile(4, ["art"]), profile(5, ["art"])]
  expect others.sorted_by(other => -ann.interest_in(other)).map(other => other.id) == [5, 4, 3, 2]
}
