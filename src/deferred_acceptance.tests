fn mentors_given(lists: [List<(u32, u32)>], capacities: [Size]) -> List<u32?> {
  choices = lists.map(list => list.map(((mentor, score)) => Choice { mentor, score }))
  assign(choices, capacities).map(place => place?.choice.mentor)
}

test "nobody is placed without a list or a vacancy" {
  expect mentors_given([], [1]) == []
  expect mentors_given([[]], [1]) == [none]
  expect mentors_given([[(0, 5)]], [0]) == [none]
}

test "a mentor holds their best applicants" {
  expect mentors_given([[(0, 2)], [(0, 1)], [(0, 3)], [(0, 0)]], [2]) == [0, none, 0, none]
}

test "a displaced employee applies again, and may displace another" {
  expect mentors_given([[(0, 1), (1, 2)], [(1, 1), (2, 1)], [(0, 2)]], [1, 1, 1]) == [1, 2, 0]
}

test "an applicant doesn't displace an equal" {
  expect mentors_given([[(0, 1)], [(0, 1)]], [1]) == [0, none]
}

test "of two stable matchings, the employees get the one that they prefer" {
  expect mentors_given([[(0, 1), (1, 2)], [(1, 1), (0, 2)]], [1, 1]) == [0, 1]
}
