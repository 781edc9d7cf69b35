test "two weeks overlap when two of their spans do" (ours: List<Span>, theirs: List<Span>) {
  expected = ours.any(a => theirs.any(b => a.day == b.day and a.from < b.to and b.from < a.to))
  expect Week.of(ours).overlaps(Week.of(theirs)) == expected
}

test "spans that only touch have no hour in common" {
  morning = Week.of([Span { day: :mon, from: 9, to: 12 }])
  expect not morning.overlaps(Week.of([Span { day: :mon, from: 12, to: 13 }]))
  expect morning.overlaps(Week.of([Span { day: :mon, from: 11, to: 13 }]))
}

test "any time has every hour" {
  from = each(0..24)
  expect Week.of(any_time).overlaps(Week.of([Span { day: each(Day.all), from, to: from + 1 }]))
}
