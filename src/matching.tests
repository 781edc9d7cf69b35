import random
import ./profiles { profile }
import ./week { Day, Span, Week }

fn mentor(id: Int, topics: [Text], capacity: Size = 1, ranking: [Int] = []) -> Mentor {
  Mentor { profile: profile(id, topics, ranking), capacity }
}

test "either side may be empty" {
  expect run([], [mentor(1, ["go"])]) == []
  expect run([profile(1, ["go"])], []) == [none]
}

test "ties go to whoever is listed first, whatever their id" {
  expect run([profile(9, ["go"]), profile(1, ["go"])], [mentor(5, ["go"])]) == [0, none]
  expect run([profile(1, ["go"])], [mentor(9, ["go"]), mentor(5, ["go"])]) == [0]
}

test "a mentor's ranking counts for more than shared topics" {
  employees = [profile(1, ["go", "sql"]), profile(2, ["go"])]
  expect run(employees, [mentor(5, ["go", "sql"])]) == [0, none]
  expect run(employees, [mentor(5, ["go", "sql"], ranking: [2])]) == [none, 0]
}

test "someone on both sides isn't their own mentor" {
  employees = [profile(1, ["go"]), profile(2, ["go"])]
  expect run(employees, [mentor(1, ["go"]), mentor(2, ["go"])]) == [1, 0]
}

// ## A plain model, which calls none of the code that it checks

data Person { facts: Profile, days: List<Day>, capacity: Size }

fn some_of<T: Copy>(edit rng: random.Rng, items: [T], most: Size) -> List<T> {
  var shuffled = copy items
  rng.shuffle(edit shuffled)
  shuffled.truncate(rng.below(most + 1))
  shuffled
}

// Both sides are drawn from the same few ids, so that they often name each other.
fn random_side(edit rng: random.Rng, most: Size) -> List<Person> {
  ids = List.filled_by(14, id => Int(id))
  topics: List<preferences.TopicId> = [0, 1, 2, 3]
  var people = List<Person>()
  for id in some_of(edit rng, ids, most) {
    days = some_of(edit rng, Day.all, 9)
    facts = Profile {
      id,
      managers: Set.of(some_of(edit rng, ids, 2)),
      avoided: Set.of(some_of(edit rng, ids, 1)),
      topics: some_of(edit rng, topics, 4),
      free_hours: Week.of(days.map(day => Span { day, from: 9, to: 10 })),
      ranking: some_of(edit rng, ids, 6),
    }

    people.push(Person { facts, days, capacity: rng.below(4) })
  }

  people
}

fn shared_topics(one: Person, other: Person) -> Int {
  Set.of(one.facts.topics).intersection(Set.of(other.facts.topics)).size
}

fn may_pair(employee: Person, adviser: Person) -> Bool {
  (ours, theirs) = (employee.facts, adviser.facts)
  if ours.id == theirs.id or not employee.days.any(day => adviser.days.has(day)) { return false }
  if ours.managers.union(ours.avoided).has(theirs.id) { return false }
  if theirs.managers.union(theirs.avoided).has(ours.id) { return false }
  ours.ranking.has(theirs.id) or shared_topics(employee, adviser) > 0
}

// Returns the positions of `others`, with the chooser's favorite first.
fn best_first(chooser: Person, others: [Person]) -> List<Size> {
  List<Size>
    .filled_by(others.size, at => at)
    .sorted_by(
      at => (
        chooser.facts.ranking.find(others[at].facts.id) else chooser.facts.ranking.size,
        -shared_topics(chooser, others[at]),
      )
    )
}

// Everyone applies at once, until a turn in which nobody is refused.
fn plain_matching(employees: [Person], mentors: [Person]) -> List<Size?> {
  var refused = Set<(Size, Size)>()
  loop {
    applications = List<Size?>.filled_by(employees.size, at => {
      best_first(employees[at], mentors)
        .first_where(to => may_pair(employees[at], mentors[to]) and not refused.has((at, to)))
    })

    refused_before = refused.size
    for to, adviser in mentors {
      for rank, at in best_first(adviser, employees).filter(at => applications[at] == to) {
        if rank >= adviser.capacity { refused.add((at, to)) }
      }
    }

    if refused.size == refused_before { return applications }
  }
}

test "agrees with the plain model" {
  var rng = random.new(2027)
  for _ in 0..2000 {
    (employees, mentors) = (random_side(edit rng, 12), random_side(edit rng, 6))
    found = run(
      employees.map(person => person.facts),
      mentors.map(person => Mentor { profile: person.facts, capacity: person.capacity }),
    )

    expect found == plain_matching(employees, mentors)
  }
}
