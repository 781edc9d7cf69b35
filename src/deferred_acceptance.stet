// Deferred acceptance, on preferences that are already complete. Employees apply down their lists,
// and each mentor holds the best applicants so far. Both sides are known by their positions.

// An entry in an employee's list. `score` is how much that mentor wants this employee.
pub data Choice { mentor: u32, score: u32 }

// The choice that an employee was given, and its position in their list.
pub data Place { rank: Size, choice: Choice }

// An application that a mentor holds.
data Held { employee: Size, score: u32 }

pub spec fn is_with(place: Place?, mentor: Int) -> Bool {
  place is some(given) and given.choice.mentor == mentor
}

pub spec fn load(places: [Place?], mentor: Int) -> Int {
  places.count(place => is_with(place, mentor))
}

// The choice's mentor is full, and wants each of their employees at least as much as this one.
pub spec fn is_out_of_reach(choice: Choice, places: [Place?], capacities: [Size]) -> Bool {
  choice.mentor < capacities.size
    and load(places, choice.mentor) == capacities[choice.mentor]
    and every place in places {
      if place is some(given) and given.choice.mentor == choice.mentor {
        given.choice.score >= choice.score
      }
    }
}

// Returns each employee's place. `choices` has each employee's list, with the best first. A mentor
// keeps whoever they hold against an applicant with the same score.
pub fn assign(choices: [List<Choice>], capacities: [Size]) -> List<Place?> {
  proved require every list in choices {
    every choice in list { choice.mentor < capacities.size }
  }

  claim terminates
  claim result.size == choices.size

  // An employee only gets a mentor from their own list.
  claim every employee, place in result {
    if place is some(given) { choices[employee].get(given.rank) == given.choice }
  }

  claim every mentor, capacity in capacities { load(result, mentor) <= capacity }

  // Every mentor whom an employee would rather have is out of their reach.
  claim every employee, list in choices {
    every rank in 0..(result[employee]?.rank else list.size) {
      is_out_of_reach(list[rank], result, capacities)
    }
  }

  var state = State {
    places: List.filled(choices.size, none),
    refusals: List.filled(choices.size, 0),
    held: List.filled(capacities.size, List<Held>()),
  }

  for newcomer in 0..choices.size {
    // Everyone so far has a place, or has been turned down by their whole list.
    invariant every employee in 0..newcomer { state.is_settled(employee, choices) }
    invariant every later in newcomer..choices.size { state.places[later] is none }

    // Each application leaves at most one employee without a mentor, who applies next.
    var next: Size? = newcomer
    while next is some(applicant) and state.refusals[applicant] < choices[applicant].size {
      // This is why the result is stable: whoever turned someone down still has no room for them.
      invariant state.is_sound(choices, capacities)
      invariant if next is some(free) { free <= newcomer and state.places[free] is none }
      invariant every later in newcomer + 1..choices.size { state.places[later] is none }
      invariant every employee in 0..=newcomer {
        next == employee or state.is_settled(employee, choices)
      }

      decreases untried(state.refusals, choices) + Int(next is not none)

      spec before = state.refusals
      next = state.apply(applicant, choices, capacities)
      if next is some(refused) {
        proof refusal_uses_a_choice(before, state.refusals, refused, choices)
      }
    }
  }

  state.places
}

// The tentative matching. `refusals` counts the mentors who have turned each employee down, and so
// is how far down their list they are.
type State { places: List<Place?>, refusals: List<Size>, held: List<List<Held>> }

// Has an employee apply to the next mentor on their list. Returns whoever that mentor turns down,
// who is either the applicant or someone whom they held.
fn State.apply(edit self, applicant: Size, choices: [List<Choice>], capacities: [Size]) -> Size? {
  proved require @is_sound(choices, capacities)
  proved require applicant < choices.size and not @is_settled(applicant, choices)

  claim @is_sound(choices, capacities)
  claim if result is some(refused) {
    refused < choices.size
      and @places[refused] is none
      and @refusals == (old @refusals).with_item_at(refused, (old @refusals)[refused] + 1)
  } else {
    @refusals == old @refusals
  }

  claim if result is some(refused) { refused == applicant or (old @places)[refused] is not none }
  claim every employee, place in @places {
    (place is none)
      == (result == employee or (employee != applicant and (old @places)[employee] is none))
  }

  rank = @refusals[applicant]
  choice = choices[applicant][rank]
  application = Held { employee: applicant, score: choice.score }
  edit group = @held[choice.mentor]

  if group.size < capacities[choice.mentor] {
    group.push(application)
    @places[applicant] = Place { rank, choice }
    return none
  }

  if group.find_min_by(rival => rival.score) is some(weakest)
      and group[weakest].score < choice.score {
    displaced = group[weakest].employee
    group[weakest] = application
    @places[displaced] = none
    @places[applicant] = Place { rank, choice }
    @refusals[displaced] += 1
    return displaced
  }

  @refusals[applicant] += 1
  applicant
}

// ## What holds between applications

spec fn State.is_settled(self, employee: Int, choices: [List<Choice>]) -> Bool {
  0 <= employee < min(@places.size, min(@refusals.size, choices.size))
    and (@places[employee] is not none or @refusals[employee] == choices[employee].size)
}

spec fn untried(refusals: [Size], choices: [List<Choice>]) -> Int {
  claim result >= 0

  range_list(0, choices.size).sum(employee => untried_by(employee, refusals, choices))
}

spec fn untried_by(employee: Int, refusals: [Size], choices: [List<Choice>]) -> Int {
  max((choices.get(employee)?.size else 0) - (refusals.get(employee) else 0), 0)
}

proof fn refusal_uses_a_choice(
  before: [Size],
  after: [Size],
  refused: Size,
  choices: [List<Choice>],
) {
  require before.size == choices.size, refused < choices.size
  require before[refused] < choices[refused].size
  require after == before.with_item_at(refused, before[refused] + 1)

  claim untried(after, choices) < untried(before, choices)

  sum_differs_at(
    range_list(0, choices.size),
    refused,
    employee => untried_by(employee, before, choices),
    employee => untried_by(employee, after, choices),
  )
}

// `is_out_of_reach`, in terms of the applications that the mentor holds.
spec fn is_outbid(choice: Choice, held: [List<Held>], capacities: [Size]) -> Bool {
  choice.mentor < held.size
    and choice.mentor < capacities.size
    and held[choice.mentor].size == capacities[choice.mentor]
    and every rival in held[choice.mentor] { rival.score >= choice.score }
}

spec fn State.is_sound(self, choices: [List<Choice>], capacities: [Size]) -> Bool {
  @places.size == choices.size
    and @refusals.size == choices.size
    and @held.size == capacities.size
    and (every list in choices {
      every choice in list { choice.mentor < capacities.size }
    })
    // An employee is outbid at each mentor who has turned them down.
    and (every employee, list in choices {
      @refusals[employee] <= list.size
        and every rank in 0..@refusals[employee] { is_outbid(list[rank], @held, capacities) }
    })
    // If they have a place, it's with the next mentor, who holds their application.
    and (every employee, place in @places {
      if place is some(given) {
        given.rank == @refusals[employee]
          and choices[employee].get(given.rank) == given.choice
          and @held[given.choice.mentor].has(Held { employee, score: given.choice.score })
      }
    })
    // A mentor holds nobody else, and nobody twice.
    and every mentor, group in @held {
      group.size == load(@places, mentor)
        and group.size <= capacities[mentor]
        and (every rival in group {
          rival.employee < @places.size
            and @places[rival.employee] is some(given)
            and given.choice.mentor == mentor
            and given.choice.score == rival.score
        })
        and every j in 0..group.size {
          every i in 0..j { group[i].employee != group[j].employee }
        }
    }
}
