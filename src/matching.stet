// Matches employees with mentors, from their profiles. The rules of a matching are claimed here.
import ./deferred_acceptance { Choice }
import ./preferences { Profile, is_suitable, prefers }

// A round's quotas. A matching's time and memory grow with their product.
pub const max_employees = 10_000
pub const max_mentors = 2_000

pub data Mentor { profile: Profile, capacity: Size }

// Returns the position of each employee's mentor. Someone who likes two people equally is taken to
// prefer the one who is listed first.
pub fn run(employees: [Profile], mentors: [Mentor]) -> List<Size?> {
  require employees.size <= max_employees, mentors.size <= max_mentors

  claim terminates
  claim result.size == employees.size

  // Only suitable people are paired.
  claim every at, given in result {
    if given is some(mentor) {
      mentor < mentors.size and is_suitable(employees[at], mentors[mentor].profile)
    }
  }

  // Whatever makes a pair suitable, nobody gets a mentor who is above them, or anyone across an
  // exclusion or an ended pair.
  claim every at, employee in employees {
    if result[at] is some(mentor) {
      not employee.managers.has(mentors[mentor].profile.id)
        and not employee.avoided.has(mentors[mentor].profile.id)
        and not mentors[mentor].profile.avoided.has(employee.id)
    }
  }

  // No mentor exceeds their capacity.
  claim every at, mentor in mentors { taken(result, at) <= mentor.capacity }

  // No suitable employee and mentor would both prefer each other to what they were given.
  claim every at, employee in employees {
    every other, mentor in mentors {
      if is_suitable(employee, mentor.profile)
          and would_move(employee, result[at], mentor, mentors) {
        taken(result, other) == mentor.capacity and every rival, given in result {
          if given == other { not prefers(mentor.profile, employee, employees[rival]) }
        }
      }
    }
  }

  choices = List.filled_by(employees.size, at => choices_of(employees[at], at, mentors))
  places = deferred_acceptance.assign(choices, mentors.map(mentor => mentor.capacity))
  places.map(place => place.map(given => Size(given.choice.mentor)))
}

pub spec fn taken(matching: [Size?], mentor: Int) -> Int {
  matching.count(given => given is some(at) and at == mentor)
}

// An employee would rather have any suitable mentor than none.
pub spec fn would_move(employee: Profile, given: Size?, other: Mentor, mentors: [Mentor]) -> Bool {
  at = given else return true
  current = mentors.get(at) else return true
  prefers(employee, other.profile, current.profile)
}

// Returns the employee's complete ranking: every suitable mentor, with the best first.
fn choices_of(employee: Profile, position: Size, mentors: [Mentor]) -> List<Choice> {
  require position < max_employees, mentors.size <= max_mentors

  claim every choice in result {
    choice.mentor < mentors.size
      and is_suitable(employee, mentors[choice.mentor].profile)
      and choice.score / max_employees == mentors[choice.mentor].profile.interest_in(employee)
  }

  claim every at, mentor in mentors {
    if is_suitable(employee, mentor.profile) {
      any choice in result { choice.mentor == at }
    }
  }

  claim every later in 0..result.size {
    every earlier in 0..later {
      employee.interest_in(mentors[result[earlier].mentor].profile)
        >= employee.interest_in(mentors[result[later].mentor].profile)
    }
  }

  var candidates = List<Candidate>()
  for at, mentor in mentors {
    invariant every candidate in candidates {
      candidate.choice.mentor < at
        and is_suitable(employee, mentors[candidate.choice.mentor].profile)
        and candidate.choice.score / max_employees
          == mentors[candidate.choice.mentor].profile.interest_in(employee)
        and candidate.interest == employee.interest_in(mentors[candidate.choice.mentor].profile)
    }

    invariant every done in 0..at {
      if is_suitable(employee, mentors[done].profile) {
        any candidate in candidates { candidate.choice.mentor == done }
      }
    }

    if not preferences.can_pair(employee, mentor.profile) { continue }

    // The second term is less than one step of interest, so it only breaks ties.
    score = mentor.profile.interest_in(employee) * max_employees + (max_employees - 1 - position)
    candidates.push(Candidate {
      interest: employee.interest_in(mentor.profile),
      choice: Choice { mentor: u32(at), score: u32(score) },
    })
  }

  candidates.sort_by_int(candidate => -candidate.interest)
  candidates.map(candidate => candidate.choice)
}

// A choice, with the employee's interest in it.
data Candidate { interest: Int, choice: Choice }
