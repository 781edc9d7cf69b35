// The rules of an outcome, in terms of people's ids, topics' names and spans of hours. Nothing here
// runs. A draft is proved to follow them.
import ./shortages { Shortage }
import ./stated { Entries, Entry, Pair, Standings }
import ./week { can_meet }

// `running` are the pairs that were running before a matching, and `new` are those that it makes.
// The yearly matching is the one that starts with none.
pub spec fn are_followed(
  entries: Entries,
  standings: Standings,
  running: [Pair],
  new: [Pair],
  shortages: [Shortage],
) -> Bool {
  is_a_matching(entries, standings, running, new)
    and shortages_are_right(entries, running + new, shortages)
}

pub spec fn is_a_matching(
  entries: Entries,
  standings: Standings,
  running: [Pair],
  new: [Pair],
) -> Bool {
  pairs_are_suitable(entries, standings, new)
    and nobody_has_two_mentors(new)
    and (every pair in new {
      every other in running { other.employee_id != pair.employee_id }
    })
    and (every mentor in entries.mentors { places_left(mentor, running + new) >= 0 })
    and is_stable(entries, standings, running, new)
}

// ## Suitable pairs

pub spec fn pairs_are_suitable(entries: Entries, standings: Standings, pairs: [Pair]) -> Bool {
  every pair in pairs {
    any employee in entries.employees {
      employee.id == pair.employee_id and any mentor in entries.mentors {
        mentor.id == pair.mentor_id and is_suitable(employee, mentor, standings)
      }
    }
  }
}

pub spec fn is_suitable(employee: Entry, mentor: Entry, standings: Standings) -> Bool {
  employee.id != mentor.id
    and is_open_to(employee.id, mentor.id, standings)
    and is_open_to(mentor.id, employee.id, standings)
    and can_meet(employee.wishes.free_hours, mentor.wishes.free_hours)
    and (shared_topics(employee, mentor) > 0 or employee.wishes.ranking.has(mentor.id))
}

// The other person isn't above them, they haven't excluded the other person, and the other person
// wasn't their mentor in a pair that has ended.
pub spec fn is_open_to(id: Int, other: Int, standings: Standings) -> Bool {
  standings.get(id) is some(own)
    and not own.managers.has(other)
    and not own.excluded.has(other)
    and not own.former_mentors.has(other)
}

pub spec fn shared_topics(one: Entry, other: Entry) -> Int {
  one.topics.count(topic => other.topics.has(topic))
}

pub spec fn nobody_has_two_mentors(pairs: [Pair]) -> Bool {
  every j in 0..pairs.size {
    every i in 0..j { pairs[i].employee_id != pairs[j].employee_id }
  }
}

pub spec fn places_left<W>(mentor: Entry<W>, pairs: [Pair]) -> Int {
  (mentor.capacity else 0) - pairs.count(pair => pair.mentor_id == mentor.id)
}

// ## Stability
// It's among those who were waiting and the places that were free.

pub spec fn is_stable(
  entries: Entries,
  standings: Standings,
  running: [Pair],
  new: [Pair],
) -> Bool {
  every employee in entries.employees {
    every mentor in entries.mentors {
      not (is_unmatched(employee, running)
        and is_suitable(employee, mentor, standings)
        and would_move(employee, mentor, entries, new)
        and would_take(mentor, employee, entries, running, new))
    }
  }
}

// The employee has no mentor, or one whom they like less.
pub spec fn would_move(employee: Entry, mentor: Entry, entries: Entries, pairs: [Pair]) -> Bool {
  every current in entries.mentors {
    if are_paired(employee, current, pairs) { prefers(employee, mentor, current) }
  }
}

// The mentor has a place left, or a new employee whom they like less.
pub spec fn would_take(
  mentor: Entry,
  employee: Entry,
  entries: Entries,
  running: [Pair],
  new: [Pair],
) -> Bool {
  places_left(mentor, running + new) > 0 or any current in entries.employees {
    are_paired(current, mentor, new) and prefers(mentor, employee, current)
  }
}

pub spec fn are_paired<W>(employee: Entry<W>, mentor: Entry<W>, pairs: [Pair]) -> Bool {
  any pair in pairs {
    pair.employee_id == employee.id and pair.mentor_id == mentor.id
  }
}

// Those whom the chooser ranked come first, in that order. The rest follow by shared topics.
pub spec fn prefers(chooser: Entry, one: Entry, other: Entry) -> Bool {
  match (chooser.wishes.ranking.find(one.id), chooser.wishes.ranking.find(other.id)) {
    (some(one_rank), some(other_rank)) => one_rank < other_rank
    (some(_), none) => true
    (none, some(_)) => false
    (none, none) => shared_topics(chooser, one) > shared_topics(chooser, other)
  }
}

// ## Shortages
// These take no standings, so a shortage says nothing of an exclusion that the pairs don't. Nor
// can they read anyone's wishes.

pub spec fn shortages_are_right<W>(
  entries: Entries<W>,
  pairs: [Pair],
  shortages: [Shortage],
) -> Bool {
  (every shortage in shortages {
    ran_short(shortage.topic, entries, pairs) and has_right_numbers(shortage, entries, pairs)
  })
    and every employee in entries.employees {
      every topic in employee.topics {
        if ran_short(topic, entries, pairs) {
          any shortage in shortages { shortage.topic == topic }
        }
      }
    }
}

pub spec fn ran_short<W>(topic: Text, entries: Entries<W>, pairs: [Pair]) -> Bool {
  any employee in entries.employees {
    employee.topics.has(topic)
      and (is_unmatched(employee, pairs)
        or not (is_served(employee, topic, entries, pairs) or is_on_offer(topic, entries, pairs)))
  }
}

pub spec fn has_right_numbers<W>(shortage: Shortage, entries: Entries<W>, pairs: [Pair]) -> Bool {
  topic = shortage.topic
  shortage.wanted_by == entries.employees.count(employee => employee.topics.has(topic))
    and shortage.unserved == entries.employees.count(
      employee => employee.topics.has(topic) and not is_served(employee, topic, entries, pairs)
    )
    and shortage.unmatched == entries.employees.count(
      employee => employee.topics.has(topic) and is_unmatched(employee, pairs)
    )
}

pub spec fn is_unmatched<W>(employee: Entry<W>, pairs: [Pair]) -> Bool {
  every pair in pairs { pair.employee_id != employee.id }
}

pub spec fn is_served<W>(
  employee: Entry<W>,
  topic: Text,
  entries: Entries<W>,
  pairs: [Pair],
) -> Bool {
  any mentor in entries.mentors {
    are_paired(employee, mentor, pairs) and mentor.topics.has(topic)
  }
}

pub spec fn is_on_offer<W>(topic: Text, entries: Entries<W>, pairs: [Pair]) -> Bool {
  any mentor in entries.mentors { mentor.topics.has(topic) and places_left(mentor, pairs) > 0 }
}
