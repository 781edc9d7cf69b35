// Carries what's proved of a matching, in profiles and positions, over to entries and ids.
part of drafts

// These pairs are the matching of the first `given.size` employees.
spec fn lists_matching(pairs: [Pair], entries: Entries, given: [Size?]) -> Bool {
  given.size <= entries.employees.size
    and rules.nobody_has_two_mentors(pairs)
    and (every pair in pairs {
      any at, place in given {
        entries.employees[at].id == pair.employee_id
          and place is some(mentor)
          and mentor < entries.mentors.size
          and entries.mentors[mentor].id == pair.mentor_id
      }
    })
    and (every at, place in given {
      if place is some(mentor) {
        mentor < entries.mentors.size
          and rules.are_paired(entries.employees[at], entries.mentors[mentor], pairs)
      }
    })
    and every at, mentor in entries.mentors {
      pairs.count(pair => pair.mentor_id == mentor.id) == taken(given, at)
    }
}

// Two people look the same to each other in their profiles as in their entries.
proof fn same_view(
  one: Profile,
  one_entry: Entry,
  other: Profile,
  other_entry: Entry,
  standings: Standings,
  topics: TopicNumbers,
) {
  require describes(one, one_entry, standings, topics)
  require describes(other, other_entry, standings, topics)

  claim preferences.topics_in_common(one, other) == rules.shared_topics(one_entry, other_entry)
  claim preferences.is_suitable(one, other) == rules.is_suitable(one_entry, other_entry, standings)

  week.overlap_is_meeting(
    one.free_hours, one_entry.wishes.free_hours, other.free_hours, other_entry.wishes.free_hours,
  )
}

spec fn describe_all(
  employees: [Profile],
  mentors: [Mentor],
  entries: Entries,
  standings: Standings,
  running: [Pair],
  topics: TopicNumbers,
) -> Bool {
  employees.size == entries.employees.size
    and mentors.size == entries.mentors.size
    and (every at, employee in employees {
      describes(employee, entries.employees[at], standings, topics)
    })
    and every at, mentor in mentors {
      describes(mentor.profile, entries.mentors[at], standings, topics)
        and rules.places_left(entries.mentors[at], running) == mentor.capacity
    }
}

// Nobody has entered twice, so an id stands for just one position.
proof fn same_pairs(pairs: [Pair], entries: Entries, given: [Size?]) {
  require given.size == entries.employees.size, lists_matching(pairs, entries, given)

  claim every e, employee in entries.employees {
    every m, mentor in entries.mentors {
      rules.are_paired(employee, mentor, pairs) == (given[e] is some(at) and at == m)
    }
  }
}

proof fn pairs_carry_over(
  entries: Entries,
  standings: Standings,
  running: [Pair],
  topics: TopicNumbers,
  employees: [Profile],
  mentors: [Mentor],
  given: [Size?],
  pairs: [Pair],
) {
  require employees.size <= matching.max_employees, mentors.size <= matching.max_mentors
  require describe_all(employees, mentors, entries, standings, running, topics)
  require given == matching.run(employees, mentors), lists_matching(pairs, entries, given)

  claim rules.pairs_are_suitable(entries, standings, pairs)
  claim every mentor in entries.mentors { rules.places_left(mentor, running + pairs) >= 0 }
  claim rules.is_stable(entries, standings, running, pairs)

  same_pairs(pairs, entries, given)
  prove every e in 0..employees.size {
    every m in 0..mentors.size {
      preferences.is_suitable(employees[e], mentors[m].profile)
          == rules.is_suitable(entries.employees[e], entries.mentors[m], standings)
        and preferences.topics_in_common(employees[e], mentors[m].profile)
          == rules.shared_topics(entries.employees[e], entries.mentors[m])
        and preferences.topics_in_common(mentors[m].profile, employees[e])
          == rules.shared_topics(entries.mentors[m], entries.employees[e])
    }
  } by {
    same_view(
      employees[e],
      entries.employees[e],
      mentors[m].profile,
      entries.mentors[m],
      standings,
      topics,
    )
    same_view(
      mentors[m].profile,
      entries.mentors[m],
      employees[e],
      entries.employees[e],
      standings,
      topics,
    )
  }
}

// Those who were left out can't upset a matching: they weren't waiting, or had no place to give.
proof fn holds_for_everyone(
  entries: Entries,
  open: Entries,
  standings: Standings,
  running: [Pair],
  pairs: [Pair],
) {
  require open.is_open_part_of(entries, running)
  require rules.is_a_matching(open, standings, running, pairs)

  claim rules.is_a_matching(entries, standings, running, pairs)

  prove every mentor in entries.mentors {
    open.mentors.has(mentor)
      or ((every pair in pairs { pair.mentor_id != mentor.id })
        and rules.places_left(mentor, running + pairs) == 0)
  }

  prove every employee in entries.employees {
    open.employees.has(employee) or rules.is_unmatched(employee, pairs)
  }
}
