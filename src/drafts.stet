// A round's outcome before it's saved, and whether it still holds after people's standings change.
part drafts_proof

import ./matching { Mentor, taken }
import ./preferences { Profile }
import ./rules
import ./shortages { Shortage }
import ./stated { Entries, Entry, Pair, Standing, Standings, TopicNumbers, describes }
import ./week

// The pairs that a matching would add and the shortages that it would leave, with what those were
// made from.
pub type Draft {
  pub readonly pairs: List<Pair>,
  pub readonly shortages: List<Shortage>,
  standings: Frozen<Standings>,
  running: List<Pair>,
  entries: ProofOnly<Entries>,
}
  claim rules.are_followed(@entries, @standings, @running, @pairs, @shortages)

pub spec fn Draft.is_right_for(self, standings: Standings, running: [Pair]) -> Bool {
  rules.are_followed(@entries, standings, running, @pairs, @shortages)
}

pub fn make(entries: Entries, standings: Frozen<Standings>, running: List<Pair>) -> Draft {
  claim rules.are_followed(entries, standings, running, result.pairs, result.shortages)

  // So `is_right_for` is about all of these entries, and no others.
  claim identical(result.entries, proof_only(entries))

  open = entries.still_open(running)
  pairs = match_all(open, standings, running)

  proof holds_for_everyone(entries, open, standings, running, pairs)
  Draft {
    pairs,
    shortages: shortages.find(entries, running + pairs),
    standings,
    running,
    entries: proof_only(entries),
  }
}

// Matches these employees, who are all waiting, to these mentors' free places.
fn match_all(entries: Entries, standings: Standings, running: [Pair]) -> List<Pair> {
  proved require every employee in entries.employees { rules.is_unmatched(employee, running) }

  claim rules.is_a_matching(entries, standings, running, result)

  topics = TopicNumbers.of(entries)
  employees = entries.employees.map(entry => stated.profile_of(entry, standings, topics))
  mentors = entries.mentors.map(entry => stated.mentor_of(entry, standings, topics, running))
  given = matching.run(employees, mentors)
  pairs = pairs_of(entries, given)

  proof pairs_carry_over(entries, standings, running, topics, employees, mentors, given, pairs)
  pairs
}

// Turns positions back into people.
fn pairs_of(entries: Entries, given: [Size?]) -> List<Pair> {
  require given.size == entries.employees.size

  claim lists_matching(result, entries, given)

  var pairs = List<Pair>()
  for at, place in given {
    invariant lists_matching(pairs, entries, given[..at])

    mentor = place else continue
    pairs.push(Pair {
      employee_id: entries.employees[at].id,
      mentor_id: entries.mentors[mentor].id,
    })
  }

  pairs
}

// Whether the draft can be saved now. It can't if any entry has changed, if a pair has started or
// ended, if two entrants are no longer kept apart, or if one of its pairs now is.
pub fn Draft.still_holds(self, now: Standings, running: [Pair]) -> Bool {
  claim if result { @is_right_for(now, running) }

  // The same people are still entered, on the same sides and with the same revisions.
  claim every id: Int {
    if result {
      now.get(id)?.sides == @standings.get(id)?.sides
        and now.get(id)?.revisions == @standings.get(id)?.revisions
    }
  }

  // If nothing has changed, the first draft is saved.
  claim if identical(now, @standings) and running == @running { result }

  holds = running == @running
    and now.all((id, _) => @standings.has(id))
    and @standings.all(
      (id, then) => now.get(id)?.sides == then.sides
        and now.get(id)?.revisions == then.revisions
        and is_still_apart(id, then, now)
    )
    and @pairs.all(pair => not keeps_apart(now, pair.employee_id, pair.mentor_id))

  // No pair has become suitable, so none can upset the draft.
  prove every employee in @entries.employees {
    every mentor in @entries.mentors {
      if holds and rules.is_suitable(employee, mentor, now) {
        rules.is_suitable(employee, mentor, @standings)
      }
    }
  }

  holds
}

// Whether this person is still kept from each entrant whom they ruled out then.
fn is_still_apart(id: Int, then: Standing, now: Standings) -> Bool {
  then.managers.all(other => keeps_apart(now, id, other) or not now.has(other))
    and then.excluded.all(other => keeps_apart(now, id, other) or not now.has(other))
    and then.former_mentors.all(other => keeps_apart(now, id, other) or not now.has(other))
}

fn keeps_apart(standings: Standings, one: Int, other: Int) -> Bool {
  rules_out(standings, one, other) or rules_out(standings, other, one)
}

fn rules_out(standings: Standings, id: Int, other: Int) -> Bool {
  standings.get(id) is some(own)
    and (own.managers.has(other) or own.excluded.has(other) or own.former_mentors.has(other))
}
