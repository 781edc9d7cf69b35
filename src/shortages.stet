// The topics for which mentors have run short in a round.
import json { Json }
import ./rules
import ./stated { Entries, Entry, Pair }

pub data Shortage is Json {
  topic: Text,
  wanted_by: Int = 0,  // The employees who have it as a goal.
  unserved: Int = 0,   // Those of them who don't have a mentor who knows it.
  unmatched: Int = 0,  // Those of them who don't have any mentor.
}

// A topic ran short if someone who wants it has no mentor. It also did if they had to settle for a
// mentor who doesn't know it, and none who does has a place left. The worst shortage comes first.
pub fn find<W>(entries: Entries<W>, running: [Pair]) -> List<Shortage> {
  claim rules.shortages_are_right(entries, running, result)

  on_offer = topics_with_places_left(entries, running)
  demand = count_demand(entries, running)
  prove every topic, counts in demand {
    counts.topic == topic
      and rules.has_right_numbers(counts, entries, running)
      and counts.is_short(on_offer) == rules.ran_short(topic, entries, running)
  }

  prove every employee in entries.employees {
    every topic in employee.topics { counts_of(topic, demand).wanted_by > 0 and demand.has(topic) }
  }

  var short = demand.values().filter(counts => counts.is_short(on_offer))
  short.sort_by(counts => (-counts.unmatched, -counts.unserved, counts.topic[..]))
  short
}

fn Shortage.is_short(self, on_offer: Set<Text>) -> Bool {
  @unmatched > 0 or (@unserved > 0 and not on_offer.has(@topic))
}

// Returns the numbers for every topic that's wanted, whether or not it ran short.
fn count_demand<W>(entries: Entries<W>, running: [Pair]) -> Map<Text, Shortage> {
  claim tallies(result, entries.employees, entries, running)

  pairs_by_employee = running.group_by(pair => pair.employee_id)
  expertise = Map.of(entries.mentors, mentor => (mentor.id, mentor.topics))

  var demand = Map<Text, Shortage>()
  for at, employee in entries.employees {
    invariant tallies(demand, entries.employees[..at], entries, running)

    own = pairs_by_employee.get(employee.id) else []
    spec before = demand
    for done, topic in employee.topics {
      invariant every name: Text {
        is_wanted = employee.topics[..done].has(name)
        (then, now) = (counts_of(name, before), counts_of(name, demand))
        demand.has(name) == (before.has(name) or is_wanted)
          and now.topic == then.topic
          and now.wanted_by == then.wanted_by + Int(is_wanted)
          and now.unserved
            == then.unserved
              + Int(is_wanted and not rules.is_served(employee, name, entries, running))
          and now.unmatched
            == then.unmatched + Int(is_wanted and rules.is_unmatched(employee, running))
      }

      is_served = own.any(pair => expertise.get(pair.mentor_id) is some(known) and known.has(topic))
      edit counts = demand.get_or_insert(topic, Shortage { topic })
      counts.wanted_by += 1
      if not is_served { counts.unserved += 1 }
      if own.is_empty() { counts.unmatched += 1 }
    }
  }

  demand
}

fn topics_with_places_left<W>(entries: Entries<W>, running: [Pair]) -> Set<Text> {
  claim every topic: Text {
    result.has(topic) == rules.is_on_offer(topic, entries, running)
  }

  var topics = Set<Text>()
  for mentor in entries.mentors {
    if mentor.free_places(running) > 0 { topics.extend(mentor.topics) }
  }

  topics
}

// `demand` has the numbers for these employees.
spec fn tallies<W>(
  demand: Map<Text, Shortage>,
  employees: [Entry<W>],
  entries: Entries<W>,
  running: [Pair],
) -> Bool {
  every topic: Text {
    counts = counts_of(topic, demand)
    counts.topic == topic
      and counts.wanted_by == employees.count(employee => employee.topics.has(topic))
      and counts.unserved == employees.count(
        employee => employee.topics.has(topic)
          and not rules.is_served(employee, topic, entries, running)
      )
      and counts.unmatched == employees.count(
        employee => employee.topics.has(topic) and rules.is_unmatched(employee, running)
      )
  }
}

spec fn counts_of(topic: Text, demand: Map<Text, Shortage>) -> Shortage {
  demand.get(topic) else Shortage { topic }
}
