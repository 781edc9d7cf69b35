// The topics for which mentors ran short in a matching.
import json { Json }
import sql { Row }
import ./matching { Mentor, taken }
import ./preferences { Profile, TopicId }

pub data Shortage is Json, Row {
  topic: Text,
  wanted_by: Int = 0,  // The employees who have it as a goal.
  unserved: Int = 0,   // Those of them who didn't get a mentor who knows it.
  unmatched: Int = 0,  // Those of them who didn't get any mentor.
}

// A topic ran short if someone who wants it has no mentor. It also did if they had to settle for a
// mentor who doesn't know it, and none who does has a place left. The result is in order of topic.
pub fn find(
  employees: [Profile],
  mentors: [Mentor],
  given: [Size?],
  topic_names: [Text],
) -> List<Shortage> {
  require given.size == employees.size
  proved require every employee in employees { employee.has_no_topic_twice() }

  // Each shortage is of a topic that ran short, and its numbers are right.
  claim every shortage in result {
    any topic in 0..topic_names.size {
      shortage.topic == topic_names[topic]
        and shortage.tallies(topic, employees, mentors, given)
        and ran_short(topic, employees, mentors, given)
    }
  }

  // None is left out.
  claim every topic, name in topic_names {
    if ran_short(topic, employees, mentors, given) {
      any shortage in result { shortage.topic == name }
    }
  }

  demand = count_demand(employees, mentors, given, topic_names)
  on_offer = topics_with_places_left(mentors, given)

  var short = List<Shortage>()
  for topic, counts in demand {
    invariant every shortage in short {
      any done in 0..topic {
        shortage == demand[done] and ran_short(done, employees, mentors, given)
      }
    }

    invariant every done in 0..topic {
      if ran_short(done, employees, mentors, given) { short.has(demand[done]) }
    }

    if counts.unmatched > 0 or (counts.unserved > 0 and not on_offer.has(u32(topic))) {
      short.push(counts)
    }
  }

  short.sorted_by(counts => counts.topic[..])
}

// Returns the numbers for every topic, whether or not it ran short.
fn count_demand(
  employees: [Profile],
  mentors: [Mentor],
  given: [Size?],
  topic_names: [Text],
) -> List<Shortage> {
  require given.size == employees.size
  proved require every employee in employees { employee.has_no_topic_twice() }

  claim result.size == topic_names.size
  claim every topic, counts in result {
    counts.topic == topic_names[topic] and counts.tallies(topic, employees, mentors, given)
  }

  var demand = topic_names.map(name => Shortage { topic: name })
  for at, employee in employees {
    invariant every topic, counts in demand {
      counts.topic == topic_names[topic]
        and counts.wanted_by == range_list(0, at).count(i => wants(i, topic, employees))
        and counts.unserved == range_list(0, at)
          .count(i => wants(i, topic, employees) and not is_served(i, topic, mentors, given))
        and counts.unmatched
          == range_list(0, at).count(i => wants(i, topic, employees) and given.get(i) == some(none))
    }

    spec before = demand
    for done, topic in employee.topics {
      invariant every other, counts in demand {
        is_wanted = any i in 0..done { employee.topics[i] == other }
        counts.topic == before[other].topic
          and counts.wanted_by == before[other].wanted_by + Int(is_wanted)
          and counts.unserved
            == before[other].unserved + Int(is_wanted and not is_served(at, other, mentors, given))
          and counts.unmatched == before[other].unmatched + Int(is_wanted and given[at] is none)
      }

      edit counts = demand[topic]
      counts.wanted_by += 1
      if given[at] is some(mentor) and mentors[mentor].profile.topics.has(topic) { continue }
      counts.unserved += 1
      if given[at] is none { counts.unmatched += 1 }
    }
  }

  demand
}

fn topics_with_places_left(mentors: [Mentor], given: [Size?]) -> Set<TopicId> {
  claim every topic: TopicId { result.has(topic) == has_place_left(topic, mentors, given) }

  var topics = Set<TopicId>()
  for at, mentor in mentors {
    invariant every topic: TopicId {
      topics.has(topic) == has_place_left(topic, mentors[..at], given)
    }

    if given.count(each => each == at) < mentor.capacity { topics.extend(mentor.profile.topics) }
  }

  topics
}

// ## The rule, with employees known by their positions

pub spec fn wants(at: Int, topic: Int, employees: [Profile]) -> Bool {
  employees.get(at) is some(employee) and employee.lists(topic)
}

pub spec fn is_served(at: Int, topic: Int, mentors: [Mentor], given: [Size?]) -> Bool {
  given.get(at) is some(some(place))
    and mentors.get(place) is some(mentor)
    and mentor.profile.lists(topic)
}

pub spec fn has_place_left(topic: Int, mentors: [Mentor], given: [Size?]) -> Bool {
  any at, mentor in mentors {
    mentor.profile.lists(topic) and taken(given, at) < mentor.capacity
  }
}

pub spec fn ran_short(topic: Int, employees: [Profile], mentors: [Mentor], given: [Size?]) -> Bool {
  any at, place in given {
    wants(at, topic, employees)
      and (place is none
        or not (is_served(at, topic, mentors, given) or has_place_left(topic, mentors, given)))
  }
}

pub spec fn Shortage.tallies(
  self,
  topic: Int,
  employees: [Profile],
  mentors: [Mentor],
  given: [Size?],
) -> Bool {
  everyone = range_list(0, employees.size)
  @wanted_by == everyone.count(i => wants(i, topic, employees))
    and @unserved
      == everyone.count(i => wants(i, topic, employees) and not is_served(i, topic, mentors, given))
    and @unmatched == everyone.count(i => wants(i, topic, employees) and given.get(i) == some(none))
}
