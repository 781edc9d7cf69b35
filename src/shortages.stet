// The topics for which mentors ran short in a matching.
import json { Json }
import sql { Row }
import ./matching { Mentor }
import ./preferences { Profile, TopicId }

pub data Shortage is Json, Row {
  topic: Text,
  wanted_by: Int = 0,  // The employees who have it as a goal.
  unserved: Int = 0,   // Those of them who didn't get a mentor who knows it.
  unmatched: Int = 0,  // Those of them who didn't get any mentor.
}

// A topic ran short if someone who wants it has no mentor. It also did if they had to settle for a
// mentor who doesn't know it, and none who does has a place left. The result is in order of topic.
pub fn find(
  employees: [Profile],
  mentors: [Mentor],
  given: [Size?],
  topic_names: [Text],
) -> List<Shortage> {
  require given.size == employees.size

  var demand = Map<TopicId, Shortage>()
  for at, employee in employees {
    for topic in employee.topics {
      edit counts = demand.get_or_insert(topic, Shortage { topic: topic_names[topic] })
      counts.wanted_by += 1
      if given[at] is some(mentor) and mentors[mentor].profile.topics.has(topic) { continue }
      counts.unserved += 1
      if given[at] is none { counts.unmatched += 1 }
    }
  }

  on_offer = topics_with_places_left(mentors, given)
  demand.retain(
    (topic, counts) => counts.unmatched > 0 or (counts.unserved > 0 and not on_offer.has(topic))
  )
  demand.values().sorted_by(counts => counts.topic[..])
}

fn topics_with_places_left(mentors: [Mentor], given: [Size?]) -> Set<TopicId> {
  var topics = Set<TopicId>()
  for at, mentor in mentors {
    if given.count(each => each == at) < mentor.capacity { topics.extend(mentor.profile.topics) }
  }

  topics
}
