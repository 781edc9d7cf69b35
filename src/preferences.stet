// Which pairs are suitable, and whom each person prefers. The spec functions are the rules of
// src/rules.stet in terms of profiles, and the code is proved to follow them.
import ./week { Week }

// A topic's number within one matching, which is far quicker to compare than its name.
pub type TopicId = u32

// What a matching knows about an employee or a mentor. People are known by their ids.
pub data Profile {
  id: Int,
  managers: Set<Int>,     // Everyone above them in their reporting line.
  avoided: Set<Int>,      // Those whom they exclude, and their former mentors in this round.
  topics: List<TopicId>,  // An employee's goals or a mentor's expertise, with none twice.
  free_hours: Week,
  ranking: List<Int>,  // Their favorites, with the best first.
}

pub spec fn topics_in_common(chooser: Profile, other: Profile) -> Int {
  chooser.topics.count(topic => other.topics.has(topic))
}

pub spec fn is_suitable(employee: Profile, mentor: Profile) -> Bool {
  employee.id != mentor.id
    and not employee.managers.has(mentor.id)
    and not mentor.managers.has(employee.id)
    and not employee.avoided.has(mentor.id)
    and not mentor.avoided.has(employee.id)
    and employee.free_hours.overlaps(mentor.free_hours)
    and (topics_in_common(employee, mentor) > 0 or employee.ranking.has(mentor.id))
}

// Those whom the chooser ranked come first, in that order. The rest follow by topics in common.
pub spec fn prefers(chooser: Profile, one: Profile, other: Profile) -> Bool {
  match (chooser.ranking.find(one.id), chooser.ranking.find(other.id)) {
    (some(one_rank), some(other_rank)) => one_rank < other_rank
    (some(_), none) => true
    (none, some(_)) => false
    (none, none) => topics_in_common(chooser, one) > topics_in_common(chooser, other)
  }
}

pub fn can_pair(employee: Profile, mentor: Profile) -> Bool {
  claim result == is_suitable(employee, mentor)

  employee.free_hours.overlaps(mentor.free_hours)
    and employee.interest_in(mentor) > 0
    and not employee.rules_out(mentor)
    and not mentor.rules_out(employee)
}

fn Profile.rules_out(self, other: Profile) -> Bool {
  @id == other.id or @managers.has(other.id) or @avoided.has(other.id)
}

// Completes a ranking, by giving everyone a number that's higher for those who are preferred.
pub fn Profile.interest_in(self, other: Profile) -> Int {
  if @ranking.find(other.id) is some(rank) { return @topics.size + @ranking.size - rank }
  @topics.count(topic => other.has_topic(topic))
}

// Unlike `has`, this never stops early, so it has no branch to mispredict.
fn Profile.has_topic(self, topic: TopicId) -> Bool {
  claim result == @topics.has(topic)

  var found = u32(0)
  for own in @topics { found |= u32(own == topic) }
  found != 0
}

pub proof fn interest_follows_preference(chooser: Profile, one: Profile, other: Profile) {
  claim prefers(chooser, one, other) == (chooser.interest_in(one) > chooser.interest_in(other))
}
