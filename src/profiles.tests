// Profiles for the tests that need no server.
import ./preferences { Profile }
import ./week { Week }

pub const topic_names: List<Text> = ["go", "sql", "art"]

pub fn profile(id: Int, topics: [Text], ranking: [Int] = []) -> Profile {
  Profile {
    id,
    managers: Set(),
    excluded: Set(),
    topics: topics.map(name => u32(topic_names.find(name) else panic("add it to topic_names"))),
    free_hours: Week.of(week.any_time),
    ranking,
  }
}
