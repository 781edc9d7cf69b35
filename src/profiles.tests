// Entries and profiles for the tests that need no server.
import ./preferences { Profile }
import ./stated { Entry, EntryRow }
import ./week { Week }

pub fn entry(id: Int, topics: [Text], capacity: Size? = none) -> Entry {
  hours = `[{"day":"mon","from":9,"to":12}]`
  EntryRow { id, topics: copy topics, free_hours: hours, ranking: [], capacity }.parse()
}

const topic_names: List<Text> = ["go", "sql", "art"]

pub fn profile(id: Int, topics: [Text], ranking: [Int] = []) -> Profile {
  Profile {
    id,
    managers: Set(),
    avoided: Set(),
    topics: topics.map(name => u32(topic_names.find(name) else panic("add it to topic_names"))),
    free_hours: Week.of(week.any_time),
    ranking,
  }
}
