// Profiles for the tests that need no server.
import ./preferences { Profile }
import ./week { Week }

pub fn profile(id: Int, topics: [Text], ranking: [Int] = []) -> Profile {
  Profile {
    id,
    managers: Set(),
    excluded: Set(),
    topics,
    free_hours: Week.of(week.any_time),
    ranking,
  }
}
