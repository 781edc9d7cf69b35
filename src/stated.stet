// A round as it's stored, and how that becomes the profiles that a matching takes.
import json
import sql { Row }
import unicode
import ./access { Side }
import ./matching { Mentor }
import ./preferences { Profile, TopicId }
import ./week { Span, Week }

// What someone stated for one side of a round. It can't change once the round has closed.
pub data Entry is Row {
  id: Int,
  topics: List<Text>,
  free_hours: Text,  // It's JSON, which is left to `compute` since there can be a great deal.
  ranking: List<Int>,
  capacity: Size?,
}

// What can still change about an entrant once the round has closed.
pub data Standing is Row { id: Int, sides: List<Side>, managers: Set<Int>, excluded: Set<Int> }

// Each entrant's standing, by their id.
pub type Standings = Map<Int, Standing>

// `topics` numbers the topics in the order that they're first met.
pub fn Entry.profile(self, standings: Standings, edit topics: Map<Text, TopicId>) -> Profile {
  standing = standings.get(@id) else panic("entries and standings come from one snapshot")
  spans = json.try_decode<List<Span>>(@free_hours) else panic("an entry saves its hours as spans")
  ids = @topics.map(name => topics.get_or_insert(unicode.name_key(name), u32(topics.size)))
  Profile {
    id: @id,
    managers: standing.managers,
    excluded: standing.excluded,
    topics: Set.of(ids).keys(),
    free_hours: Week.of(spans),
    ranking: @ranking,
  }
}

pub fn Entry.mentor(self, standings: Standings, edit topics: Map<Text, TopicId>) -> Mentor {
  capacity = @capacity else panic("a constraint gives every mentor a capacity")
  Mentor { profile: @profile(standings, edit topics), capacity }
}
