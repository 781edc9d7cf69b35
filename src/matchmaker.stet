// Matches a round: loads what people stated, runs the matching and saves what it found. This is the
// only module that reads everyone's exclusions, and it returns nothing.
import json
import sql { Row }
import unicode
import server/db { Tx }
import ./access { Coordinator, Side }
import ./matching { Mentor }
import ./preferences { Profile, TopicId }
import ./rounds { Year }
import ./shortages { Shortage }
import ./week { Span, Week }

data NewPair is Row { year: Int, employee_id: Int, mentor_id: Int }
data NewShortage is Row { year: Int, shortage: Shortage }

pub fn match_round(coordinator: Coordinator, edit tx: Tx, year: Year) {
  rounds.close(coordinator, edit tx, year)
  var topics = Map<Text, TopicId>()
  employees = load(coordinator, edit tx, year, :employee).map(stated => stated.profile(edit topics))
  mentors = load(coordinator, edit tx, year, :mentor).map(stated => stated.mentor(edit topics))

  given = matching.run(employees, mentors)

  var pairs = List<NewPair>()
  for at, employee in employees {
    mentor = given[at] else continue
    pairs.push(NewPair { year, employee_id: employee.id, mentor_id: mentors[mentor].profile.id })
  }

  short = shortages.find(employees, mentors, given, topics.keys())
    .map(shortage => NewShortage { year, shortage })
  _ = tx.insert_all(access.all_pairs(coordinator), pairs)
  _ = tx.insert_all(access.all_shortages(coordinator), short)
}

// An entry, with its author's reporting line and exclusions.
data Stated is Row {
  id: Int,
  managers: Set<Int>,
  excluded: Set<Int>,
  topics: List<Text>,
  free_hours: json.AsText<List<Span>>,
  ranking: List<Int>,
  capacity: Size?,
}

// Returns one side in the order that they entered, which is what breaks ties.
fn load(coordinator: Coordinator, edit tx: Tx, year: Year, side: Side) -> List<Stated> {
  tx.all<Stated>("""
    select person.id, person.managers, entry.topics, entry.free_hours, entry.ranking, entry.capacity,
      array(
        select exclusion.excluded_id from {access.exclusions_for_matching(coordinator)}
        where exclusion.person_id = person.id) as excluded
    from {access.all_entries(coordinator)}
      join {access.all_people(coordinator)} on person.id = entry.person_id
    where entry.year = {year} and entry.side = {side}
    order by entry.number
    """)
}

// `topics` numbers the topics in the order that they're first met.
fn Stated.profile(self, edit topics: Map<Text, TopicId>) -> Profile {
  ids = @topics.map(name => topics.get_or_insert(unicode.name_key(name), u32(topics.size)))
  Profile {
    id: @id,
    managers: @managers,
    excluded: @excluded,
    topics: Set.of(ids).keys(),
    free_hours: Week.of(@free_hours.value),
    ranking: @ranking,
  }
}

fn Stated.mentor(self, edit topics: Map<Text, TopicId>) -> Mentor {
  capacity = @capacity else panic("a constraint gives every mentor a capacity")
  Mentor { profile: @profile(edit topics), capacity }
}
