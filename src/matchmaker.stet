// Matches a round: loads what people stated, runs the matching and saves what it found. This is the
// only module that reads everyone's exclusions, and it returns nothing.
import json
import sql { Row }
import unicode
import server/db { Tx }
import server/http
import ./access { Coordinator, Side }
import ./matching { Mentor }
import ./preferences { Profile, TopicId }
import ./rounds { Year }
import ./shortages { Shortage }
import ./week { Span, Week }

data NewPair is Row { year: Int, employee_id: Int, mentor_id: Int }
data NewShortage is Row { year: Int, shortage: Shortage }
data Draft { pairs: List<NewPair>, shortages: List<NewShortage> }

// A large round takes too long to match inside a transaction. So it's closed first, which stops its
// entries from changing, and a draft is only saved if nothing else has spoiled it meanwhile.
pub fn match_round(coordinator: Coordinator, request: http.Request, year: Year) {
  db.transaction(tx => rounds.close(coordinator, edit tx, year))

  // This ends at the request's time limit, if every draft is spoiled until then.
  loop {
    (employees, mentors) = db.snapshot(tx => {
      (load(coordinator, edit tx, year, :employee), load(coordinator, edit tx, year, :mentor))
    })

    draft = request.compute(() => make_draft(year, employees, mentors))
    if db.transaction(tx => try_save(coordinator, edit tx, year, draft)) { return }
  }
}

fn make_draft(year: Year, employee_entries: [Stated], mentor_entries: [Stated]) -> Draft {
  var topics = Map<Text, TopicId>()
  employees = employee_entries.map(stated => stated.profile(edit topics))
  mentors = mentor_entries.map(stated => stated.mentor(edit topics))
  given = matching.run(employees, mentors)

  var pairs = List<NewPair>()
  for at, employee in employees {
    mentor = given[at] else continue
    pairs.push(NewPair { year, employee_id: employee.id, mentor_id: mentors[mentor].profile.id })
  }

  short = shortages.find(employees, mentors, given, topics.keys())
  Draft { pairs, shortages: short.map(shortage => NewShortage { year, shortage }) }
}

// Returns false, and saves nothing, if the draft is spoiled.
fn try_save(coordinator: Coordinator, edit tx: Tx, year: Year, draft: Draft) -> Bool {
  if is_spoiled(coordinator, edit tx, draft) { return false }
  rounds.mark_matched(coordinator, edit tx, year)
  _ = tx.insert_all(access.all_pairs(coordinator), draft.pairs)
  _ = tx.insert_all(access.all_shortages(coordinator), draft.shortages)
  true
}

// Whether anyone in a pair has since left, moved below the other, or excluded them.
fn is_spoiled(coordinator: Coordinator, edit tx: Tx, draft: Draft) -> Bool {
  employees = draft.pairs.map(pair => pair.employee_id)
  mentors = draft.pairs.map(pair => pair.mentor_id)
  spoiler = tx.one<Int>("""
    select person.id
    from unnest({employees + mentors}::bigint[], {mentors + employees}::bigint[]) paired (id, other)
      join {access.all_people(coordinator)} on person.id = paired.id
    where not person.is_active or paired.other = any(person.managers) or exists (
      select 1 from {access.exclusions_for_matching(coordinator)}
      where exclusion.person_id = person.id and exclusion.excluded_id = paired.other)
    limit 1
    """)
  spoiler is not none
}

// An entry, with its author's reporting line and exclusions.
data Stated is Row {
  id: Int,
  managers: Set<Int>,
  excluded: Set<Int>,
  topics: List<Text>,
  free_hours: Text,  // It's JSON, which is left to `compute` since there can be a great deal.
  ranking: List<Int>,
  capacity: Size?,
}

// Returns one side in the order that they entered, which is what breaks ties.
fn load(coordinator: Coordinator, edit tx: Tx, year: Year, side: Side) -> List<Stated> {
  tx.all<Stated>("""
    select person.id, person.managers, entry.topics, entry.free_hours, entry.ranking, entry.capacity,
      array(
        select exclusion.excluded_id from {access.exclusions_for_matching(coordinator)}
        where exclusion.person_id = person.id) as excluded
    from {access.all_entries(coordinator)}
      join {access.all_people(coordinator)} on person.id = entry.person_id
    where entry.year = {year} and entry.side = {side}
    order by entry.number
    """)
}

// `topics` numbers the topics in the order that they're first met.
fn Stated.profile(self, edit topics: Map<Text, TopicId>) -> Profile {
  spans = json.try_decode<List<Span>>(@free_hours) else panic("an entry saves its hours as spans")
  ids = @topics.map(name => topics.get_or_insert(unicode.name_key(name), u32(topics.size)))
  Profile {
    id: @id,
    managers: @managers,
    excluded: @excluded,
    topics: Set.of(ids).keys(),
    free_hours: Week.of(spans),
    ranking: @ranking,
  }
}

fn Stated.mentor(self, edit topics: Map<Text, TopicId>) -> Mentor {
  capacity = @capacity else panic("a constraint gives every mentor a capacity")
  Mentor { profile: @profile(edit topics), capacity }
}
