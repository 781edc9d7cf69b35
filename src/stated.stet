// A round as it's stored, and how that becomes the profiles that a matching takes.
import json { Json }
import sql { Row }
import ./access { Side }
import ./matching { Mentor }
import ./preferences { Profile, TopicId }
import ./rules
import ./spelling
import ./week { Span, Week }

pub data EntryRow is Row {
  id: Int,
  topics: List<Text>,
  free_hours: Text,  // It's JSON, which is left to `compute` since there can be a great deal.
  ranking: List<Int>,
  capacity: Size?,
}

// All that shortages need of an entry. They don't depend on its wishes, which are most of it.
pub data TopicsRow is Row { id: Int, topics: List<Text>, capacity: Size? }

pub data Wishes { free_hours: List<Span>, ranking: List<Int> }

// What someone stated for one side of a round. An `Entry<()>` was loaded without its wishes.
pub type Entry<W = Wishes> {
  pub readonly id: Int,
  pub readonly topics: List<Text>,  // Each is in the one spelling that it's compared by.
  pub readonly capacity: Size?,
  pub readonly wishes: W,
}
  claim are_distinct(@topics)

pub fn EntryRow.parse(self) -> Entry {
  claim result.id == @id and result.wishes.ranking == @ranking and result.capacity == @capacity
  claim json.try_decode<List<Span>>(@free_hours) == result.wishes.free_hours
  claim are_keys_of(result.topics, @topics)

  free_hours =
    json.try_decode<List<Span>>(@free_hours) else panic("an entry saves its hours as spans")
  Entry {
    id: @id,
    topics: keys_of(@topics),
    capacity: @capacity,
    wishes: Wishes { free_hours, ranking: @ranking },
  }
}

pub fn TopicsRow.parse(self) -> Entry<()> {
  claim result.id == @id and result.capacity == @capacity and are_keys_of(result.topics, @topics)

  Entry { id: @id, topics: keys_of(@topics), capacity: @capacity, wishes: () }
}

fn keys_of(topics: [Text]) -> List<Text> {
  claim are_keys_of(result, topics) and are_distinct(result)

  // An earlier build stored topics that have nothing left.
  Set.of(topics.map(typed => spelling.key(typed)).filter(key => key != "")).keys()
}

pub spec fn are_keys_of(names: [Text], topics: [Text]) -> Bool {
  every name: Text {
    names.has(name) == (name != "" and topics.map(typed => spelling.key(typed)).has(name))
  }
}

pub fn Entry.free_places(self, running: [Pair]) -> Int {
  capacity = @capacity else panic("a constraint gives every mentor a capacity")
  capacity - running.count(pair => pair.mentor_id == @id)
}

// Each side is in the order that they entered, which is what breaks ties.
pub data Entries<W = Wishes> { employees: List<Entry<W>>, mentors: List<Entry<W>> }
  where has_nobody_twice(employees) and has_nobody_twice(mentors)

// Leaves out the employees who have a mentor, and the mentors who are full.
pub fn Entries.still_open<W: Copy + Equal>(self, running: [Pair]) -> Entries<W> {
  claim result.is_open_part_of(self, running)

  paired = Set.of(running.map(pair => pair.employee_id))
  Entries {
    employees: @employees.filter(employee => not paired.has(employee.id)),
    mentors: @mentors.filter(mentor => mentor.free_places(running) != 0),
  }
}

pub spec fn Entries.is_open_part_of<W: Equal>(self, all: Entries<W>, running: [Pair]) -> Bool {
  (every employee in @employees {
    all.employees.has(employee) and rules.is_unmatched(employee, running)
  })
    and (every employee in all.employees {
      if rules.is_unmatched(employee, running) { @employees.has(employee) }
    })
    and (every mentor in @mentors { all.mentors.has(mentor) })
    and every mentor in all.mentors {
      rules.places_left(mentor, running) == 0 or @mentors.has(mentor)
    }
}

fn has_nobody_twice<W>(side: [Entry<W>]) -> Bool {
  every j in 0..side.size {
    every i in 0..j { side[i].id != side[j].id }
  }
}

// What's read again about an entrant before a draft is saved.
pub data Standing is Row {
  id: Int,
  sides: List<Side>,
  revisions: List<Int>,  // Each side's, which changes whenever that entry does.
  managers: Set<Int>,
  excluded: Set<Int>,
  former_mentors: Set<Int>,  // Those of their pairs in this round that have ended.
}

// Each entrant's standing, by their id.
pub type Standings = Map<Int, Standing>

pub data Pair is Json, Row { employee_id: Int, mentor_id: Int }

// ## Profiles

// A round's topics. A topic's number is its position in `names`.
pub type TopicNumbers { pub readonly names: List<Text> = [], numbers: Map<Text, TopicId> = Map() }
  claim every number, name in @names { @numbers.get(name) is some(found) and found == number }
  claim every name, number in @numbers { @names.get(number) == name }

pub fn TopicNumbers.of(entries: Entries) -> TopicNumbers {
  var topics = TopicNumbers {}
  for entry in entries.employees { topics.add_all(entry.topics) }
  for entry in entries.mentors { topics.add_all(entry.topics) }
  topics
}

fn TopicNumbers.add_all(edit self, names: [Text]) {
  for name in names {
    if @numbers.has(name) { continue }
    @numbers[name] = u32(@names.size)
    @names.push(name)
  }
}

pub fn profile_of(entry: Entry, standings: Standings, topics: TopicNumbers) -> Profile {
  claim describes(result, entry, standings, topics)

  standing = standings.get(entry.id) else panic("entries and standings come from one snapshot")
  Profile {
    id: entry.id,
    managers: standing.managers,
    avoided: standing.excluded.union(standing.former_mentors),
    topics: entry.topics.map(
      name => topics.numbers.get(name) else panic("every topic has a number")
    ),
    free_hours: Week.of(entry.wishes.free_hours),
    ranking: entry.wishes.ranking,
  }
}

// A matching only has a mentor's free places to give.
pub fn mentor_of(
  entry: Entry,
  standings: Standings,
  topics: TopicNumbers,
  running: [Pair],
) -> Mentor {
  claim describes(result.profile, entry, standings, topics)
  claim result.capacity == rules.places_left(entry, running)

  capacity =
    Size.of(entry.free_places(running)) else panic("a rule keeps a mentor within their capacity")
  Mentor { profile: profile_of(entry, standings, topics), capacity }
}

// The profile says just what the entry and its author's standing do.
pub spec fn describes(
  profile: Profile,
  entry: Entry,
  standings: Standings,
  topics: TopicNumbers,
) -> Bool {
  profile.id == entry.id
    and profile.ranking == entry.wishes.ranking
    and profile.free_hours.stands_for(entry.wishes.free_hours)
    and standings.get(entry.id) is some(standing)
    and identical(profile.managers, standing.managers)
    and (every other: Int {
      profile.avoided.has(other)
        == (standing.excluded.has(other) or standing.former_mentors.has(other))
    })
    and profile.topics.size == entry.topics.size
    and every at, number in profile.topics { topics.names.get(number) == entry.topics[at] }
}

pub spec fn are_distinct(names: [Text]) -> Bool {
  every j in 0..names.size {
    every i in 0..j { names[i] != names[j] }
  }
}
