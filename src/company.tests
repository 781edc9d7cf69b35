// A plain model of a company, which takes each step on the server too, and then judges its
// outcomes. It's written from NOTES.md, and calls none of the code that it checks.
import json { Json }
import random
import ./access { Side }
import ./scenes {
  Colleague, colleague, coordinator, dismiss, exclude, set_manager, start_round, with_new_token,
}
import ./week { Day, Span }

pub data Entry {
  year: Int,
  side: Side,
  id: Int,
  topics: List<Text>,
  hours: List<Span>,
  ranking: List<Int>,
  capacity: Int,
}

pub type Step =
  | enter(Entry)
  | withdraw(Entry)
  | exclude(author: Int, other: Int)
  | lift(author: Int, other: Int)
  | move(id: Int, manager: Int?)
  | renew_token(id: Int)
  | leave(id: Int)
  | come_back(id: Int)

pub data Company {
  present: Map<Int, Colleague> = Map(),
  managers: Map<Int, Int?> = Map(),  // Each person's own manager, even if they've left.
  exclusions: List<(Int, Int)> = [],
  entries: List<Entry> = [],  // In the order that they were first made.
  open_years: List<Int> = [],
}

pub fn Company.found(size: Int, years: [Int]) -> Company {
  var company = Company { open_years: copy years }
  for year in years { start_round(year) }
  for number in 0..size {
    person = colleague("Person {number}")
    company.managers[person.id] = none
    company.present[person.id] = person
  }

  company
}

// ## Steps

pub fn Company.perform(edit self, step: Step) {
  match step {
    :enter(entry) => {
      expect @present[entry.id].client.put(entry.path(), entry.form()).status() == 204
      if @entries.find_where(other => other.is_same_as(entry)) is some(at) {
        @entries[at] = entry
      } else {
        @entries.push(entry)
      }
    }
    :withdraw(entry) => {
      expect @present[entry.id].client.delete(entry.path()).status()
        == if @entries.any(other => other.is_same_as(entry)) { 204 } else { 404 }
      @entries.retain(other => not other.is_same_as(entry))
    }
    :exclude(author, other) => {
      expect exclude(@present[author], other).status() == if author == other { 400 } else { 204 }
      if author != other { @exclusions.push_unique((author, other)) }
    }
    :lift(author, other) => {
      expect @present[author].client.delete("/me/exclusions/{other}").status() == 204
      @exclusions.retain(exclusion => exclusion != (author, other))
    }
    :move(id, manager) => {
      is_cycle = manager is some(boss) and (boss == id or @is_above(id, boss))
      expect set_manager(id, manager).status() == if is_cycle { 409 } else { 204 }
      if not is_cycle { @managers[id] = manager }
    }
    :renew_token(id) => @present[id] = Colleague { id, client: with_new_token("Person", id) }
    :leave(id) => {
      expect dismiss(id).status() == 204
      _ = @present.swap_remove(id)
      @entries.retain(entry => entry.id != id)
    }
    :come_back(id) => {
      expect coordinator().patch("/people/{id}", `{"is_active":true}`).status() == 204
      @perform(:renew_token(id))
    }
  }
}

fn Entry.is_same_as(self, other: Entry) -> Bool {
  (@year, @side, @id) == (other.year, other.side, other.id)
}

fn Entry.path(self) -> Text { "/rounds/{@year}/{@side.name}s/me" }

fn Entry.form(self) -> Text {
  form = json.object().put("free_hours", @hours).put("ranking", @ranking)
  match @side {
    :employee => form.put("goals", @topics).finish()
    :mentor => form.put("expertise", @topics).put("capacity", @capacity).finish()
  }
}

// ## Drawing steps

// Each way to write a topic, with the name that a shortage has.
const spellings: Map<Text, Text> = Map.of_pairs([
  ("go", "go"),
  (" GO", "go"),
  ("SQL", "sql"),
  ("sql\u{a0}", "sql"),
  ("Été", "été"),
  ("E\u{301}TE\u{301}", "été"),
  ("a,\"b\"\\", "a,\"b\"\\"),
  ("NULL", "null"),
])

fn pick<T: Copy>(edit rng: random.Rng, items: [T]) -> T { items[rng.below(items.size)] }

fn draw_span(edit rng: random.Rng) -> Span {
  (from, to) = pick(edit rng, [(0, 24), (0, 12), (12, 24), (11, 13)])
  Span { day: pick(edit rng, [Day.mon, :mon, :sun]), from, to }
}

pub fn Company.draw_entry(self, edit rng: random.Rng, year: Int, side: Side, id: Int) -> Entry {
  var ranking = @managers.keys().filter(other => other != id)
  rng.shuffle(edit ranking)
  ranking.truncate(rng.below(4))
  Entry {
    year,
    side,
    id,
    topics: List.filled_by(1 + rng.below(4), _ => pick(edit rng, spellings.keys())),
    hours: List.filled_by(1 + rng.below(3), _ => draw_span(edit rng)),
    ranking,
    capacity: pick(edit rng, [1, 1, 2, 3]),
  }
}

pub fn Company.draw_step(self, edit rng: random.Rng) -> Step {
  (id, other) = (pick(edit rng, @present.keys()), pick(edit rng, @managers.keys()))
  side = pick(edit rng, [Side.employee, :employee, :mentor])
  entry = @draw_entry(edit rng, pick(edit rng, @open_years), side, id)
  liftable = @exclusions.filter(((author, _)) => @present.has(author))
  match rng.below(24) {
    0 => :withdraw(entry)
    1..=3 => :exclude(id, other)
    4 if not liftable.is_empty() => {
      (author, excluded) = pick(edit rng, liftable)
      :lift(author, excluded)
    }
    5..=6 => :move(id, other)
    7 => :move(other, none)
    8 => :renew_token(id)
    9 if not @present.has(other) => :come_back(other)
    9 if @present.size > 1 => :leave(id)
    else => :enter(entry)
  }
}

// ## The rules

fn Company.is_above(self, upper: Int, lower: Int) -> Bool {
  @managers[lower] is some(boss) and (boss == upper or @is_above(upper, boss))
}

pub fn Company.share_a_line(self, one: Int, other: Int) -> Bool {
  @is_above(one, other) or @is_above(other, one)
}

fn Entry.names(self) -> Set<Text> { Set.of(@topics.map(topic => spellings[topic])) }

fn Entry.topics_shared_with(self, other: Entry) -> Int { @names().intersection(other.names()).size }

fn Company.may_pair(self, employee: Entry, mentor: Entry) -> Bool {
  if employee.id == mentor.id or @share_a_line(employee.id, mentor.id) { return false }
  if @exclusions.has((employee.id, mentor.id)) { return false }
  if @exclusions.has((mentor.id, employee.id)) { return false }
  can_meet = employee.hours.any(ours => {
    mentor.hours.any(
      theirs => ours.day == theirs.day and ours.from < theirs.to and theirs.from < ours.to
    )
  })

  can_meet and (employee.ranking.has(mentor.id) or employee.topics_shared_with(mentor) > 0)
}

// The others' ids, with the chooser's favorite first. A tie goes to whoever entered first.
fn Entry.best_first(self, others: [Entry]) -> List<Int> {
  others
    .sorted_by(other => (@ranking.find(other.id) else @ranking.size, -@topics_shared_with(other)))
    .map(other => other.id)
}

// ## Judging an outcome

pub data Pair is Json { employee_id: Int, mentor_id: Int, ended_at: Moment? = none }
data Unmatched is Json { id: Int }
data Shortage is Json { topic: Text, wanted_by: Int, unserved: Int, unmatched: Int }

pub data Outcome is Json {
  pairs: List<Pair>,
  unmatched: List<Unmatched>,
  shortages: List<Shortage>,
}

fn Outcome.mentor_of(self, employee: Entry) -> Int? {
  @pairs.first_where(pair => pair.employee_id == employee.id)?.mentor_id
}

fn Outcome.has_room(self, mentor: Entry) -> Bool {
  @pairs.count(pair => pair.mentor_id == mentor.id) < mentor.capacity
}

// Expects the outcome to follow every rule, for the company as it is now.
pub fn Company.judge(self, year: Int, outcome: Outcome) {
  employees = @entries.filter(entry => entry.year == year and entry.side == :employee)
  mentors = @entries.filter(entry => entry.year == year and entry.side == :mentor)

  // Each employee is listed once, in a pair or as unmatched.
  listed = outcome.pairs.map(pair => pair.employee_id) + outcome.unmatched.map(person => person.id)
  expect listed.sorted() == employees.map(employee => employee.id).sorted()
  expect outcome.pairs.all(pair => mentors.any(mentor => mentor.id == pair.mentor_id))

  for mentor in mentors {
    held = mentor.best_first(employees).filter(id => {
      outcome.pairs.any(pair => pair.employee_id == id and pair.mentor_id == mentor.id)
    })

    expect held.size <= mentor.capacity
    for employee in employees {
      if held.has(employee.id) { expect @may_pair(employee, mentor) }
      would_move =
        comes_before(employee.best_first(mentors), mentor.id, outcome.mentor_of(employee))
      would_take = outcome.has_room(mentor)
        or comes_before(mentor.best_first(employees), employee.id, held.last())
      expect not (@may_pair(employee, mentor) and would_move and would_take)
    }
  }

  expect outcome.shortages == expected_shortages(employees, mentors, outcome)
}

// Anyone comes before nobody.
fn comes_before(order: [Int], id: Int, current: Int?) -> Bool {
  order.first_where(each => each == id or each == current) != current
}

fn expected_shortages(employees: [Entry], mentors: [Entry], outcome: Outcome) -> List<Shortage> {
  var shortages = List<Shortage>()
  for topic in Set.of(spellings.values()) {
    wanting = employees.filter(employee => employee.names().has(topic))
    experts = mentors.filter(mentor => mentor.names().has(topic))
    unmatched = wanting.count(employee => outcome.mentor_of(employee) is none)
    unserved =
      wanting.count(employee => not experts.any(expert => outcome.mentor_of(employee) == expert.id))
    if unmatched > 0 or (unserved > 0 and not experts.any(expert => outcome.has_room(expert))) {
      shortages.push(Shortage { topic, wanted_by: wanting.size, unserved, unmatched })
    }
  }

  shortages.sorted_by(short => (-short.unmatched, -short.unserved, short.topic[..]))
}
