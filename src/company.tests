// A plain model of a company, which takes each step on the server too, and then judges its
// outcomes. It's written from README.md and NOTES.md, and calls none of the code that it checks.
import json { Json }
import random
import server/scenarios { Reply }
import ./access { Side }
import ./scenes {
  Colleague, colleague, coordinator, dismiss, exclude, read_openings, refusal_in, set_manager,
  start_round, with_new_token,
}
import ./week { Day, Span }

pub data Entry {
  year: Int,
  side: Side,
  id: Int,
  topics: List<Text>,
  hours: List<Span>,
  ranking: List<Int>,
  capacity: Int,
}

pub data Pairing { year: Int, employee: Int, mentor: Int, has_ended: Bool = false }

pub type Step =
  | enter(Entry)
  | withdraw(Entry)
  | end(pair: Pairing, by: Int?)
  | exclude(author: Int, other: Int)
  | lift(author: Int, other: Int)
  | move(id: Int, manager: Int?)
  | renew_token(id: Int)
  | leave(id: Int)
  | come_back(id: Int)

pub data Company {
  present: Map<Int, Colleague> = Map(),
  managers: Map<Int, Int?> = Map(),  // Each person's own manager, even if they've left.
  exclusions: List<(Int, Int)> = [],
  listed: List<(Int, Int)> = [],  // The exclusions that were made with their author's latest token.
  entries: List<Entry> = [],      // In the order that they were first made.
  pairs: List<Pairing> = [],      // The oldest first.
  years: List<Int> = [],
}

pub fn Company.found(size: Int, years: [Int]) -> Company {
  var company = Company { years: copy years }
  for year in years { start_round(year) }
  for number in 0..size {
    person = colleague("Person {number}")
    company.managers[person.id] = none
    company.present[person.id] = person
  }

  company
}

// ## Steps

pub fn Company.perform(edit self, step: Step) {
  match step {
    :enter(entry) => {
      status = @present[entry.id].client.put(entry.path(), entry.form()).status()
      is_too_small = entry.side == :mentor and entry.capacity < @partners_of(entry).size
      expect status == if is_too_small { 409 } else { 204 }
      if is_too_small { return }

      if @entries.find_where(other => other.is_same_as(entry)) is some(at) {
        @entries[at] = entry
      } else {
        @entries.push(entry)
      }
    }
    :withdraw(entry) => {
      status = @present[entry.id].client.delete(entry.path()).status()
      if not @partners_of(entry).is_empty() {
        expect status == 409
        return
      }

      expect status == if @entries.any(other => other.is_same_as(entry)) { 204 } else { 404 }
      @entries.retain(other => not other.is_same_as(entry))
    }
    :end(pair, by) => {
      client = if by is some(id) { @present[id].client } else { coordinator() }
      may_end = by is none or by == pair.employee or by == pair.mentor
      expect client.delete("/rounds/{pair.year}/pairs/{pair.employee}/{pair.mentor}").status()
        == if may_end { 204 } else { 404 }
      if may_end { @end_all([pair]) }
    }
    :exclude(author, other) => {
      expect exclude(@present[author], other).status() == if author == other { 400 } else { 204 }
      if author == other { return }
      @exclusions.push_unique((author, other))
      @listed.push_unique((author, other))
    }
    :lift(author, other) => {
      expect @present[author].client.delete("/me/exclusions/{other}").status() == 204
      @exclusions.retain(exclusion => exclusion != (author, other))
      @listed.retain(exclusion => exclusion != (author, other))
    }
    :move(id, manager) => {
      is_cycle = manager is some(boss) and (boss == id or @is_above(id, boss))
      expect set_manager(id, manager).status() == if is_cycle { 409 } else { 204 }
      if not is_cycle { @managers[id] = manager }
      @end_all(@pairs.filter(pair => @share_a_line(pair.employee, pair.mentor)))
    }
    :renew_token(id) => {
      @present[id] = Colleague { id, client: with_new_token("Person", id) }
      @listed.retain(((author, _)) => author != id)
    }
    :leave(id) => {
      expect dismiss(id).status() == 204
      _ = @present.swap_remove(id)
      @entries.retain(entry => entry.id != id)
      @end_all(@pairs.filter(pair => pair.employee == id or pair.mentor == id))
    }
    :come_back(id) => {
      readmit(id)
      @perform(:renew_token(id))
    }
  }
}

// The first half of coming back. They can do nothing until they have a token.
pub fn readmit(id: Int) {
  expect coordinator().patch("/people/{id}", `{"is_active":true}`).status() == 204
}

fn Company.end_all(edit self, ending: [Pairing]) {
  for edit pair in @pairs {
    if ending.has(pair) { pair.has_ended = true }
  }
}

fn Entry.is_same_as(self, other: Entry) -> Bool {
  (@year, @side, @id) == (other.year, other.side, other.id)
}

fn Entry.path(self) -> Text { "/rounds/{@year}/{@side.name}s/me" }

fn Entry.form(self) -> Text {
  form = json.object().put("free_hours", @hours).put("ranking", @ranking)
  match @side {
    :employee => form.put("goals", @topics).finish()
    :mentor => form.put("expertise", @topics).put("capacity", @capacity).finish()
  }
}

// ## Drawing steps

// Each way to write a topic, with the name that a shortage has.
const spellings: Map<Text, Text> = Map.of_pairs([
  ("go", "go"),
  (" GO", "go"),
  ("SQL", "sql"),
  ("\u{feff}s\u{ad}ql", "sql"),
  ("it's on", "it's on"),
  ("İT’S \u{200b}\tON", "it's on"),
  ("sql\u{a0}", "sql"),
  ("Été", "été"),
  ("E\u{301}TE\u{301}", "été"),
  ("a,\"b\"\\", "a,\"b\"\\"),
  ("NULL", "null"),
])

fn pick<T: Copy>(edit rng: random.Rng, items: [T]) -> T { items[rng.below(items.size)] }

fn draw_span(edit rng: random.Rng) -> Span {
  (from, to) = pick(edit rng, [(0, 24), (0, 12), (12, 24), (11, 13)])
  Span { day: pick(edit rng, [Day.mon, :mon, :sun]), from, to }
}

pub fn Company.draw_entry(self, edit rng: random.Rng, year: Int, side: Side, id: Int) -> Entry {
  var ranking = @managers.keys().filter(other => other != id)
  rng.shuffle(edit ranking)
  ranking.truncate(rng.below(4))
  Entry {
    year,
    side,
    id,
    topics: List.filled_by(1 + rng.below(4), _ => pick(edit rng, spellings.keys())),
    hours: List.filled_by(1 + rng.below(3), _ => draw_span(edit rng)),
    ranking,
    capacity: pick(edit rng, [1, 1, 2, 3]),
  }
}

pub fn Company.draw_step(self, edit rng: random.Rng) -> Step {
  (id, other) = (pick(edit rng, @present.keys()), pick(edit rng, @managers.keys()))
  side = pick(edit rng, [Side.employee, :employee, :mentor])
  entry = @draw_entry(edit rng, pick(edit rng, @years), side, id)
  liftable = @exclusions.filter(((author, _)) => @present.has(author))
  match rng.below(if @pairs.is_empty() { 24 } else { 30 }) {
    0 => :withdraw(entry)
    1..=3 => :exclude(id, other)
    4 if not liftable.is_empty() => {
      (author, excluded) = pick(edit rng, liftable)
      :lift(author, excluded)
    }
    5..=6 => :move(id, other)
    7 => :move(other, none)
    8 => :renew_token(id)
    9 if not @present.has(other) => :come_back(other)
    9 if @present.size > 1 => :leave(id)
    24..=26 => :end(pick(edit rng, @pairs), id)
    27..=28 => :end(pick(edit rng, @pairs), none)
    29 => :withdraw(entry)
    else => :enter(entry)
  }
}

// ## The rules

fn Company.is_above(self, upper: Int, lower: Int) -> Bool {
  @managers[lower] is some(boss) and (boss == upper or @is_above(upper, boss))
}

fn Company.share_a_line(self, one: Int, other: Int) -> Bool {
  @is_above(one, other) or @is_above(other, one)
}

// The other people in this entry's running pairs.
fn Company.partners_of(self, entry: Entry) -> List<Int> {
  running = @pairs.filter(pair => pair.year == entry.year and not pair.has_ended)
  match entry.side {
    :employee => running.filter(pair => pair.employee == entry.id).map(pair => pair.mentor)
    :mentor => running.filter(pair => pair.mentor == entry.id).map(pair => pair.employee)
  }
}

fn Company.have_parted(self, year: Int, one: Int, other: Int) -> Bool {
  @pairs.has(Pairing { year, employee: one, mentor: other, has_ended: true })
    or @pairs.has(Pairing { year, employee: other, mentor: one, has_ended: true })
}

fn Entry.names(self) -> Set<Text> { Set.of(@topics.map(topic => spellings[topic])) }

fn Entry.topics_shared_with(self, other: Entry) -> Int { @names().intersection(other.names()).size }

fn Company.may_pair(self, employee: Entry, mentor: Entry) -> Bool {
  if employee.id == mentor.id or @share_a_line(employee.id, mentor.id) { return false }
  if @exclusions.has((employee.id, mentor.id)) { return false }
  if @exclusions.has((mentor.id, employee.id)) { return false }
  if @have_parted(employee.year, employee.id, mentor.id) { return false }
  can_meet = employee.hours.any(ours => {
    mentor.hours.any(
      theirs => ours.day == theirs.day and ours.from < theirs.to and theirs.from < ours.to
    )
  })

  can_meet and (employee.ranking.has(mentor.id) or employee.topics_shared_with(mentor) > 0)
}

// The others' ids, with the chooser's favorite first. A tie goes to whoever entered first.
fn Entry.best_first(self, others: [Entry]) -> List<Int> {
  others
    .sorted_by(other => (@ranking.find(other.id) else @ranking.size, -@topics_shared_with(other)))
    .map(other => other.id)
}

// ## Judging an outcome

data Pair is Json { employee_id: Int, mentor_id: Int, ended_at: Moment? = none }
data Unmatched is Json { id: Int }
data Shortage is Json { topic: Text, wanted_by: Int, unserved: Int, unmatched: Int }

data Outcome is Json { pairs: List<Pair>, unmatched: List<Unmatched>, shortages: List<Shortage> }

data ToppedUp is Json { new_pairs: List<Pair> }

fn Company.entered(self, year: Int, side: Side) -> List<Entry> {
  @entries.filter(entry => entry.year == year and entry.side == side)
}

fn Company.has_room(self, mentor: Entry) -> Bool { @partners_of(mentor).size < mentor.capacity }

pub fn Company.judge_matching(edit self, year: Int, reply: Reply) {
  @adopt(year, json.decode<Outcome>(reply.body).pairs)
  @judge_outcome(year, reply)
}

pub fn Company.judge_top_up(edit self, year: Int, reply: Reply) {
  if @is_overtaken(year) { return @judge_overtaken(year, reply) }

  @adopt(year, json.decode<ToppedUp>(reply.body).new_pairs)
  @judge_outcome(year, reply)
}

fn Company.is_overtaken(self, year: Int) -> Bool {
  @pairs.any(pair => pair.year > year and not pair.has_ended)
}

fn Company.judge_overtaken(self, year: Int, reply: Reply) {
  expect refusal_in(reply) == "409 later_round"
  expect @pairs.any(pair => {
    pair.year > year and not pair.has_ended and reply.text_at("error").contains("{pair.year}")
  })
}

// Expects a matching's new pairs to follow every rule, for the company as it is now, and adds them.
fn Company.adopt(edit self, year: Int, new: [Pair]) {
  waiting = @entered(year, :employee).filter(employee => @partners_of(employee).is_empty())
  mentors = @entered(year, :mentor)
  for pair in new {
    expect waiting.any(employee => employee.id == pair.employee_id)
    expect mentors.any(mentor => mentor.id == pair.mentor_id)
    @pairs.push(Pairing { year, employee: pair.employee_id, mentor: pair.mentor_id })
  }

  expect waiting.all(employee => @partners_of(employee).size <= 1)
  for mentor in mentors {
    expect @partners_of(mentor).size <= mentor.capacity
    held = mentor.best_first(waiting).filter(id => @partners_of(mentor).has(id))
    for employee in waiting {
      if held.has(employee.id) { expect @may_pair(employee, mentor) }
      would_move =
        comes_before(employee.best_first(mentors), mentor.id, @partners_of(employee).first())
      would_take = @has_room(mentor)
        or (held.last() is some(least)
          and comes_before(mentor.best_first(waiting), employee.id, least))
      expect not (@may_pair(employee, mentor) and would_move and would_take)
    }
  }
}

// Expects the outcome to describe the round as it stands.
pub fn Company.judge_outcome(self, year: Int, reply: Reply) {
  outcome = json.decode<Outcome>(reply.body)
  shown = outcome.pairs.map(pair => Pairing {
    year,
    employee: pair.employee_id,
    mentor: pair.mentor_id,
    has_ended: pair.ended_at is not none,
  })

  expect shown == @pairs.filter(pair => pair.year == year).sorted_by(pair => pair.employee)

  waiting = @entered(year, :employee).filter(employee => @partners_of(employee).is_empty())
  expect outcome.unmatched.map(person => person.id) == waiting.map(employee => employee.id).sorted()
  expect outcome.shortages == @expected_shortages(year)
}

// Anyone comes before nobody.
fn comes_before(order: [Int], id: Int, current: Int?) -> Bool {
  order.first_where(each => each == id or each == current) != current
}

fn Company.expected_shortages(self, year: Int) -> List<Shortage> {
  var shortages = List<Shortage>()
  for topic in Set.of(spellings.values()) {
    wanting = @entered(year, :employee).filter(employee => employee.names().has(topic))
    experts = @entered(year, :mentor).filter(mentor => mentor.names().has(topic))
    unmatched = wanting.count(employee => @partners_of(employee).is_empty())
    unserved =
      wanting.count(employee => not experts.any(expert => @partners_of(employee).has(expert.id)))
    if unmatched > 0 or (unserved > 0 and not experts.any(expert => @has_room(expert))) {
      shortages.push(Shortage { topic, wanted_by: wanting.size, unserved, unmatched })
    }
  }

  shortages.sorted_by(short => (-short.unmatched, -short.unserved, short.topic[..]))
}

// ## Judging openings

data Opening is Json { id: Int, topics: List<Text> }

// Expects everyone who is waiting in a matched round to get their openings, and nobody else to.
pub fn Company.judge_openings(self, year: Int) {
  for id, person in @present {
    reply = read_openings(person, year)
    if @is_overtaken(year) {
      @judge_overtaken(year, reply)
      continue
    }

    if not @entered(year, :employee)
        .any(entry => entry.id == id and @partners_of(entry).is_empty()) {
      expect reply.status() == 409 and reply.text_at("code") == "not_waiting"
      continue
    }

    open = @entered(year, :mentor).filter(mentor => {
      @has_room(mentor)
        and mentor.id != id
        and not @share_a_line(id, mentor.id)
        and not @have_parted(year, id, mentor.id)
        and not @listed.has((id, mentor.id))
    })

    shown = json.decode<List<Opening>>(reply.json_at("items"))
    expect shown.map(mentor => (mentor.id, mentor.topics))
      == open.map(mentor => (mentor.id, mentor.topics)).sorted()
  }
}
