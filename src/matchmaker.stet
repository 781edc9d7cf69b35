// Matches a round: has a draft made from what people stated, and saves that. It sees everyone's
// exclusions, but only returns outcomes.
import error
import format
import json { Json }
import sql { Row }
import server/db { Tx }
import server/http { Created }
import server/verbs { Verbs }
import ./access { Coordinator, Identity, Side }
import ./drafts { Draft }
import ./holds { Hold }
import ./outcomes { NamedPair, Outcome }
import ./pairs
import ./receipts
import ./rounds { Year }
import ./stated { Entries, EntryRow, Pair, Standing, Standings }
import ./loading

pub fn add_routes(edit router: http.Router<Identity>) {
  router.with(outcomes.limits, group => {
    group.write("POST /rounds/:year/matching", match_round)
    group.write("POST /rounds/:year/top-ups", top_up)
  })
}

type Kind = yearly | top_up(key: Text?)

// One request's matching, which may take several drafts.
data Attempt { kind: Kind, hold: Hold }

fn match_round(coordinator: Coordinator, year: Year, request: http.Request) -> Created<Outcome> {
  // It only succeeds once an outcome has been handed over to be saved, under this year.
  claim if succeeds { save(year: year) returned _ }

  // Only this year's entries are loaded, and not until its round has been told to close.
  claim before loading.entries(_, _, loaded_year, _) {
    loaded_year == year and rounds.begin_matching(year: year) returned _
  }

  hold = db.transaction(tx => rounds.begin_matching(coordinator, edit tx, year))
  Created(run(coordinator, request, year, Attempt { kind: :yearly, hold }).outcome.value)
}

data Matched is Json { outcome: format.Flat<Outcome>, new_pairs: List<NamedPair> }

fn Matched.of(take outcome: Outcome, made: [Pair]) -> Matched {
  new = Set.of(made)
  new_pairs = outcome.pairs.filter(pair => new.has(Pair {
    employee_id: pair.employee_id,
    mentor_id: pair.mentor_id,
  }))

  Matched { outcome: format.Flat(outcome), new_pairs }
}

// A top-up is refused if its key has been used, even by one that was saved while it ran. If that
// was a top-up of the same year, this one is its repeat.
fn top_up(coordinator: Coordinator, year: Year, request: http.Request) -> Created<Matched> {
  // What's claimed of a yearly matching goes for a top-up too, except that a repeat saves nothing.
  claim if succeeds {
    save(year: year) returned _ or receipts.pairs_made(year: year) returned some(_)
  }

  claim before loading.entries(_, _, loaded_year, _) {
    loaded_year == year and rounds.begin_top_up(year: year) returned _
  }

  key = request.header("idempotency-key")
  matched = top_up_afresh(coordinator, request, year, key) catch error.Error(e) {
    if e.code != "key_reused" { fail e }
    used = key else panic("only a request with a key can reuse one")
    made = db.snapshot(tx => receipts.pairs_made(coordinator, edit tx, used, year)) else fail e
    Matched.of(outcomes.show_outcome(coordinator, year, request), made)
  }

  Created(matched)
}

fn top_up_afresh(
  coordinator: Coordinator,
  request: http.Request,
  year: Year,
  key: Str?,
) -> Matched {
  hold = db.transaction(tx => {
    if key is some(sent) { receipts.check_unused(coordinator, edit tx, sent) }
    rounds.begin_top_up(coordinator, edit tx, year)
  })

  run(coordinator, request, year, Attempt { kind: :top_up(key), hold })
}

fn run(coordinator: Coordinator, request: http.Request, year: Year, attempt: Attempt) -> Matched {
  draft_and_save(coordinator, request, year, attempt) catch error.Error(e) {
    // One that's refused has saved nothing, and has no more need to hold the round.
    if e.status == 409 {
      db.transaction(tx => attempt.hold.release(coordinator, edit tx))
    }

    fail e
  }
}

// People's changes that were already on their way can spoil the first draft. They can't spoil a
// later one, since the database refuses them once `try_save` has read what they would change. That
// leaves room for two of the coordinator's changes.
const max_drafts = 4

// A large round takes too long to match inside a transaction. So people's changes are first
// stopped, and a draft is only saved if nothing else has spoiled it meanwhile.
fn draft_and_save(
  coordinator: Coordinator,
  request: http.Request,
  year: Year,
  attempt: Attempt,
) -> Matched {
  var spoiled = 0
  while spoiled < max_drafts {
    (employees, mentors, standings, running) = db.snapshot(
      tx => (
        loading.entries(coordinator, edit tx, year, :employee),
        loading.entries(coordinator, edit tx, year, :mentor),
        Frozen.of(loading.standings(coordinator, edit tx, year)),
        pairs.load_running(coordinator, edit tx, year),
      )
    )

    draft =
      request.compute(() => drafts.make(Entries.parse(employees, mentors), standings, running))

    // The reply is read before the commit, so that no pairs are made if reading it fails.
    (listed, unmatched) = db.transaction(tx => {
      if not try_save(coordinator, edit tx, year, attempt, draft) { return none }
      some(outcomes.load_lists(coordinator, edit tx, year))
    }) else {
      // Anyone could have spoiled it while the round wasn't held, so the count then begins again.
      was_released = db.transaction(tx => attempt.hold.restore(coordinator, edit tx))
      spoiled = if was_released { 0 } else { spoiled + 1 }
      continue
    }

    return Matched.of(Outcome { pairs: listed, unmatched, shortages: draft.shortages }, draft.pairs)
  }

  fail error.conflict("That round kept changing, so no pairs were made.", code: "round_changing")
}

data NewPair is Row { year: Int, pair: Pair }

// Returns false, and saves nothing, if the draft is spoiled.
fn try_save(
  coordinator: Coordinator,
  edit tx: Tx,
  year: Year,
  attempt: Attempt,
  draft: Draft,
) -> Bool {
  // What's saved follows every rule, for people as this transaction finds them.
  claim before save(_, _, saved_year, _, saved) {
    last loading.standings(_, _, loaded_year) returned now
      and loaded_year == saved_year
      and last pairs.load_running(_, _, running_year) returned running
      and running_year == saved_year
      and saved.is_right_for(now, running)
  }

  // Whatever the rules call suitable, nobody gets a mentor who is now above them, or anyone across
  // an exclusion or an ended pair.
  claim before save(_, _, _, _, saved) {
    last loading.standings returned now and every pair in saved.pairs {
      now.get(pair.employee_id) is some(employee)
        and now.get(pair.mentor_id) is some(mentor)
        and not employee.managers.has(pair.mentor_id)
        and not employee.excluded.has(pair.mentor_id)
        and not mentor.excluded.has(pair.employee_id)
        and not employee.former_mentors.has(pair.mentor_id)
        and not mentor.former_mentors.has(pair.employee_id)
    }
  }

  // Nobody who has a mentor now gets a second one.
  claim before save(_, _, _, _, saved) {
    last pairs.load_running returned running and every pair in saved.pairs {
      not running.any(other => other.employee_id == pair.employee_id)
    }
  }

  // If another matching has overtaken this one, it's refused, and doesn't start over.
  match attempt.kind {
    :yearly => rounds.check_unmatched(edit tx, year)
    :top_up(key) => {
      if key is some(sent) { receipts.check_unused(coordinator, edit tx, sent) }
      rounds.check_takes_top_ups(edit tx, year)
    }
  }

  standings = loading.standings(coordinator, edit tx, year)
  if not draft.still_holds(standings, pairs.load_running(coordinator, edit tx, year)) {
    return false
  }

  save(coordinator, edit tx, year, attempt, draft)
  true
}

fn save(coordinator: Coordinator, edit tx: Tx, year: Year, attempt: Attempt, draft: Draft) {
  match attempt.kind {
    :yearly => rounds.mark_matched(coordinator, edit tx, year)
    :top_up(key) => {
      rounds.finish_top_up(coordinator, edit tx, attempt.hold)
      if key is some(sent) { receipts.add(coordinator, edit tx, sent, year, draft.pairs) }
    }
  }

  _ = tx.insert_all(access.all_pairs(coordinator), draft.pairs.map(pair => NewPair { year, pair }))
}
