// Saves a draft, if it still holds. Every pair is made here.
import error
import sql { Row }
import server/db { Tx }
import ./access { Coordinator }
import ./drafts { Draft }
import ./loading
import ./outcomes { Lists }
import ./pairs
import ./rounds { Year }
import ./stated { Pair }

// Returns none, and saves nothing, if the draft is spoiled. `record` writes whatever else this kind
// of matching saves.
pub fn try_save(
  coordinator: Coordinator,
  edit tx: Tx,
  year: Year,
  draft: Draft,
  record: fn(edit Tx) fails error.Error,
) -> Lists? {
  // What's saved follows every rule, for people as this transaction finds them.
  claim before save(_, _, saved_year, saved, _) {
    last loading.standings(_, _, loaded_year) returned now
      and loaded_year == saved_year
      and last pairs.load_running(_, _, running_year) returned running
      and running_year == saved_year
      and saved.is_right_for(now, running)
  }

  // Whatever the rules call suitable, nobody gets a mentor who is now above them, or anyone across
  // an exclusion or an ended pair.
  claim before save(_, _, _, saved, _) {
    last loading.standings returned now and every pair in saved.pairs {
      now.get(pair.employee_id) is some(employee)
        and now.get(pair.mentor_id) is some(mentor)
        and not employee.managers.has(pair.mentor_id)
        and not employee.excluded.has(pair.mentor_id)
        and not mentor.excluded.has(pair.employee_id)
        and not employee.former_mentors.has(pair.mentor_id)
        and not mentor.former_mentors.has(pair.employee_id)
    }
  }

  // Nobody who has a mentor now gets a second one.
  claim before save(_, _, _, saved, _) {
    last pairs.load_running returned running and every pair in saved.pairs {
      not running.any(other => other.employee_id == pair.employee_id)
    }
  }

  standings = loading.standings(coordinator, edit tx, year)
  if not draft.still_holds(standings, pairs.load_running(coordinator, edit tx, year)) {
    return none
  }

  save(coordinator, edit tx, year, draft, record)

  // The reply is read before the commit, so that no pairs are made if reading it fails.
  outcomes.load_lists(coordinator, edit tx, year)
}

pub spec fn has_checked_draft() -> Bool { last Draft.still_holds returned true }

data NewPair is Row { year: Int, pair: Pair }

fn save(
  coordinator: Coordinator,
  edit tx: Tx,
  year: Year,
  draft: Draft,
  record: fn(edit Tx) fails error.Error,
) {
  record(edit tx)
  _ = tx.insert_all(access.all_pairs(coordinator), draft.pairs.map(pair => NewPair { year, pair }))
}
