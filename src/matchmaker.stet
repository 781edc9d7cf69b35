// Makes drafts of a round until one is settled. A large round takes too long to match inside a
// transaction, so it's held against people's changes instead, and a draft that something else has
// spoiled meanwhile is made again. src/yearly.stet and src/top_ups.stet say how each kind of
// matching begins and ends.
import error
import server/db { Tx }
import server/http
import ./access { Coordinator }
import ./drafts { Draft }
import ./holds { Hold }
import ./loading
import ./pairs
import ./rounds { Year }
import ./stated { Entries }

// People's changes that were already on their way can spoil the first draft. They can't spoil a
// later one, since the database refuses them once `saving.try_save` has read what they would
// change. That leaves room for two of the coordinator's changes.
const max_drafts = 4

// `settle` gets each draft in a transaction, and returns none if it's spoiled. Otherwise it has to
// release the hold, or fail. This returns the last draft, with what `settle` made of it.
pub fn draft_until_settled<T: Owned>(
  coordinator: Coordinator,
  request: http.Request,
  year: Year,
  hold: Hold,
  settle: fn(edit Tx, Draft) -> T? fails error.Error,
) -> (Draft, T) {
  {
    var spoiled = 0
    while spoiled < max_drafts {
      draft = make_draft(coordinator, request, year)
      if take db.transaction(tx => settle(edit tx, draft)) is some(settled) {
        return (draft, settled)
      }

      // Anyone could have spoiled it while the round wasn't held, so the count then begins again.
      was_released = db.transaction(tx => hold.restore(coordinator, edit tx))
      spoiled = if was_released { 0 } else { spoiled + 1 }
    }

    fail error.conflict("That round kept changing, so no pairs were made.", code: "round_changing")
  } catch error.Error(e) {
    // A matching that's refused has saved nothing, and has no more need to hold the round.
    if e.status == 409 { db.transaction(tx => hold.release(coordinator, edit tx)) }
    fail e
  }
}

fn make_draft(coordinator: Coordinator, request: http.Request, year: Year) -> Draft {
  (employees, mentors, standings, running) = db.snapshot(
    tx => (
      loading.entries(coordinator, edit tx, year, :employee),
      loading.entries(coordinator, edit tx, year, :mentor),
      Frozen.of(loading.standings(coordinator, edit tx, year)),
      pairs.load_running(coordinator, edit tx, year),
    )
  )

  request.compute(() => {
    entries = Entries {
      employees: employees.map(row => row.parse()),
      mentors: mentors.map(row => row.parse()),
    }

    drafts.make(entries, standings, running)
  })
}
