// A top-up matches a matched round's waiting employees to its free places. It may be repeated under
// an idempotency key, and then only shows what the first one did.
import format
import json { Json }
import server/db { Tx }
import server/http { Created }
import server/verbs { Verbs }
import ./access { Coordinator, Identity }
import ./drafts { Draft }
import ./holds { Hold }
import ./loading
import ./matchmaker
import ./outcomes { Lists, NamedPair, Outcome }
import ./receipts
import ./rounds { Year }
import ./saving
import ./stated { Pair }

pub fn add_routes(edit router: http.Router<Identity>) {
  router.with(outcomes.limits, group => group.write("POST /rounds/:year/top-ups", top_up))
}

data ToppedUp is Json { outcome: format.Flat<Outcome>, new_pairs: List<NamedPair> }

fn ToppedUp.of(take outcome: Outcome, made: [Pair]) -> ToppedUp {
  new = Set.of(made)
  new_pairs = outcome.pairs.filter(pair => new.has(Pair {
    employee_id: pair.employee_id,
    mentor_id: pair.mentor_id,
  }))

  ToppedUp { outcome: format.Flat(outcome), new_pairs }
}

// A top-up can turn out to be a repeat when it begins, or when it comes to be saved, since another
// under its key may have been saved while it ran. It then has the pairs which that one made.
type UnlessRepeat<T> = fresh(T) | repeat(List<Pair>)

fn top_up(coordinator: Coordinator, year: Year, request: http.Request) -> Created<ToppedUp> {
  // What's claimed of a yearly matching goes for a top-up too, except that a repeat saves nothing.
  claim if succeeds {
    saving.save(year: year) returned _ or receipts.pairs_made(year: year) returned some(_)
  }

  claim before loading.entries(_, _, loaded_year, _) {
    loaded_year == year
      and rounds.check_takes_top_ups(year: year) returned _
      and holds.begin(year: year) returned _
  }

  key = request.header("idempotency-key")
  hold = match db.transaction(tx => begin(coordinator, edit tx, year, key)) {
    :fresh(hold) => hold
    :repeat(made) => return show_repeat(coordinator, request, year, made)
  }

  (last_draft, settled) = matchmaker.draft_until_settled(
    coordinator,
    request,
    year,
    hold,
    (tx, draft) => settle(coordinator, edit tx, year, key, hold, draft),
  )

  match settled {
    :fresh(lists) => Created(ToppedUp.of(Outcome.of(lists, last_draft.shortages), last_draft.pairs))
    :repeat(made) => show_repeat(coordinator, request, year, made)
  }
}

fn begin(coordinator: Coordinator, edit tx: Tx, year: Year, key: Str?) -> UnlessRepeat<Hold> {
  if receipts.pairs_made(coordinator, edit tx, key, year) is some(made) { return :repeat(made) }

  rounds.check_takes_top_ups(edit tx, year)
  :fresh(holds.begin(coordinator, edit tx, year))
}

fn settle(
  coordinator: Coordinator,
  edit tx: Tx,
  year: Year,
  key: Str?,
  hold: Hold,
  draft: Draft,
) -> UnlessRepeat<Lists>? {
  if receipts.pairs_made(coordinator, edit tx, key, year) is some(made) {
    hold.release(coordinator, edit tx)
    return :repeat(made)
  }

  // If a later round has overtaken this one, the top-up is refused, and doesn't start over.
  rounds.check_takes_top_ups(edit tx, year)
  lists = try saving.try_save(coordinator, edit tx, year, draft, same => {
    hold.release_with_earlier(coordinator, edit same)
    receipts.add(coordinator, edit same, key, year, draft.pairs)
  })

  :fresh(lists)
}

fn show_repeat(
  coordinator: Coordinator,
  request: http.Request,
  year: Year,
  made: [Pair],
) -> Created<ToppedUp> {
  Created(ToppedUp.of(outcomes.show_outcome(coordinator, year, request), made))
}
