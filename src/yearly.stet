// A round's yearly matching, which closes the round while it runs, and is only saved once.
import server/db { Tx }
import server/http { Created }
import server/verbs { Verbs }
import ./access { Coordinator, Identity }
import ./drafts { Draft }
import ./holds { Hold }
import ./loading
import ./matchmaker
import ./outcomes { Lists, Outcome }
import ./rounds { Year }
import ./saving

pub fn add_routes(edit router: http.Router<Identity>) {
  router.with(outcomes.limits, group => group.write("POST /rounds/:year/matching", match_round))
}

fn match_round(coordinator: Coordinator, year: Year, request: http.Request) -> Created<Outcome> {
  // It only succeeds once an outcome has been handed over to be saved, under this year.
  claim if succeeds { saving.save(year: year) returned _ }

  // Only this year's entries are loaded, and not until its round has been told to close.
  claim before loading.entries(_, _, loaded_year, _) {
    loaded_year == year
      and rounds.close(year: year) returned _
      and holds.begin(year: year) returned _
  }

  hold = db.transaction(tx => begin(coordinator, edit tx, year))
  (last_draft, lists) = matchmaker.draft_until_settled(
    coordinator,
    request,
    year,
    hold,
    (tx, draft) => settle(coordinator, edit tx, year, draft),
  )

  Created(Outcome.of(lists, last_draft.shortages))
}

fn begin(coordinator: Coordinator, edit tx: Tx, year: Year) -> Hold {
  rounds.close(coordinator, edit tx, year)
  holds.begin(coordinator, edit tx, year)
}

fn settle(coordinator: Coordinator, edit tx: Tx, year: Year, draft: Draft) -> Lists? {
  // If another matching has overtaken this one, it's refused, and doesn't start over.
  rounds.check_unmatched(edit tx, year)
  saving.try_save(coordinator, edit tx, year, draft, same => {
    rounds.mark_matched(coordinator, edit same, year)

    // Any other yearly matching of the round can only be refused now, so its hold goes too.
    holds.release_all(coordinator, edit same, year)
  })
}
