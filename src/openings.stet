// The mentors whom a waiting employee could still get, if they changed their entry to fit.
import error
import server/db { Page, Tx }
import server/http
import server/verbs { Verbs }
import ./access { Entrant, Identity, Member, Paging }
import ./exclusions
import ./pairs
import ./rounds { Year }

pub fn add_routes(edit router: http.Router<Identity>) {
  router.query("GET /rounds/:year/openings/me", list_openings)
}

// A top-up honors every exclusion, but this only goes by those that the caller can list. Anyone can
// see who the mentors are, so leaving one out for any other would give it away.
fn list_openings(me: Member, edit tx: Tx, year: Year, paging: Paging) -> Page<Entrant> {
  rounds.check_takes_top_ups(edit tx, year)
  check_is_waiting(me, edit tx, year)

  openings = access.mentors_with_a_place(year).where("""
    id not in (select colleague.id from {access.reporting_line(me)} colleague)
      and id not in (select excluded.id from {exclusions.listed(me)} excluded)
      and id not in (
        select unnest(array[pair.employee_id, pair.mentor_id]) from {access.own_pairs(me)}
        where pair.year = {year} and pair.ended_at is not null)
    """)
  tx.page<Entrant>(openings, "id", paging.page())
}

fn check_is_waiting(me: Member, edit tx: Tx, year: Year) {
  entry = tx.find<Entrant>(access.entrants(year, :employee), me.id)
  if entry is none or pairs.count_running(me, edit tx, year, :employee) > 0 {
    fail error.conflict("You aren't waiting for a mentor in that round.", code: "not_waiting")
  }
}
