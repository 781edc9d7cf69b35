// A pair is running until it ends, and takes up one of its mentor's places meanwhile.
import error
import server/db { Tx }
import server/http
import server/row
import server/verbs { Verbs }
import ./access { Coordinator, Identity, Insider, Member, Side }
import ./holds
import ./rounds { Year }
import ./stated { Pair }

pub fn add_routes(edit router: http.Router<Identity>) {
  // It's safe to repeat, and a stored idempotency key would say who had ended the pair.
  router.change("DELETE /rounds/:year/pairs/:employee_id/:mentor_id", end, key: :ignored)
}

// Someone else's pair gets the same 404 as one that never existed.
fn end(caller: Insider, edit tx: Tx, year: Year, employee_id: Int, mentor_id: Int) {
  pair = access.pairs_to_end(caller)
    .where("year = {year} and employee_id = {employee_id} and mentor_id = {mentor_id}")
  is_running = error.found(tx.one<Bool>("select ended_at is null from {pair}"))
  if not is_running { return }

  if caller.member_id is not none { holds.check_no_top_up_runs(edit tx, year) }
  tx.execute("update {pair} set ended_at = now()")
}

// Counts the caller's running pairs in which they're on this side.
pub fn count_running(me: Member, edit tx: Tx, year: Year, side: Side) -> Int {
  on_side = access.own_pairs(me).where(match side {
    :employee => "employee_id = {me.id}"
    :mentor => "mentor_id = {me.id}"
  })

  row.required(
    tx.one<Int>("select count(*) from {on_side} where year = {year} and ended_at is null")
  )
}

pub fn load_running(coordinator: Coordinator, edit tx: Tx, year: Year) -> List<Pair> {
  tx.all<Pair>("""
    select employee_id, mentor_id from {access.all_pairs(coordinator)}
    where year = {year} and ended_at is null order by employee_id
    """)
}
