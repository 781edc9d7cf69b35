// A pair is running until it ends, and takes up one of its mentor's places meanwhile.
import server/db { Tx }
import ./access { Coordinator }
import ./rounds { Year }
import ./stated { Pair }

pub fn load_running(coordinator: Coordinator, edit tx: Tx, year: Year) -> List<Pair> {
  tx.all<Pair>("""
    select employee_id, mentor_id from {access.all_pairs(coordinator)}
    where year = {year} and ended_at is null order by employee_id
    """)
}
