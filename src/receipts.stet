// What a top-up that was saved under an idempotency key leaves for its repeats. The library only
// keeps keys for a route that's one transaction.
import error
import json
import sql
import server/db { Tx }
import ./access { Coordinator }
import ./stated { Pair }

const lifetime = 24h

type Hash {}

// A key may be too long to index, so it's stored as this.
fn hash_of(key: Str) -> sql.Fragment<Hash> { "sha256(convert_to({key}, 'UTF8'))" }

pub fn check_unused(coordinator: Coordinator, edit tx: Tx, key: Str) {
  used = tx.one<Int>("""
    select year from {access.all_receipts(coordinator)}
    where key_hash = {hash_of(key)} and saved_at > now() - {lifetime}
    """)
  if used is some(year) {
    fail error.conflict("That key was used for a top-up of {year}.", code: "key_reused")
  }
}

// The table takes a key only once, so this fails if the key is still in use.
pub fn add(coordinator: Coordinator, edit tx: Tx, key: Str, year: Int, pairs: List<Pair>) {
  all = access.all_receipts(coordinator)
  tx.execute("delete from {all} where saved_at <= now() - {lifetime}")
  tx.execute("""
    insert into {all} (key_hash, year, pairs) values ({hash_of(key)}, {year}, {json.AsText(pairs)})
    """)
}

// Returns none unless this key was last used for a top-up of this year.
pub fn pairs_made(coordinator: Coordinator, edit tx: Tx, key: Str, year: Int) -> List<Pair>? {
  made = try tx.one<json.AsText<List<Pair>>>("""
    select pairs from {access.all_receipts(coordinator)}
    where key_hash = {hash_of(key)} and year = {year}
    """)
  made.value
}
