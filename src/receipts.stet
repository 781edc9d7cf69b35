// What a top-up that was saved under an idempotency key leaves for its repeats. One that has no key
// leaves nothing. The library only keeps keys for a route that's one transaction.
import error
import json
import sql { Row }
import server/db { Tx }
import ./access { Coordinator }
import ./stated { Pair }

const lifetime = 24h

type Hash {}

// A key may be too long to index, so it's stored as this.
fn hash_of(key: Str) -> sql.Fragment<Hash> { "sha256(convert_to({key}, 'UTF8'))" }

data Receipt is Row { year: Int, pairs: json.AsText<List<Pair>> }

// Returns the pairs that a top-up of this year made under the key, or none if the key isn't in use.
// Fails if it's in use for another year.
pub fn pairs_made(coordinator: Coordinator, edit tx: Tx, key: Str?, year: Int) -> List<Pair>? {
  sent = try key
  receipt = try tx.one<Receipt>("""
    select year, pairs from {access.all_receipts(coordinator)}
    where key_hash = {hash_of(sent)} and saved_at > now() - {lifetime}
    """)
  if receipt.year != year {
    fail error.conflict("That key was used for a top-up of {receipt.year}.", code: "key_reused")
  }

  receipt.pairs.value
}

// The table takes a key only once, so this fails if the key is still in use.
pub fn add(coordinator: Coordinator, edit tx: Tx, key: Str?, year: Int, pairs: List<Pair>) {
  sent = key else return
  all = access.all_receipts(coordinator)
  tx.execute("delete from {all} where saved_at <= now() - {lifetime}")
  tx.execute("""
    insert into {all} (key_hash, year, pairs)
    values ({hash_of(sent)}, {year}, {json.AsText(pairs)})
    """)
}
