// Who is calling, and which rows they may reach. A statement takes each table from one of these
// functions, so a handler can't forget a condition, or reach more than its caller may.

import error
import json { Json }
import keys
import sql { Row }
import server/auth
import server/db { Tx }
import server/http
import server/owned
import server/row
import server/tables
import server/verbs

// A list's `after` and `limit`, from the query string.
pub type Paging = owned.Wanted<500>

// ## Callers

// In order of rank, since the library knows a role by its number.
pub type Role = member | coordinator

// Who has signed in. A person also has the hash of the token that they used.
pub type Identity { account: Text, token_hash: [u8; 32]? = none }

fn Identity.row_id(self) -> Int {
  @account.to_int() else panic("sign_in gives a member's row id")
}

// Whoever has COORDINATOR_TOKEN. It's an office, and has no row among the people.
pub type Coordinator = http.Staff<Identity>

// A person who has signed in with their own token.
pub check Member { pub readonly id: Int, owner: auth.Owner }

pub Member is verbs.Caller<Identity> {
  checks = ["member", "current token"]

  fn admit(take by: http.SignedIn<Identity>, _given: (), edit tx: Tx) -> Member {
    if by.role != Int(Role.member) { fail error.forbidden("This needs a person's own token.") }
    check_token_is_current(by.id, edit tx)
    Member { id: by.id.row_id(), owner: by.owner() }
  }
}

// A member, or the coordinator, who has no id.
pub check Insider { pub readonly member_id: Int? }

pub Insider is verbs.Caller<Identity> {
  checks = ["current token"]

  fn admit(take by: http.SignedIn<Identity>, _given: (), edit tx: Tx) -> Insider {
    check_token_is_current(by.id, edit tx)
    Insider { member_id: if by.role == Int(Role.coordinator) { none } else { by.id.row_id() } }
  }
}

// A person's token is looked up when the headers arrive, so it may have ended by the time of the
// request's transaction. The coordinator's can't end while the server runs.
fn check_token_is_current(caller: Identity, edit tx: Tx) {
  hash = caller.token_hash else return
  owner = tx.one<Int>("select id from {PersonTable.rows()} where token_hash = {hash}")
  if owner is none { fail error.new(401) }
}

data TokenOwner is Row { id: Int }

// The coordinator's token is a setting. Every other is stored, as its hash.
pub fn sign_in(request: http.SignInRequest, coordinator_token: keys.Key) -> auth.SignIn<Identity> {
  proof = auth.verify_key("COORDINATOR_TOKEN", request.bearer(), coordinator_token) catch e {
    return auth.key_unavailable(e)
  }

  if proof is not none {
    return auth.by_proof_lookup_with_id(
      proof,
      _ => :found(Identity { account: "coordinator" }, Int(Role.coordinator)),
      who => who.account,
    )
  }

  auth.by_hash_with_id(
    request.bearer(),
    hash => {
      owner = PersonTable.whole().find_by_token<TokenOwner>("token_hash", hash) else return :unknown
      :found(Identity { account: "{owner.id}", token_hash: hash }, Int(Role.member))
    },
    who => who.account,
  )
}

// ## People

pub type PersonTable {}

PersonTable is tables.Shared { name = "person" }

pub fn all_people(_: Coordinator) -> sql.Writable<PersonTable, sql.Everyone> { PersonTable.rows() }

// What anyone who has signed in may know about a person.
pub data Person is Json, Row { id: Int, name: Text, manager_id: Int?, is_active: Bool }

pub fn directory() -> sql.Rows<Person> {
  "select id, name, manager_id, is_active from {PersonTable.rows()}"
}

// The caller, and everyone above or below them.
pub fn reporting_line(me: Member) -> sql.Rows<Person> {
  directory().where("""
    id = {me.id}
      or id in (select unnest(own.managers) from {PersonTable.rows()} own where own.id = {me.id})
      or id in (
        select report.id from {PersonTable.rows()} report where {me.id} = any(report.managers))
    """)
}

// ## Rounds

pub data Round is Json { year: Int, closed_at: Moment?, matched_at: Moment? }
pub Round is Row { keyed_by = ["year"] }
Round is tables.Shared { name = "round" }

pub fn rounds() -> sql.Rows<Round> { Round.rows().read_only() }

pub fn all_rounds(_: Coordinator) -> sql.Writable<Round, sql.Everyone> { Round.rows() }

pub fn lock_round_shared(edit tx: Tx, year: Int) -> Round? {
  tx.one<Round>("select * from {Round.rows()} where year = {year} for share")
}

// Despite its name, the table has yearly matchings' holds too.
pub type HoldTable {}
HoldTable is tables.Shared { name = "top_up" }

pub fn holds() -> sql.Rows<HoldTable> { HoldTable.rows().read_only() }

pub fn all_holds(_: Coordinator) -> sql.Writable<HoldTable, sql.Everyone> { HoldTable.rows() }

pub type ReceiptTable {}
ReceiptTable is tables.Shared { name = "receipt" }

pub fn all_receipts(_: Coordinator) -> sql.Writable<ReceiptTable, sql.Everyone> {
  ReceiptTable.rows()
}

// ## Entries

pub type Side = employee | mentor
pub Side is Row

pub type EntryTable {}

EntryTable is tables.OfMember {
  name = "entry"
  member_column = "person_id"
}

pub fn own_entries(me: Member) -> sql.Writable<EntryTable> { EntryTable.writable(me.owner) }

pub fn all_entries(coordinator: Coordinator) -> sql.Writable<EntryTable, sql.Everyone> {
  EntryTable.whole().for_staff(coordinator)
}

// Hours, rankings and capacities stay private. Someone who knew them all could work out the
// matching, and see where an exclusion had changed it.
data PublicEntry is Row { person_id: Int, topics: List<Text> }

fn public_entries(year: Int, side: Side) -> sql.Rows<PublicEntry> {
  EntryTable.whole().any_owner_read<PublicEntry>("year = {year} and side = {side}")
}

pub data Entrant is Json, Row { id: Int, name: Text, topics: List<Text> }

pub fn entrants(year: Int, side: Side) -> sql.Rows<Entrant> {
  """
    select person.id, person.name, stated.topics
    from {public_entries(year, side)} stated
      join {PersonTable.rows()} on person.id = stated.person_id
    """
}

data Places is Row { person_id: Int, capacity: Int? }

// It doesn't say how many places, or who has the others.
pub fn mentors_with_a_place(year: Int) -> sql.Rows<Entrant> {
  offered = EntryTable.whole().any_owner_read<Places>("year = {year} and side = 'mentor'")

  // This finds the full mentors in one pass. Just after a matching, Postgres expects few pairs, so
  // for a join or a count for each mentor it would read them all again and again.
  entrants(year, :mentor).where("""
    id not in (
      select tally.person_id from (
        select offered.person_id, offered.capacity as places from {offered} offered
        union all
        select pair.mentor_id, -1 from {PairTable.rows()}
        where pair.year = {year} and pair.ended_at is null
      ) tally
      group by tally.person_id having sum(tally.places) <= 0)
    """)
}

pub fn count_entrants(edit tx: Tx, year: Int, side: Side) -> Int {
  row.required(tx.one<Int>("select count(*) from {public_entries(year, side)}"))
}

// ## Exclusions
// package.stet says which module may call each of these.

pub type ExclusionTable {}

ExclusionTable is tables.OfMember {
  name = "exclusion"
  member_column = "person_id"
}

pub fn own_exclusions(me: Member) -> sql.Writable<ExclusionTable> {
  ExclusionTable.writable(me.owner)
}

pub fn seal_exclusions(coordinator: Coordinator, edit tx: Tx, author_id: Int) {
  all = ExclusionTable.whole().for_staff(coordinator)
  tx.execute("update {all} set is_sealed = true where person_id = {author_id}")
}

pub fn exclusions_for_matching(coordinator: Coordinator) -> sql.Rows<ExclusionTable> {
  ExclusionTable.whole().for_staff(coordinator).read_only()
}

// ## Pairs

pub type PairTable {}

PairTable is tables.Shared {
  name = "pair"
  fixed = ["year", "employee_id", "mentor_id"]
}

pub fn all_pairs(_: Coordinator) -> sql.Writable<PairTable, sql.Everyone> { PairTable.rows() }

pub fn latest_year_with_a_running_pair(edit tx: Tx) -> Int? {
  row.required(tx.one<Int?>("select max(year) from {PairTable.rows()} where ended_at is null"))
}

pub fn own_pairs(me: Member) -> sql.Rows<PairTable> { pairs_of(me.id).read_only() }

// A person may end their own pairs, and the coordinator anyone's.
pub fn pairs_to_end(caller: Insider) -> sql.Writable<PairTable, sql.Everyone> {
  if caller.member_id is some(id) { pairs_of(id) } else { PairTable.rows() }
}

fn pairs_of(id: Int) -> sql.Writable<PairTable, sql.Everyone> {
  PairTable.rows().where_any(["employee_id = {id}", "mentor_id = {id}"])
}
