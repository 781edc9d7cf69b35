// The database's history, in which later steps change or undo earlier ones. To see which tables,
// columns and rules count today, read src/schema.sql.
import server/db
import server/db_rules
import server/idempotency_sql

pub type Migrations {}

// At startup the server runs any of these that it hasn't run before. To change a table, add a step
// at the end, bring src/schema.sql up to date, and never edit a step that has run.
pub Migrations is db.Schema {
  steps = [
    // Another app has another id, so neither starts on the other's database.
    db.app_id("8c7046577d6af1f7"),
    idempotency_sql.create_table,

    db.step(
      "create_person",
      """
        create table person (
          id bigserial primary key,
          name text not null,
          manager_id bigint references person,
          managers bigint[] not null);
        create index person_by_manager on person (manager_id)
        """,
    ),

    // This also rules out a cycle, since each list is longer than the manager's.
    db_rules.always(
      "managers_follow_the_line",
      "person",
      """
        managers = coalesce(
          (select boss.id || boss.managers from person boss where boss.id = person.manager_id),
          array[]::bigint[])
        """,
    ),
    db_rules.always(
      "line_is_not_too_long",
      "person",
      "cardinality(managers) <= 50",
      message: "Nobody can have more than 50 people above them.",
    ),
    db.step(
      "add_sign_in",
      """
        alter table person
          add token_hash bytea unique,
          add is_active boolean not null default true,
          add constraint leavers_have_no_token check (is_active or token_hash is null)
        """,
    ),
    db.step("create_round", "create table round (year bigint primary key, matched_at timestamptz)"),

    db.step(
      "create_entry",
      """
        create table entry (
          year bigint not null references round,
          side text not null check (side in ('employee', 'mentor')),
          person_id bigint not null references person,
          number bigserial,
          topics text[] not null,
          free_hours jsonb not null,
          ranking bigint[] not null,
          capacity bigint check (capacity > 0),
          primary key (year, side, person_id),
          constraint mentors_have_a_capacity check ((side = 'mentor') = (capacity is not null)));
        create index entry_by_person on entry (person_id)
        """,
    ),

    db.step(
      "create_exclusion",
      """
        create table exclusion (
          person_id bigint not null references person,
          excluded_id bigint not null references person,
          is_sealed boolean not null default false,
          primary key (person_id, excluded_id))
        """,
    ),

    // Shortages are now worked out when they're read, so their table is no longer used.
    db.step(
      "create_outcome",
      """
        create table pair (
          year bigint not null references round,
          employee_id bigint not null references person,
          mentor_id bigint not null references person,
          primary key (year, employee_id));
        create index pair_by_employee on pair (employee_id);
        create index pair_by_mentor on pair (mentor_id);
        create table shortage (
          year bigint not null references round,
          topic text not null,
          wanted_by bigint not null,
          unserved bigint not null,
          unmatched bigint not null,
          primary key (year, topic))
        """,
    ),
    db.step("add_pair_end", "alter table pair add ended_at timestamptz"),
    db_rules.always(
      "mentor_is_not_above",
      "pair",
      """
        ended_at is not null or not exists (
          select 1 from person where person.id = pair.employee_id and pair.mentor_id = any(managers))
        """,
    ),
    db.step("add_round_close", "alter table round add closed_at timestamptz"),
    db_rules.always(
      "mentor_is_not_below",
      "pair",
      """
        ended_at is not null or not exists (
          select 1 from person where person.id = pair.mentor_id and pair.employee_id = any(managers))
        """,
    ),

    // This is dropped below, in favor of `running_pairs_are_within_capacity`.
    db_rules.always(
      "mentor_is_within_capacity",
      "entry",
      """
        side <> 'mentor' or capacity >= (
          select count(*) from pair where pair.year = entry.year and pair.mentor_id = entry.person_id)
        """,
    ),

    // Without an entry, a mentor would have no capacity to exceed. It's only for a new pair, since
    // an earlier build could pair someone who had left and come back.
    db_rules.on_insert(
      "pair_is_of_two_entrants",
      "pair",
      """
        new.employee_id <> new.mentor_id
          and exists (
            select 1 from entry
            where year = new.year and side = 'employee' and person_id = new.employee_id)
          and exists (
            select 1 from entry
            where year = new.year and side = 'mentor' and person_id = new.mentor_id)
        """,
    ),

    // This is only for a new pair, since a later exclusion doesn't end one.
    db_rules.on_insert(
      "pair_crosses_no_exclusion",
      "pair",
      """
        not exists (
          select 1 from exclusion where person_id = new.employee_id and excluded_id = new.mentor_id)
        and not exists (
          select 1 from exclusion where person_id = new.mentor_id and excluded_id = new.employee_id)
        """,
    ),
    db_rules.on_update(
      "pair_keeps_its_people",
      "pair",
      "(new.year, new.employee_id, new.mentor_id) = (old.year, old.employee_id, old.mentor_id)",
    ),

    // These two are dropped below, in favor of `entry_is_added_unless_closed` and
    // `entry_is_changed_unless_closed`.
    db_rules.on_insert(
      "entry_is_added_while_open",
      "entry",
      "exists (select 1 from round where round.year = new.year and closed_at is null)",
    ),
    db_rules.on_update(
      "entry_is_changed_while_open",
      "entry",
      """
        new.year = old.year
          and exists (select 1 from round where round.year = new.year and closed_at is null)
        """,
    ),

    db_rules.on_update(
      "round_never_goes_back",
      "round",
      """
        (old.closed_at is null or new.closed_at = old.closed_at)
          and (old.matched_at is null or new.matched_at = old.matched_at)
        """,
    ),

    // This is dropped below, in favor of `paired_entry_stays`.
    db_rules.on_delete(
      "matched_entry_stays",
      "entry",
      "exists (select 1 from round where round.year = old.year and matched_at is null)",
    ),

    // This is no longer used, since a yearly matching now has a row in `top_up`.
    db.step("add_matching_deadline", "alter table round add matching_deadline timestamptz"),

    // Each pair so far was made by its round's yearly matching.
    db.step("add_pair_start", "alter table pair add started_at timestamptz not null default now()"),
    db.step(
      "fill_pair_start",
      "update pair set started_at = (select matched_at from round where round.year = pair.year)",
    ),
    db_rules.on_update(
      "pair_keeps_its_times",
      "pair",
      "new.started_at = old.started_at and (old.ended_at is null or new.ended_at = old.ended_at)",
    ),
    db_rules.drop("matched_entry_stays"),
    db_rules.on_delete(
      "paired_entry_stays",
      "entry",
      """
        not exists (
          select 1 from pair where year = old.year and ended_at is null
            and ((old.side = 'employee' and employee_id = old.person_id)
              or (old.side = 'mentor' and mentor_id = old.person_id)))
        """,
    ),

    // An older build would let leavers keep these, and show the shortages that it had stored.
    db.step(
      "see_off_earlier_leavers",
      """
        update pair set ended_at = now()
        where ended_at is null and exists (
          select 1 from person where not is_active and id in (pair.employee_id, pair.mentor_id));
        delete from entry where person_id in (select id from person where not is_active)
        """,
    ).block_rollback(),
    db_rules.always(
      "leavers_have_no_entry",
      "entry",
      "exists (select 1 from person where person.id = entry.person_id and is_active)",
    ),

    // A matched round takes entries again, and an ended pair frees its place.
    db_rules.drop("entry_is_added_while_open"),
    db_rules.on_insert(
      "entry_is_added_unless_closed",
      "entry",
      """
        exists (
          select 1 from round
          where round.year = new.year and (closed_at is null or matched_at is not null))
        """,
    ),
    db_rules.drop("entry_is_changed_while_open"),
    db_rules.on_update(
      "entry_is_changed_unless_closed",
      "entry",
      """
        new.year = old.year and exists (
          select 1 from round
          where round.year = new.year and (closed_at is null or matched_at is not null))
        """,
    ),
    db_rules.always(
      "running_pairs_are_within_capacity",
      "entry",
      """
        side <> 'mentor' or capacity >= (
          select count(*) from pair
          where pair.year = entry.year and pair.mentor_id = entry.person_id and ended_at is null)
        """,
    ),
    db_rules.drop("mentor_is_within_capacity"),

    // An employee may have several pairs in a round, of which one runs. The key keeps two people
    // from being paired again in the same roles, and the rule after it in the opposite ones.
    db.step(
      "allow_later_pairs",
      """
        create unique index one_running_mentor on pair (year, employee_id) where ended_at is null;
        alter table pair drop constraint pair_pkey, add primary key (year, employee_id, mentor_id)
        """,
    ),
    db_rules.on_insert(
      "ended_pair_is_not_reversed",
      "pair",
      """
        not exists (
          select 1 from pair where year = new.year and ended_at is not null
            and employee_id = new.mentor_id and mentor_id = new.employee_id)
        """,
    ),

    db.step(
      "create_top_up",
      """
        create table top_up (
          id bigserial primary key,
          year bigint not null references round,
          deadline timestamptz not null)
        """,
    ),

    db.step(
      "add_entry_revision",
      """
        create sequence entry_revision;
        alter table entry add revision bigint not null default 0;
        alter table entry alter revision set default nextval('entry_revision')
        """,
    ),
    db_rules.on_update("changed_entry_has_a_new_revision", "entry", "new.revision > old.revision"),

    // A pair that didn't start when its round was matched is a top-up's.
    db_rules.on_insert(
      "top_up_is_of_the_latest_round",
      "pair",
      """
        new.year >= (select coalesce(max(year), 0) from pair where ended_at is null)
          or new.started_at = (select matched_at from round where round.year = new.year)
        """,
    ),

    db.step(
      "create_receipt",
      """
        create table receipt (
          key_hash bytea primary key,
          year bigint not null references round,
          pairs jsonb not null,
          saved_at timestamptz not null default now())
        """,
    ),
  ]
}
