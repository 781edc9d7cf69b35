// The tables, and the rules that the database checks before each commit.
import server/db
import server/db_rules
import server/idempotency_sql

pub type Migrations {}

// At startup the server runs any of these that it hasn't run before. To change a table, add a step
// at the end, and never edit one that has run.
pub Migrations is db.Schema {
  steps = [
    // Another app has another id, so neither starts on the other's database.
    db.app_id("8c7046577d6af1f7"),
    idempotency_sql.create_table,

    // `managers` is everyone above a person, with the nearest first. The rule after it keeps that
    // exact, which also rules out a cycle, since each list is longer than the manager's.
    db.step(
      "create_person",
      """
        create table person (
          id bigserial primary key,
          name text not null,
          manager_id bigint references person,
          managers bigint[] not null);
        create index person_by_manager on person (manager_id)
        """,
    ),
    db_rules.always(
      "managers_follow_the_line",
      "person",
      """
        managers = coalesce(
          (select boss.id || boss.managers from person boss where boss.id = person.manager_id),
          array[]::bigint[])
        """,
    ),
    db_rules.always(
      "line_is_not_too_long",
      "person",
      "cardinality(managers) <= 50",
      message: "Nobody can have more than 50 people above them.",
    ),
    db.step(
      "add_sign_in",
      """
        alter table person
          add token_hash bytea unique,
          add is_active boolean not null default true,
          add constraint leavers_have_no_token check (is_active or token_hash is null)
        """,
    ),
    db.step("create_round", "create table round (year bigint primary key, matched_at timestamptz)"),

    // `number` gives the order in which people entered.
    db.step(
      "create_entry",
      """
        create table entry (
          year bigint not null references round,
          side text not null check (side in ('employee', 'mentor')),
          person_id bigint not null references person,
          number bigserial,
          topics text[] not null,
          free_hours jsonb not null,
          ranking bigint[] not null,
          capacity bigint check (capacity > 0),
          primary key (year, side, person_id),
          constraint mentors_have_a_capacity check ((side = 'mentor') = (capacity is not null)));
        create index entry_by_person on entry (person_id)
        """,
    ),

    // An exclusion that's sealed still applies, but is no longer shown even to its author.
    db.step(
      "create_exclusion",
      """
        create table exclusion (
          person_id bigint not null references person,
          excluded_id bigint not null references person,
          is_sealed boolean not null default false,
          primary key (person_id, excluded_id))
        """,
    ),
    db.step(
      "create_outcome",
      """
        create table pair (
          year bigint not null references round,
          employee_id bigint not null references person,
          mentor_id bigint not null references person,
          primary key (year, employee_id));
        create index pair_by_employee on pair (employee_id);
        create index pair_by_mentor on pair (mentor_id);
        create table shortage (
          year bigint not null references round,
          topic text not null,
          wanted_by bigint not null,
          unserved bigint not null,
          unmatched bigint not null,
          primary key (year, topic))
        """,
    ),
    db.step("add_pair_end", "alter table pair add ended_at timestamptz"),
    db_rules.always(
      "mentor_is_not_above",
      "pair",
      """
        ended_at is not null or not exists (
          select 1 from person where person.id = pair.employee_id and pair.mentor_id = any(managers))
        """,
    ),
    db.step("add_round_close", "alter table round add closed_at timestamptz"),
  ]
}
