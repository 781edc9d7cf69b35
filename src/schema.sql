-- Today's tables, and the rules that the database checks before each commit.
--
-- The server never runs this file. It runs the steps in src/database.stet, where each rule's SQL is
-- under its name. src/schema.tests fails unless those steps lead to just these tables and rules.
-- The server library also has tables of its own: acted_once, and those that begin with st_.

create table person (
  id bigserial primary key,
  name text not null,
  manager_id bigint references person,
  managers bigint[] not null,  -- Everyone above them, with the nearest first.
  token_hash bytea unique,
  is_active boolean not null default true,
  constraint leavers_have_no_token check (is_active or token_hash is null));
create index person_by_manager on person (manager_id);
-- Rule managers_follow_the_line: `managers` follows `manager_id` exactly, so there's no cycle.
-- Rule line_is_not_too_long: Nobody has more than 50 people above them.

create table round (
  year bigint primary key,
  matched_at timestamptz,  -- When its yearly matching was saved. It then takes entries again.
  closed_at timestamptz);  -- When that matching first began.
-- Rule round_never_goes_back: Neither time changes once it's set.

-- A draft doesn't load the entries again when it's saved, but compares their revisions. They're
-- drawn from one sequence, so an entry that's withdrawn and made again has a new one too.
create sequence entry_revision;
create table entry (
  year bigint not null references round,
  side text not null check (side in ('employee', 'mentor')),
  person_id bigint not null references person,
  number bigserial,        -- The order in which people entered.
  topics text[] not null,  -- As they were typed.
  free_hours jsonb not null,
  ranking bigint[] not null,
  capacity bigint check (capacity > 0),
  revision bigint not null default nextval('entry_revision'),
  primary key (year, side, person_id),
  constraint mentors_have_a_capacity check ((side = 'mentor') = (capacity is not null)));
create index entry_by_person on entry (person_id);
-- Rule entry_is_added_unless_closed: None is added to a round that's closed and not yet matched.
-- Rule entry_is_changed_unless_closed: None is changed in such a round, or moved to another year.
-- Rule changed_entry_has_a_new_revision: Every change raises its revision.
-- Rule running_pairs_are_within_capacity: No mentor has more running pairs than their capacity.
-- Rule paired_entry_stays: None is deleted while it has a running pair.
-- Rule leavers_have_no_entry: Someone who has left has none.

create table exclusion (
  person_id bigint not null references person,
  excluded_id bigint not null references person,
  is_sealed boolean not null default false,  -- It still applies, but its author isn't shown it.
  primary key (person_id, excluded_id));

-- A pair is running until it has an `ended_at`. The key keeps two people from being paired again in
-- the same round and roles.
create table pair (
  year bigint not null references round,
  employee_id bigint not null references person,
  mentor_id bigint not null references person,
  ended_at timestamptz,
  started_at timestamptz not null default now(),
  primary key (year, employee_id, mentor_id));
create unique index one_running_mentor on pair (year, employee_id) where ended_at is null;
create index pair_by_employee on pair (employee_id);
create index pair_by_mentor on pair (mentor_id);
-- Rule mentor_is_not_above: In a running pair, the mentor isn't above the employee.
-- Rule mentor_is_not_below: Nor is the employee above the mentor.
-- Rule pair_is_of_two_entrants: A new pair is of two different people who entered on those sides.
-- Rule pair_crosses_no_exclusion: In a new pair, neither has excluded the other.
-- Rule ended_pair_is_not_reversed: Nor do they have an ended pair in that round in opposite roles.
-- Rule top_up_is_of_the_latest_round: A top-up adds none while a later round has one running.
-- Rule pair_keeps_its_people: Its year and its people never change.
-- Rule pair_keeps_its_times: Its start never changes, and nor does its end once it has one.

-- Despite its name, this has every matching's hold on its round, yearly or not (src/holds.stet).
create table top_up (
  id bigserial primary key,
  year bigint not null references round,
  deadline timestamptz not null);

-- The pairs that a top-up made under an idempotency key (src/receipts.stet).
create table receipt (
  key_hash bytea primary key,
  year bigint not null references round,
  pairs jsonb not null,
  saved_at timestamptz not null default now());

-- ## Left over
-- Nothing reads or writes these. They only have what earlier builds stored.

alter table round add matching_deadline timestamptz;

create table shortage (
  year bigint not null references round,
  topic text not null,
  wanted_by bigint not null,
  unserved bigint not null,
  unmatched bigint not null,
  primary key (year, topic));
