// No route should be able to break these rules, so the tests send plain statements.
import keys
import sql
import server/scenarios
import server/test_db
import ./main
import ./scenes {
  colleague, entrants, exclude, execute, match_now, new_pairs_in, offer, pairs_in, read_outcome,
  running_in, seek, shortages_in, start_round, test_keys, top_up_now, unmatched_in, with_new_token,
  with_server,
}

with scenarios
with Keys, keys.KeyChecks = test_keys()

// Mo (1) and Ny (2) have one place each, and Ann (3) gets Mo. Bo (4), Cy (5), Di (6) and Ny want a
// topic that nobody knows. Cy has excluded Ny, and Ny has excluded Di. Ed (7) hasn't entered.
fn with_matched_round(scene: fn()) {
  with_server(() => {
    start_round()
    people = ["Mo", "Ny", "Ann", "Bo", "Cy", "Di", "Ed"].map(name => colleague(name))
    for id in [1, 2] { _ = offer(people[id - 1], ["Go"], 1) }
    for id in [2, 3, 4, 5, 6] {
      _ = seek(people[id - 1], [if id == 3 { "Go" } else { "Art" }])
    }

    _ = exclude(people[4], 2)
    _ = exclude(people[1], 6)
    expect pairs_in(match_now()) == ["Ann with Mo"]
    scene()
  })
}

// Returns the failure's text, or none if the statement was committed.
fn failure_of(statement: sql.Statement) -> Text? {
  changed = execute(statement) catch e { return "{e}" }
  expect changed > 0
  none
}

fn breaks(rule: Str, statement: sql.Statement) -> Bool {
  failure_of(statement) is some(text) and text.contains(rule)
}

test "the database refuses a pair that breaks a rule, and takes one that doesn't" {
  with_matched_round(() => {
    expect breaks("running_pairs_are_within_capacity", "insert into pair values (2027, 4, 1)")
    expect breaks("pair_is_of_two_entrants", "insert into pair values (2027, 2, 2)")
    expect breaks("pair_is_of_two_entrants", "insert into pair values (2027, 7, 2)")
    expect breaks("pair_is_of_two_entrants", "insert into pair values (2027, 4, 3)")
    expect breaks("pair_crosses_no_exclusion", "insert into pair values (2027, 5, 2)")
    expect breaks("pair_crosses_no_exclusion", "insert into pair values (2027, 6, 2)")
    expect breaks("pair_keeps_its_people", "update pair set mentor_id = 7")
    expect failure_of("insert into pair values (2027, 4, 2)") is none
  })
}

test "the database refuses a wrong reporting line, and a mentor in one" {
  with_matched_round(() => {
    expect breaks("managers_follow_the_line", "update person set manager_id = 7 where id = 3")
    expect breaks(
      "mentor_is_not_above",
      "update person set manager_id = 1, managers = array[1] where id = 3",
    )

    // Ed can't move without Ann, once she's below him.
    expect execute("update person set manager_id = 7, managers = array[7] where id = 3") == 1
    expect breaks(
      "managers_follow_the_line",
      "update person set manager_id = 1, managers = array[1] where id = 7",
    )
  })
}

test "the database refuses a mentor who is below their employee, until the pair has ended" {
  with_matched_round(() => {
    mo_under_ann: sql.Statement =
      "update person set manager_id = 3, managers = array[3] where id = 1"
    expect breaks("mentor_is_not_below", mo_under_ann)
    expect failure_of("update pair set ended_at = now()") is none
    expect failure_of(mo_under_ann) is none
    expect breaks("mentor_is_not_below", "update pair set ended_at = null")
  })
}

test "the database refuses a second running mentor, and a pair that has ended before" {
  with_matched_round(() => {
    expect failure_of("insert into pair values (2027, 3, 2)") == "it already exists"
    expect failure_of("update pair set ended_at = now()") is none
    expect failure_of("insert into pair values (2027, 3, 1)") == "it already exists"

    expect failure_of("insert into pair values (2027, 2, 1, now())") is none
    expect failure_of("""
      insert into entry (year, side, person_id, topics, free_hours, ranking)
      select year, side, 1, topics, free_hours, ranking from entry where person_id = 3
      """)
      is none
    expect breaks("ended_pair_is_not_reversed", "insert into pair values (2027, 1, 2)")
    expect failure_of("insert into pair values (2027, 3, 2), (2027, 4, 1)") is none

    // The older rules see an employee's later pair too.
    expect breaks(
      "mentor_is_not_above",
      "update person set manager_id = 2, managers = array[2] where id = 3",
    )
  })
}

test "the database refuses a top-up's pair while a later round has one running" {
  with_matched_round(() => {
    start_round(2028)
    _ = seek(colleague("Flo"), ["Go"], year: 2028)
    _ = offer(colleague("Gus"), ["Go"], 1, year: 2028)
    _ = match_now(2028)

    expect breaks("top_up_is_of_the_latest_round", "insert into pair values (2027, 4, 2)")
    expect failure_of("update pair set ended_at = now() where year = 2028") is none
    expect failure_of("insert into pair values (2027, 4, 2)") is none
  })
}

test "the database refuses a change to an entry that a draft wouldn't notice" {
  with_matched_round(() => {
    expect breaks("changed_entry_has_a_new_revision", "update entry set ranking = array[7]")
    expect failure_of("update entry set ranking = array[7], revision = default") is none
  })
}

test "the database keeps when a pair started and ended" {
  with_matched_round(() => {
    expect breaks("pair_keeps_its_times", "update pair set started_at = now() + interval '1 day'")
    expect failure_of("update pair set ended_at = now()") is none
    expect breaks("pair_keeps_its_times", "update pair set ended_at = now() + interval '1 day'")
    expect breaks("pair_keeps_its_times", "update pair set ended_at = null")
  })
}

test "the database keeps a closed round's entries as they were, and never takes a round back" {
  with_matched_round(() => {
    start_round(2028)
    copy_entry: sql.Statement = """
      insert into entry (year, side, person_id, topics, free_hours, ranking)
      select 2028, side, 1 + (select count(*) from entry where year = 2028), topics, free_hours, ranking
      from entry where person_id = 3
      """
    expect failure_of(copy_entry) is none
    expect breaks(
      "entry_is_changed_unless_closed",
      "update entry set year = 2028, revision = default where person_id = 4",
    )

    expect failure_of("update round set closed_at = now() where year = 2028") is none
    expect breaks("entry_is_added_unless_closed", copy_entry)
    expect breaks(
      "entry_is_changed_unless_closed",
      "update entry set ranking = array[2], revision = default where year = 2028",
    )
    expect breaks("round_never_goes_back", "update round set closed_at = null")
    expect breaks("round_never_goes_back", "update round set matched_at = null")
  })
}

test "the database keeps an entry while it has a running pair, and none of a leaver's" {
  with_matched_round(() => {
    expect breaks("paired_entry_stays", "delete from entry where person_id = 1")
    expect breaks("paired_entry_stays", "delete from entry where person_id = 3")
    expect breaks(
      "leavers_have_no_entry",
      "update person set is_active = false, token_hash = null where id = 4",
    )

    expect failure_of("update pair set ended_at = now()") is none
    expect failure_of("delete from entry where person_id in (1, 3)") is none
  })
}

// ## Upgrading

// The six of `scenes.match_six`, as the build before top-ups left them. Mo (1) and then Eve (7)
// have left since the matching. A move had already ended Eve's pair with Oz (8).
const old_rows: Sql = """
  insert into person (name, managers)
    select name, array[]::bigint[]
    from unnest(array['Mo', 'Nia', 'Ann', 'Bob', 'Cat', 'Dan', 'Eve', 'Oz']) name;
  insert into round (year) values (2027);
  insert into entry (year, side, person_id, topics, free_hours, ranking, capacity)
    select 2027, side, id, array[topic], '[\{"day":"mon","from":9,"to":12}]',
      array[]::bigint[], capacity
    from (values
      (1, 'mentor', 'sql', 2), (2, 'mentor', 'hiring', 1), (3, 'employee', 'sql', null),
      (4, 'employee', 'sql', null), (5, 'employee', 'sql', null), (6, 'employee', 'hiring', null),
      (7, 'employee', 'art', null), (8, 'mentor', 'art', 1)) stated (id, side, topic, capacity);
  set constraints all immediate;
  update round set closed_at = '2027-01-04T09:00:00Z', matched_at = '2027-01-04T09:00:05Z';
  insert into pair values
    (2027, 3, 1, null), (2027, 4, 1, null), (2027, 6, 2, null),
    (2027, 7, 8, '2027-02-01T12:00:00Z');
  insert into shortage values (2027, 'sql', 3, 1, 1);
  update person set is_active = false where id in (1, 7)
  """

fn with_upgraded_server(scene: fn()) {
  test_db.run(main.main, Migrations.steps[..23], inserts: [old_rows], scene)
}

test "an upgrade sees off those who had already left, and dates the yearly pairs" {
  with_upgraded_server(() => {
    outcome = read_outcome()
    expect pairs_in(outcome) == ["Ann with Mo", "Bob with Mo", "Dan with Nia", "Eve with Oz"]
    expect running_in(outcome) == ["Dan with Nia"]
    expect unmatched_in(outcome) == ["Ann", "Bob", "Cat"]
    expect shortages_in(outcome) == ["sql 3, 3, 3"]
    expect entrants("mentors") == ["Nia", "Oz"]
    expect entrants("employees") == ["Ann", "Bob", "Cat", "Dan"]

    expect outcome.text_at("pairs.3.ended_at") == "2027-02-01T12:00:00.000Z"
    for at in 0..4 {
      expect outcome.text_at("pairs.{at}.started_at") == "2027-01-04T09:00:05.000Z"
    }

    _ = offer(colleague("Pat"), ["sql"], 2)
    expect new_pairs_in(top_up_now()) == ["Ann with Pat", "Bob with Pat"]
    own = with_new_token("Ann", 3).get("/rounds/2027/matching/me")
    expect pairs_in(own) == ["Ann with Mo", "Ann with Pat"] and running_in(own) == ["Ann with Pat"]
  })
}
