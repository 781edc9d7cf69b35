// Keeps src/schema.sql true to the migrations.
import keys
import sql
import server/db { Schema }
import server/scenarios
import server/test_db
import ./database { Migrations }
import ./main
import ./scenes { test_keys, with_server }

with scenarios
with Keys, keys.KeyChecks = test_keys()

const schema: Sql = embed "schema.sql"
const schema_text: Str = embed "schema.sql"

// The migrations then start from nothing, beside the file's tables.
const move_aside: Sql = "alter schema public rename to described; create schema public"

// Each column, constraint and index of the app's tables, with the name of its schema.
const parts: Sql = """
  select schema_name, replace(table_name || ': ' || part, schema_name || '.', '')
  from (
    select table_schema::text, table_name::text,
      concat_ws(' ', ordinal_position, column_name, udt_name, is_nullable, column_default)
    from information_schema.columns
    union all
    select connamespace::regnamespace::text, relname, conname || ' ' || pg_get_constraintdef(c.oid)
    from pg_constraint c join pg_class on pg_class.oid = conrelid where contype <> 't'
    union all
    select schemaname, tablename, indexdef from pg_indexes) found (schema_name, table_name, part)
  where table_name <> 'acted_once' and not starts_with(table_name, 'st_')
  """

fn parts_in(schema_name: Str) -> Set<Text> {
  Set.of(test_db.rows(parts).filter(row => row[0] == schema_name).filter_map(row => row[1]))
}

test "schema.sql has just the columns, constraints and indexes that the migrations leave" {
  test_db.run(main.main, Migrations.steps, existing: [schema, move_aside], () => {
    (described, migrated) = (parts_in("described"), parts_in("public"))
    expect described.size > 0
    expect described.difference(migrated).keys() == []
      and migrated.difference(described).keys() == []
  })
}

fn rule_named_in(line: Str) -> Text? {
  (name, _) = (try line.strip_prefix("-- Rule ")).cut(':')
  name
}

// The library keeps each rule in a function that's named after it.
test "schema.sql names just the rules that the migrations leave" {
  with_server(() => {
    live = test_db.rows("select substring(proname from '^st_rule_(.*)') from pg_proc")
      .filter_map(row => row[0])
    named = schema_text.lines().filter_map(line => rule_named_in(line))
    expect named.sorted() == live.sorted()
  })
}
