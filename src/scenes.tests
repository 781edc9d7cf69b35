// Steps for the tests that run the real server, beside an empty database.
import json
import keys { FakeKeys }
import sql
import server/db { Schema }
import server/scenarios { Reply, TestClient, as_user, served_routes }
import server/test_db
import ./database
import ./main
import ./outcomes { NamedPair }
import ./shortages { Shortage }
import ./week { Span }

const coordinator_token: Str = "the coordinator's token for tests"

// The test database accepts any client, so its password is empty.
pub fn test_keys() -> FakeKeys {
  FakeKeys.with_keys([("DATABASE_URL", "".bytes), ("COORDINATOR_TOKEN", coordinator_token.bytes)])
}

pub fn with_server(scene: fn()) { test_db.run(main.main, database.Migrations.steps, scene) }

// Commits a plain statement to the server's database, and returns how many rows it changed.
pub fn execute(statement: sql.Statement) -> Int {
  with db.Pool = db.new_pool(), db.Db = test_db.of_scene() { db.execute(statement) }
}

pub fn with_token(name: Str, token: Str) -> TestClient {
  as_user(name).with_header("authorization", "Bearer {token}")
}

pub fn coordinator() -> TestClient { with_token("coordinator", coordinator_token) }

pub fn hire(name: Str, manager_id: Int? = none) -> Int {
  body = json.object().put("name", name).put("manager_id", manager_id).finish()
  coordinator().post("/people", body).int_at("id")
}

pub fn set_manager(id: Int, manager_id: Int?) -> Reply {
  coordinator().patch("/people/{id}", "\{\"manager_id\":{json.encode(manager_id)}}")
}

pub fn dismiss(id: Int) -> Reply { coordinator().patch("/people/{id}", `{"is_active":false}`) }

pub fn with_new_token(name: Str, id: Int) -> TestClient {
  with_token(name, coordinator().post("/people/{id}/token", "").text_at("token"))
}

pub data Colleague { id: Int, client: TestClient }

pub fn colleague(name: Str, manager_id: Int? = none) -> Colleague {
  id = hire(name, manager_id)
  Colleague { id, client: with_new_token(name, id) }
}

pub fn start_round(year: Int = 2027) {
  expect coordinator().post("/rounds", json.object().put("year", year).finish()).status() == 201
}

// Enters as an employee who is free on Monday mornings.
pub fn seek(who: Colleague, goals: [Text], ranking: [Int] = [], year: Int = 2027) -> Reply {
  hours: List<Span> = [Span { day: :mon, from: 9, to: 12 }]
  body = json.object().put("goals", goals).put("free_hours", hours).put("ranking", ranking)
  who.client.put("/rounds/{year}/employees/me", body.finish())
}

// Enters as a mentor who is always free.
pub fn offer(
  who: Colleague,
  expertise: [Text],
  capacity: Int,
  ranking: [Int] = [],
  year: Int = 2027,
) -> Reply {
  body = json.object().put("expertise", expertise).put("capacity", capacity).put("ranking", ranking)
  who.client.put("/rounds/{year}/mentors/me", body.finish())
}

// Returns the names that are listed among 2027's "employees" or "mentors".
pub fn entrants(side: Str) -> List<Text> { names_in(coordinator().get("/rounds/2027/{side}")) }

pub fn read_openings(who: Colleague, year: Int = 2027) -> Reply {
  who.client.get("/rounds/{year}/openings/me")
}

pub fn openings_of(who: Colleague, year: Int = 2027) -> List<Text> {
  names_in(read_openings(who, year))
}

fn names_in(page: Reply) -> List<Text> {
  expect page.status() == 200
  List.filled_by(page.int_at("items.size"), at => page.text_at("items.{at}.name"))
}

pub fn exclude(who: Colleague, id: Int) -> Reply { who.client.put("/me/exclusions/{id}", "") }

pub fn match_now(year: Int = 2027) -> Reply { coordinator().post("/rounds/{year}/matching", "") }

pub fn top_up_now(year: Int = 2027) -> Reply { coordinator().post("/rounds/{year}/top-ups", "") }

pub fn top_up_under(key: Str, year: Int = 2027) -> Reply {
  coordinator().with_header("idempotency-key", key).post("/rounds/{year}/top-ups", "")
}

// Returns the status, and its code if it's a refusal.
pub fn refusal_in(reply: Reply) -> Text {
  if reply.status() < 400 { "{reply.status()}" } else { "{reply.status()} {reply.text_at("code")}" }
}

pub fn new_pairs_in(reply: Reply) -> List<Text> {
  expect reply.status() == 201
  pairs_in(reply, "new_pairs")
}

pub fn pairs_in(reply: Reply, field: Str = "pairs") -> List<Text> {
  List.filled_by(reply.int_at("{field}.size"), at => {
    "{reply.text_at("{field}.{at}.employee")} with {reply.text_at("{field}.{at}.mentor")}"
  })
}

pub fn running_in(reply: Reply) -> List<Text> {
  json.decode<List<NamedPair>>(reply.json_at("pairs"))
    .filter(pair => pair.ended_at is none)
    .map(pair => "{pair.employee} with {pair.mentor}")
}

pub fn end_pair(by: TestClient, employee: Colleague, mentor: Colleague, year: Int = 2027) -> Reply {
  by.delete("/rounds/{year}/pairs/{employee.id}/{mentor.id}")
}

pub fn read_outcome(year: Int = 2027) -> Reply { coordinator().get("/rounds/{year}/matching") }

pub fn unmatched_in(reply: Reply) -> List<Text> {
  List.filled_by(reply.int_at("unmatched.size"), at => reply.text_at("unmatched.{at}.name"))
}

// Each is written as its topic, `wanted_by`, `unserved` and `unmatched`.
pub fn shortages_in(reply: Reply) -> List<Text> {
  json.decode<List<Shortage>>(reply.json_at("shortages"))
    .map(short => "{short.topic} {short.wanted_by}, {short.unserved}, {short.unmatched}")
}

pub data Cast {
  mo: Colleague,
  nia: Colleague,
  ann: Colleague,
  bob: Colleague,
  cat: Colleague,
  dan: Colleague,
}

// Matches 2027, which leaves Cat unmatched and no place free.
pub fn match_six() -> Cast {
  start_round()
  (mo, nia) = (colleague("Mo"), colleague("Nia"))
  (ann, bob, cat, dan) = (colleague("Ann"), colleague("Bob"), colleague("Cat"), colleague("Dan"))
  _ = offer(mo, ["sql"], 2)
  _ = offer(nia, ["hiring"], 1)
  for employee in [ann, bob, cat] { _ = seek(employee, ["sql"]) }
  _ = seek(dan, ["hiring"])
  expect pairs_in(match_now()) == ["Ann with Mo", "Bob with Mo", "Dan with Nia"]
  Cast { mo, nia, ann, bob, cat, dan }
}

pub data Trio { mo: Colleague, ann: Colleague, bob: Colleague }

// Matches 2027, which gives Ann the one place, and leaves Bob waiting.
pub fn match_three() -> Trio {
  start_round()
  (mo, ann, bob) = (colleague("Mo"), colleague("Ann"), colleague("Bob"))
  _ = offer(mo, ["sql"], 1)
  for employee in [ann, bob] { _ = seek(employee, ["sql"]) }
  expect pairs_in(match_now()) == ["Ann with Mo"]
  Trio { mo, ann, bob }
}

// Returns the method of each route, with a path for the round of 2027, for the second person, or
// for the pair in which they mentor the first.
pub fn each_route() -> List<(Text, Text)> {
  served_routes().map(((method, pattern)) => {
    path = pattern.replace(":year", "2027").replace(":id", "2")
    (method, path.replace(":employee_id", "1").replace(":mentor_id", "2"))
  })
}

// Each of a member's routes accepts one of these.
pub const member_bodies: List<Text> = [
  `{"goals":["Go"],"free_hours":[{"day":"mon","from":9,"to":12}]}`,
  `{"expertise":["Go"],"capacity":1}`,
]

// Makes each kind of change that a top-up refuses, and returns the statuses with any codes.
pub fn try_each_change(cast: Cast) -> Set<Text> {
  Cast { mo, nia, ann, cat, dan, .. } = cast
  replies = [
    exclude(ann, nia.id),
    ann.client.delete("/me/exclusions/{nia.id}"),
    seek(ann, ["art"]),
    offer(mo, ["sql"], 3),
    offer(cat, ["art"], 1),
    cat.client.delete("/rounds/2027/mentors/me"),
    end_pair(dan.client, dan, nia),
  ]
  Set.of(replies.map(reply => refusal_in(reply)))
}
