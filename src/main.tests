// These tests find every route by themselves, so they cover any that are added later.
import keys
import tasks
import server/access_test { Customer }
import server/scenarios { anonymous }
import server/test_db
import server/two_worlds
import ./scenes {
  Colleague, colleague, coordinator, dismiss, each_route, end_pair, exclude, execute, hire,
  match_now, member_bodies, offer, openings_of, pairs_in, read_openings, seek, start_round,
  test_keys, with_new_token, with_server, with_token,
}

with scenarios
with Keys, keys.KeyChecks = test_keys()

// two_worlds can't make up a withdrawal that succeeds, so each scene has to send its own.
fn enter_and_withdraw(who: Colleague, ranking: [Int]) {
  _ = seek(who, ["Go"], ranking)
  _ = offer(who, ["Go"], 1, ranking)
  for side in ["employees", "mentors"] {
    expect who.client.delete("/rounds/2027/{side}/me").status() == 204
  }
}

// Bo would get Mo either way, so the exclusion doesn't change the pairs.
test "no reply tells the excluded person or the coordinator about an exclusion" {
  set_time_limit(5m)
  is_matched = each(false, true)
  two_worlds.run(with_server, worlds => {
    start_round()
    (ann, bo, mo) = (colleague("Ann"), colleague("Bo"), colleague("Mo"))
    _ = worlds.secretly(
      owner: ann.client,
      outsiders: [bo.client, coordinator(), anonymous()],
      () => exclude(ann, bo.id),
    )

    enter_and_withdraw(bo, ranking: [ann.id])
    for mentor in [ann, mo] { _ = offer(mentor, ["Go"], 1) }
    _ = seek(bo, ["Go"], ranking: [mo.id, ann.id])
    if is_matched { _ = match_now() }
  })
}

test "someone can't tell whether those whom they exclude have excluded them" {
  set_time_limit(5m)
  two_worlds.run(with_server, worlds => {
    (ann, bo, cy) = (colleague("Ann"), colleague("Bo"), hire("Cy"))
    _ = worlds.secretly(owner: ann.client, outsiders: [bo.client], () => exclude(ann, bo.id))

    for id in [ann.id, cy] { _ = exclude(bo, id) }
    _ = bo.client.get("/me/exclusions")
    _ = bo.client.delete("/me/exclusions/{ann.id}")
    _ = exclude(bo, ann.id)

    start_round()
    enter_and_withdraw(bo, ranking: [ann.id])
    _ = offer(ann, ["Go"], 1)
    _ = seek(bo, ["Go"], ranking: [ann.id])
    _ = match_now()
  })
}

// Outsiders are named before a token is made, so this swaps Ann's new one for one that's known.
fn renew_to_known_token(ann: Colleague) {
  _ = with_new_token("Ann", ann.id)
  _ = execute("update person set token_hash = sha256('known in advance') where id = {ann.id}")
}

// The coordinator has seen the new token, so whoever has that is an outsider.
test "no reply tells a new token, or anyone else, about a sealed exclusion" {
  set_time_limit(5m)
  excludes_again = each(false, true)
  two_worlds.run(with_server, worlds => {
    start_round()
    (ann, bo) = (colleague("Ann"), colleague("Bo"))
    renewed = Colleague { id: ann.id, client: with_token("Ann's new token", "known in advance") }
    _ = worlds.secretly(
      owner: ann.client,
      outsiders: [renewed.client, bo.client, coordinator()],
      () => exclude(ann, bo.id),
    )

    _ = ann.client.get("/me/exclusions")
    renew_to_known_token(ann)

    enter_and_withdraw(renewed, ranking: [bo.id])
    _ = renewed.client.get("/me/exclusions")
    if excludes_again { _ = exclude(renewed, bo.id) }
  })
}

// Each of them waits, and has a place free for a topic that the other doesn't want.
test "openings tell neither the excluded person nor a new token about an exclusion" {
  set_time_limit(5m)
  two_worlds.run(with_server, worlds => {
    start_round()
    (ann, bo) = (colleague("Ann"), colleague("Bo"))
    renewed = Colleague { id: ann.id, client: with_token("Ann's new token", "known in advance") }
    for who in [ann, bo] {
      enter_and_withdraw(who, ranking: [])
      _ = seek(who, ["Art"])
      _ = offer(who, ["Zen"], 1)
    }

    _ = match_now()
    _ = worlds.secretly(
      owner: ann.client,
      outsiders: [renewed.client, bo.client],
      () => exclude(ann, bo.id),
    )

    _ = read_openings(ann)
    expect openings_of(bo) == ["Ann"]
    renew_to_known_token(ann)
    expect openings_of(renewed) == ["Bo"]
  })
}

// The pair shows that Ann doesn't exclude Bo now. Nothing may show that she once did.
test "a lifted exclusion leaves no trace, even in a matching" {
  set_time_limit(5m)
  two_worlds.run(with_server, worlds => {
    start_round()
    (ann, bo) = (colleague("Ann"), colleague("Bo"))
    _ = worlds.secretly(
      owner: ann.client,
      outsiders: [bo.client, coordinator()],
      () => exclude(ann, bo.id),
    )

    _ = ann.client.get("/me/exclusions")
    enter_and_withdraw(bo, ranking: [ann.id])
    _ = offer(ann, ["Go"], 1)
    _ = seek(bo, ["Go"])
    _ = ann.client.delete("/me/exclusions/{bo.id}")
    expect pairs_in(match_now()) == ["Bo with Ann"]
  })
}

test "someone who is unmatched can't tell an exclusion from hours that don't fit" {
  set_time_limit(5m)
  two_worlds.run(with_server, worlds => {
    start_round()
    (ann, bo) = (colleague("Ann"), colleague("Bo"))
    _ = offer(ann, ["Go"], 1)
    sundays = `{"expertise":["Go"],"capacity":1,"free_hours":[{"day":"sun","from":9,"to":12}]}`
    _ = worlds.secretly_either(
      owner: ann.client,
      outsiders: [bo.client, coordinator()],
      () => exclude(ann, bo.id),
      () => ann.client.put("/rounds/2027/mentors/me", sundays),
    )

    enter_and_withdraw(bo, ranking: [ann.id])
    _ = seek(bo, ["Go"], ranking: [ann.id])
    expect pairs_in(match_now()) == []
  })
}

fn with_open_round(scene: fn()) {
  with_server(() => {
    start_round()
    scene()
  })
}

fn set_up_member(name: Str) -> Customer {
  (member, partner) = (colleague(name), colleague("{name}'s partner"))
  rival = hire("{name}'s rival")
  _ = seek(member, ["{name}'s goal"], ranking: [partner.id, rival])
  _ = offer(member, ["{name}'s skill"], 1, ranking: [partner.id, rival])
  _ = exclude(member, rival)

  year = 2000 + member.id
  start_round(year)
  _ = seek(member, ["Go", "{name}'s goal"], year: year)
  _ = offer(partner, ["Go"], 1, year: year)
  _ = match_now(year)
  _ = end_pair(member.client, member, partner, year)

  Customer {
    people: [member.client],
    staff: [coordinator()],
    staff_only: [
      "POST PATCH /people/*",
      "POST /rounds",
      "/rounds/:year/matching",
      "/rounds/:year/top-ups",
    ],
  }
}

test "each route keeps members apart" {
  set_time_limit(5m)
  access_test.run(with_open_round, set_up_member, [
    :shared("GET /people"),
    :shared("GET /rounds"),
    :shared("GET /rounds/:year/employees"),
    :shared("GET /rounds/:year/mentors"),
    :shared("GET /rounds/:year/openings/me"),  // Its items are some of that list's.
    // Anyone may be excluded. exclusions.tests checks that these only reach the caller's own list.
    :shared_input("PUT DELETE /me/exclusions/:id", "id"),
    // A round is for everyone.
    :shared_input("/rounds/:year/*", "year"),
    // Anyone may be ranked. The items of a ranking are the inputs that have no name.
    :shared_input("PUT /rounds/:year/*", ""),
  ])
}

test "on every route, a token that ends while its request is on its way counts as no token" {
  with_open_round(() => {
    ann = colleague("Ann")
    _ = hire("Bo")
    allowed =
      each_route().filter(((method, path)) => ann.client.call(method, path, `{}`).status() != 403)
    has_left = each(false, true)
    (statuses, _) = tasks.all(
      () => tasks.map(allowed, ((method, path)) => {
        ann.client.with_slow_body(2s).call(method, path, `{}`).status()
      }),
      () => {
        _ = tasks.sleep(1s)
        if has_left { _ = dismiss(ann.id) } else { _ = with_new_token("Ann", ann.id) }
      },
    )

    expect statuses.has(401)
    expect statuses
      == allowed.map(((method, path)) => anonymous().call(method, path, `{}`).status())
  })
}

// This includes the library's tables.
fn count_all_rows() -> Text? {
  test_db.rows("""
    select sum(substring(
      query_to_xml(format('select count(*) from %I', tablename), false, true, '')::text,
      '<count>([0-9]+)')::int)
    from pg_tables where schemaname = 'public'
    """)[0][0]
}

// Has a member make each write that they may, under new idempotency keys. A route that needs
// another kind of body fails this until that's in `member_bodies`.
fn make_every_write(who: Colleague, turn: Int) {
  for at, (method, this_year) in each_route() {
    if method == "GET" { continue }
    path = this_year.replace("2027/pairs", "2026/pairs")  // An open round has no pairs.
    client = who.client.with_header("idempotency-key", "{turn}-{at}")
    expect member_bodies.any(body => client.call(method, path, body).status() is 200..=299 | 403)
  }
}

test "on every route, a member who repeats a write stores nothing more" {
  with_open_round(() => {
    ann = colleague("Ann")
    start_round(2026)
    _ = seek(ann, ["Go"], year: 2026)
    _ = offer(colleague("Bo"), ["Go"], 1, year: 2026)
    _ = match_now(2026)
    make_every_write(ann, 1)
    before = count_all_rows()
    make_every_write(ann, 2)
    expect count_all_rows() == before
  })
}
