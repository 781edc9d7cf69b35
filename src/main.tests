// These tests find every route by themselves, so they cover any that are added later.
import keys
import server/access_test { Customer }
import server/scenarios { anonymous }
import server/two_worlds
import ./scenes {
  colleague, coordinator, exclude, hire, match_now, offer, seek, start_round, test_keys,
  with_server,
}

with scenarios
with Keys, keys.KeyChecks = test_keys()

// Bo would get Mo either way, so the exclusion doesn't change the pairs.
test "no reply tells the excluded person or the coordinator about an exclusion" {
  set_time_limit(5m)
  is_matched = each(false, true)
  two_worlds.run(with_server, worlds => {
    start_round()
    (ann, bo, mo) = (colleague("Ann"), colleague("Bo"), colleague("Mo"))
    _ = worlds.secretly(
      owner: ann.client,
      outsiders: [bo.client, coordinator(), anonymous()],
      () => exclude(ann, bo.id),
    )

    _ = seek(bo, ["Go"], ranking: [ann.id])
    _ = offer(bo, ["Go"], 1, ranking: [ann.id])
    for side in ["employees", "mentors"] { _ = bo.client.delete("/rounds/2027/{side}/me") }

    for mentor in [ann, mo] { _ = offer(mentor, ["Go"], 1) }
    _ = seek(bo, ["Go"], ranking: [mo.id, ann.id])
    if is_matched { _ = match_now() }
  })
}

fn with_open_round(scene: fn()) {
  with_server(() => {
    start_round()
    scene()
  })
}

fn set_up_member(name: Str) -> Customer {
  (member, partner) = (colleague(name), colleague("{name}'s partner"))
  rival = hire("{name}'s rival")
  _ = seek(member, ["{name}'s goal"], ranking: [partner.id, rival])
  _ = offer(member, ["{name}'s skill"], 1, ranking: [partner.id, rival])
  _ = exclude(member, rival)

  year = 2000 + member.id
  start_round(year)
  _ = seek(member, ["Go", "{name}'s goal"], year: year)
  _ = offer(partner, ["Go"], 1, year: year)
  _ = match_now(year)

  Customer {
    people: [member.client],
    staff: [coordinator()],
    staff_only: ["POST PATCH /people/*", "POST /rounds", "/rounds/:year/matching"],
  }
}

test "each route keeps members apart" {
  set_time_limit(5m)
  access_test.run(with_open_round, set_up_member, [
    :shared("GET /people"),
    :shared("GET /rounds"),
    :shared("GET /rounds/:year/employees"),
    :shared("GET /rounds/:year/mentors"),
    // Anyone may be excluded. exclusions.tests checks that these only reach the caller's own list.
    :shared_input("PUT DELETE /me/exclusions/:id", "id"),
    // A round is for everyone.
    :shared_input("/rounds/:year/*", "year"),
    // Anyone may be ranked. The items of a ranking are the inputs that have no name.
    :shared_input("PUT /rounds/:year/*", ""),
  ])
}
