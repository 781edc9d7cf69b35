#!/usr/bin/env python3
"""Matches the largest round that the quotas allow, in the built program.

Everyone has the most topics, hours, ranked people and exclusions, and the longest reporting line.
Nearly every pair is suitable and places are scarce, so most employees apply to every mentor. Most
rows are added by psql, since that would take over a million requests.

With --own-topics, all but one of each person's topics are theirs alone, which makes the largest
outcome. With --top-up, every pair then ends, and everyone waits for a top-up.
slow/largest_outcome.sh runs it with both.
"""
import sys
import time
from collections import Counter
from concurrent.futures import ThreadPoolExecutor

from harness import (
    EMPLOYEES, HOURS, LAST, MENTORS, amid, as_coordinator, call, check_refused_once, new_token,
    run_sql, serving, timed,
)

FORM = {"goals": ["Go"], "free_hours": HOURS}
VACANCIES = 30  # The last employees enter over HTTP.

# TOPIC is SQL for a person's nth topic. The latecomers' topic is a shortage too.
if "--own-topics" in sys.argv:
    # No character takes more bytes in the spelling that topics are compared by (src/stated.tests).
    TOPIC = "lpad((case when n = 1 then 0 else id * 20 + n end)::text, 60, '\U0001D160')"
    SHORTAGES = (EMPLOYEES - VACANCIES) * 19 + 2
else:
    TOPIC = "lpad(((id + n * (id % 60 + 1)) % 61)::text, 60, 't')"
    SHORTAGES = 62

SEED = f"""
insert into person (id, name, manager_id, managers)
  select id, repeat('n', 200), nullif(least(id - 1, 50), 0),
    array(select generate_series(least(id - 1, 50), 1, -1))
  from generate_series(1, {LAST}) id;
select setval('person_id_seq', {LAST});
insert into entry (year, side, person_id, capacity, topics, free_hours, ranking)
  select 2027, case when id <= {MENTORS} then 'mentor' else 'employee' end, id,
    case when id <= {MENTORS} then 1 end,
    array(select {TOPIC} from generate_series(1, 20) n),
    (select jsonb_agg(jsonb_build_object('day', d, 'from', h, 'to', h + 1))
      from unnest('{{mon,tue,wed,thu,fri,sat,sun}}'::text[]) d, generate_series(0, 23) h),
    array(select (id + n * 97) % {LAST} + 1 from generate_series(1, 100) n)
  from generate_series(1, {LAST - VACANCIES}) id;
-- The rule on exclusions is about pairs, and there are none yet. It would triple the seeding's time.
alter table exclusion disable trigger user;
insert into exclusion (person_id, excluded_id)
  select id, (id + n * 89) % {LAST} + 1 from person, generate_series(1, 100) n;
alter table exclusion enable trigger user;
analyze person, entry, exclusion;
"""

START_OVER = """
update pair set ended_at = now();
update entry set capacity = 5, revision = default where side = 'mentor';
"""


def rush_for_the_vacancies():
    ids = [as_coordinator("POST", "/people", {"name": "Late"})["id"] for _ in range(VACANCIES + 10)]
    tokens = [new_token(id) for id in ids]
    with ThreadPoolExecutor(len(tokens)) as pool:
        replies = pool.map(lambda token: call(token, "PUT", "/rounds/2027/employees/me", FORM), tokens)
        statuses = Counter(status for status, _ in replies)
    assert statuses == {204: VACANCIES, 409: 10}, statuses
    return tokens


def match(latecomers):
    def exclude_or_lift(turn):
        time.sleep(0.05)
        method = ["PUT", "DELETE"][turn // len(latecomers) % 2]
        return call(latecomers[turn % len(latecomers)], method, "/me/exclusions/51")[0]

    outcome, [statuses] = amid(
        [exclude_or_lift], lambda: as_coordinator("POST", "/rounds/2027/matching")
    )
    check_refused_once(statuses)

    pairs = [(pair["employee_id"], pair["mentor_id"]) for pair in outcome["pairs"]]

    # The first 50 mentors are above every employee. Each of the others has one place.
    assert sorted(mentor for _, mentor in pairs) == list(range(51, MENTORS + 1))
    assert len(outcome["unmatched"]) == EMPLOYEES - len(pairs)
    assert len(outcome["shortages"]) == SHORTAGES
    return outcome


def top_up(latecomers):
    """Meanwhile people write to another round as fast as they can, which mustn't stop it."""
    as_coordinator("POST", "/rounds", {"year": 2028})

    def enter_next_year(token):
        return lambda _: call(token, "PUT", "/rounds/2028/employees/me", FORM)[0]

    def offer_next_year(token):
        form = {"expertise": ["Go"], "capacity": 1}
        return lambda _: call(token, "PUT", "/rounds/2028/mentors/me", form)[0]

    senders = [enter_next_year(latecomers[0]), *map(offer_next_year, latecomers[1:3])]
    outcome, traffic = amid(senders, lambda: as_coordinator("POST", "/rounds/2027/top-ups"))
    assert all(set(statuses) == {204} for statuses in traffic), [Counter(each) for each in traffic]

    # Each mentor who can be paired has five places, and all of them are wanted.
    taken = Counter(pair["mentor_id"] for pair in outcome["new_pairs"])
    assert taken == {mentor: 5 for mentor in range(51, MENTORS + 1)}
    assert len(outcome["pairs"]) == 6 * len(taken)
    assert len(outcome["unmatched"]) == EMPLOYEES - 5 * len(taken)
    del outcome["new_pairs"]
    return outcome


def main():
    as_coordinator("POST", "/rounds", {"year": 2027})
    timed("seeding", lambda: run_sql(SEED))
    latecomers = timed("entering", rush_for_the_vacancies)
    outcome = timed("matching", lambda: match(latecomers))
    if "--top-up" in sys.argv:
        run_sql(START_OVER)
        outcome = timed("topping up", lambda: top_up(latecomers))
    assert timed("reading", lambda: as_coordinator("GET", "/rounds/2027/matching")) == outcome
    page = timed("listing", lambda: as_coordinator("GET", "/rounds/2027/employees"))
    assert len(page["items"]) == 500
    timed("moving everyone", lambda: as_coordinator("PATCH", "/people/3", {"manager_id": 1}))


with serving():
    main()
