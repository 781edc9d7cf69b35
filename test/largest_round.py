#!/usr/bin/env python3
"""Matches the largest round that the quotas allow, in the built program.

Everyone has the most topics, hours, ranked people and exclusions, and the longest reporting line.
Nearly every pair is suitable and places are scarce, so most employees apply to every mentor. Most
rows are added by psql, since that would take over a million requests.

With --own-topics, all but one of each person's topics are theirs alone, which makes the largest
outcome. slow/largest_outcome.sh runs that.
"""
import json
import os
import subprocess
import sys
import threading
import time
import urllib.error
import urllib.request
from collections import Counter
from concurrent.futures import ThreadPoolExecutor
from itertools import cycle, groupby, product

COORDINATOR = "the coordinator's token for tests"
EMPLOYEES, MENTORS = 10_000, 2_000
VACANCIES = 30  # The last employees enter over HTTP.

# TOPIC is SQL for a person's nth topic. The latecomers' topic is a shortage too.
if "--own-topics" in sys.argv:
    # No character takes more bytes in the spelling that topics are compared by (src/stated.tests).
    TOPIC = "lpad((case when n = 1 then 0 else id * 20 + n end)::text, 60, '\U0001D160')"
    SHORTAGES = (EMPLOYEES - VACANCIES) * 19 + 2
else:
    TOPIC = "lpad(((id + n * (id % 60 + 1)) % 61)::text, 60, 't')"
    SHORTAGES = 62

SEED = f"""
insert into person (id, name, manager_id, managers)
  select id, repeat('n', 200), nullif(least(id - 1, 50), 0),
    array(select generate_series(least(id - 1, 50), 1, -1))
  from generate_series(1, {EMPLOYEES + MENTORS}) id;
select setval('person_id_seq', {EMPLOYEES + MENTORS});
insert into entry (year, side, person_id, capacity, topics, free_hours, ranking)
  select 2027, case when id <= {MENTORS} then 'mentor' else 'employee' end, id,
    case when id <= {MENTORS} then 1 end,
    array(select {TOPIC} from generate_series(1, 20) n),
    (select jsonb_agg(jsonb_build_object('day', d, 'from', h, 'to', h + 1))
      from unnest('{{mon,tue,wed,thu,fri,sat,sun}}'::text[]) d, generate_series(0, 23) h),
    array(select (id + n * 97) % {EMPLOYEES + MENTORS} + 1 from generate_series(1, 100) n)
  from generate_series(1, {EMPLOYEES + MENTORS - VACANCIES}) id;
-- The rule on exclusions is about pairs, and there are none yet. It would triple the seeding's time.
alter table exclusion disable trigger user;
insert into exclusion (person_id, excluded_id)
  select id, (id + n * 89) % {EMPLOYEES + MENTORS} + 1 from person, generate_series(1, 100) n;
alter table exclusion enable trigger user;
analyze person, entry, exclusion;
"""


def call(token, method, path, body=None):
    request = urllib.request.Request(
        os.environ["URL"] + path,
        data=None if body is None else json.dumps(body).encode(),
        headers={"Authorization": f"Bearer {token}", "Content-Type": "application/json"},
        method=method,
    )
    try:
        reply = urllib.request.urlopen(request, timeout=200)
    except urllib.error.HTTPError as refusal:
        reply = refusal
    return reply.status, json.loads(reply.read() or "null")


def as_coordinator(method, path, body=None):
    status, reply = call(COORDINATOR, method, path, body)
    assert status < 300, (method, path, status, reply)
    return reply


def timed(name, work):
    began = time.monotonic()
    result = work()
    print(f"{name}: {time.monotonic() - began:.1f} s", flush=True)
    return result


def wait_for_server():
    for _ in range(300):
        try:
            return as_coordinator("GET", "/rounds")
        except urllib.error.URLError:
            time.sleep(0.1)
    raise SystemExit("the server didn't start")


def seed():
    psql = ["psql", "-X", "-v", "ON_ERROR_STOP=1", "-c", SEED, os.environ["DATABASE_URL"]]
    subprocess.run(psql, check=True, stdout=subprocess.DEVNULL)


def rush_for_the_vacancies():
    ids = [as_coordinator("POST", "/people", {"name": "Late"})["id"] for _ in range(VACANCIES + 10)]
    tokens = [as_coordinator("POST", f"/people/{id}/token")["token"] for id in ids]
    form = {"goals": ["Go"], "free_hours": [{"day": "mon", "from": 9, "to": 12}]}
    with ThreadPoolExecutor(len(tokens)) as pool:
        replies = pool.map(lambda token: call(token, "PUT", "/rounds/2027/employees/me", form), tokens)
        statuses = Counter(status for status, _ in replies)
    assert statuses == {204: VACANCIES, 409: 10}, statuses
    return tokens


def keep_excluding(tokens, is_done):
    """Adds and lifts exclusions by turns, and returns the statuses."""
    statuses = []
    for method, token in cycle(product(["PUT", "DELETE"], tokens)):
        if is_done.wait(0.05):
            return statuses
        statuses.append(call(token, method, "/me/exclusions/51")[0])


def match(latecomers):
    is_done = threading.Event()
    with ThreadPoolExecutor(1) as pool:
        traffic = pool.submit(keep_excluding, latecomers, is_done)
        try:
            outcome = as_coordinator("POST", "/rounds/2027/matching")
        finally:
            is_done.set()

    # They're refused for one stretch, and accepted before and after it.
    stretches = [status for status, _ in groupby(traffic.result())]
    assert [status for status in stretches if status != 204] == [409], stretches

    pairs = [(pair["employee_id"], pair["mentor_id"]) for pair in outcome["pairs"]]

    # The first 50 mentors are above every employee. Each of the others has one place.
    assert sorted(mentor for _, mentor in pairs) == list(range(51, MENTORS + 1))
    assert len(outcome["unmatched"]) == EMPLOYEES - len(pairs)
    assert len(outcome["shortages"]) == SHORTAGES
    return outcome


def main():
    server = subprocess.Popen(
        [os.environ["PROGRAM"]], env={**os.environ, "COORDINATOR_TOKEN": COORDINATOR}
    )
    try:
        wait_for_server()
        as_coordinator("POST", "/rounds", {"year": 2027})
        timed("seeding", seed)
        latecomers = timed("entering", rush_for_the_vacancies)
        outcome = timed("matching", lambda: match(latecomers))
        assert timed("reading", lambda: as_coordinator("GET", "/rounds/2027/matching")) == outcome
        page = timed("listing", lambda: as_coordinator("GET", "/rounds/2027/employees"))
        assert len(page["items"]) == 500
        timed("moving everyone", lambda: as_coordinator("PATCH", "/people/3", {"manager_id": 1}))
    finally:
        server.terminate()
        server.wait()


main()
