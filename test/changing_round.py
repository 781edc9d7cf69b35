#!/usr/bin/env python3
"""Matches and tops up a full round while the coordinator makes five changes a second."""
import time

from harness import (
    COORDINATOR, EMPLOYEES, MENTORS, amid, as_coordinator, call, new_token, run_sql, serving, timed,
)

LAST = EMPLOYEES + MENTORS
ROUND = "/rounds/2027"

# Everyone has two topics, and there are places for four employees in five.
SEED = f"""
insert into person (id, name, managers)
  select id, 'Person ' || id, array[]::bigint[] from generate_series(1, {LAST}) id;
insert into entry (year, side, person_id, capacity, topics, free_hours, ranking)
  select 2027, case when id <= {MENTORS} then 'mentor' else 'employee' end, id,
    case when id <= {MENTORS} then 4 end, array['a' || id % 40, 'b' || id % 37],
    '[{{"day":"mon","from":9,"to":12}}]', array[]::bigint[]
  from generate_series(1, {LAST}) id;
"""

leavers = iter(range(MENTORS + 1, LAST))


def record_a_leaver():
    return call(COORDINATOR, "PATCH", f"/people/{next(leavers)}", {"is_active": False})[0]


def pairs_made():
    status, outcome = call(COORDINATOR, "GET", f"{ROUND}/matching")
    return [] if status == 404 else outcome["pairs"]


def check_answers_amid(change, route, token):
    def paced(_):
        time.sleep(0.2)
        return change()

    before = len(pairs_made())
    began = time.monotonic()
    (status, reply), [statuses] = amid(
        [paced], lambda: timed(route, lambda: call(COORDINATOR, "POST", f"{ROUND}/{route}"))
    )
    assert time.monotonic() - began < 30 and set(statuses) == {204}, set(statuses)
    if status != 201:
        assert (status, reply["code"]) == (409, "round_changing"), (status, reply)
        assert len(pairs_made()) == before
    assert call(token, "PUT", "/me/exclusions/1")[0] == 204
    return status


def main():
    as_coordinator("POST", "/rounds", {"year": 2027})
    timed("seeding", lambda: run_sql(SEED))
    token = new_token(LAST)
    if check_answers_amid(record_a_leaver, "matching", token) != 201:
        timed("matching", lambda: as_coordinator("POST", f"{ROUND}/matching"))

    pairs = reversed(pairs_made())

    def end_a_pair():
        return call(COORDINATOR, "DELETE", ROUND + "/pairs/{employee_id}/{mentor_id}".format(**next(pairs)))[0]

    for change in [record_a_leaver, end_a_pair]:
        check_answers_amid(change, "top-ups", token)
        as_coordinator("POST", f"{ROUND}/top-ups")

    def record_two_leavers(turn):
        time.sleep(0.45)
        return record_a_leaver() if turn < 2 else 204

    _, [statuses] = amid([record_two_leavers], lambda: as_coordinator("POST", f"{ROUND}/top-ups"))
    assert set(statuses) == {204}


with serving():
    main()
