#!/usr/bin/env python3
"""Matches and tops up a full round while the coordinator makes five changes a second.

The server is then killed during a top-up, and started again.
"""
import time
from concurrent.futures import ThreadPoolExecutor

from harness import (
    COORDINATOR, HOURS, LAST, MENTORS, amid, as_coordinator, call, new_token, seed_full_round,
    serving, timed,
)

ROUND = "/rounds/2027"

leavers = iter(range(MENTORS + 1, LAST))


def record_a_leaver():
    return call(COORDINATOR, "PATCH", f"/people/{next(leavers)}", {"is_active": False})[0]


def end_pair(token, pair):
    return call(token, "DELETE", f"{ROUND}/pairs/{pair['employee_id']}/{pair['mentor_id']}")[0]


def pairs_made():
    status, outcome = call(COORDINATOR, "GET", f"{ROUND}/matching")
    return [] if status == 404 else outcome["pairs"]


def check_answers_amid(change, route, token):
    def paced(_):
        time.sleep(0.2)
        return change()

    before = len(pairs_made())
    began = time.monotonic()
    (status, reply), [statuses] = amid(
        [paced], lambda: timed(route, lambda: call(COORDINATOR, "POST", f"{ROUND}/{route}"))
    )
    assert time.monotonic() - began < 30 and set(statuses) == {204}, set(statuses)
    if status != 201:
        assert (status, reply["code"]) == (409, "round_changing"), (status, reply)
        assert len(pairs_made()) == before
    assert call(token, "PUT", "/me/exclusions/1")[0] == 204
    return status


def match_amid_changes():
    # Everyone has two topics, and there are places for four employees in five.
    seed_full_round(topics="array['a' || id % 40, 'b' || id % 37]", capacity="4")
    token = new_token(LAST)
    if check_answers_amid(record_a_leaver, "matching", token) != 201:
        timed("matching", lambda: as_coordinator("POST", f"{ROUND}/matching"))

    pairs = reversed(pairs_made())
    for change in [record_a_leaver, lambda: end_pair(COORDINATOR, next(pairs))]:
        check_answers_amid(change, "top-ups", token)
        as_coordinator("POST", f"{ROUND}/top-ups")

    def record_two_leavers(turn):
        time.sleep(0.45)
        return record_a_leaver() if turn < 2 else 204

    _, [statuses] = amid([record_two_leavers], lambda: as_coordinator("POST", f"{ROUND}/top-ups"))
    assert set(statuses) == {204}


def top_up():
    return call(COORDINATOR, "POST", f"{ROUND}/top-ups")[0]


def kill_during_a_top_up(server):
    token = new_token(LAST)
    with ThreadPoolExecutor(1) as pool:
        cut_short = pool.submit(top_up)
        while call(token, "PUT", "/me/exclusions/1")[0] == 204:
            assert not cut_short.done()
        server.kill()
        assert cut_short.exception() is not None


def go_on_after_the_crash():
    assert top_up() == 201
    token = new_token(LAST)
    changes = [
        ("PUT", "/me/exclusions/2"),
        ("PUT", f"{ROUND}/employees/me", {"goals": ["art"], "free_hours": HOURS}),
        ("DELETE", "/me/exclusions/2"),
        ("PUT", f"{ROUND}/employees/me", {"goals": ["zen"], "free_hours": HOURS}),
    ]
    assert [call(token, *change)[0] for change in changes] == [204] * 4
    pair = next(pair for pair in pairs_made() if "ended_at" not in pair)
    assert end_pair(new_token(pair["employee_id"]), pair) == 204

    with ThreadPoolExecutor(2) as pool:
        statuses, _ = amid(
            [lambda turn: call(token, *changes[turn % 4])],
            lambda: list(pool.map(lambda _: top_up(), range(2))),
        )
    assert statuses == [201, 201], statuses


with serving() as server:
    match_amid_changes()
    kill_during_a_top_up(server)
with serving():
    go_on_after_the_crash()
