#!/usr/bin/env python3
"""Tops up a full round that 200 mentors have left, while one employee keeps changing their mind."""
from collections import Counter
from itertools import takewhile

from harness import (
    HOURS, LAST, MENTORS, amid, as_coordinator, call, check_refused_once, new_token,
    seed_full_round, serving, timed,
)

LEAVERS = range(1, 201)
FIDGET = LAST  # No mentor knows this employee's topic yet.
TOPICS = f"case when id = {FIDGET} then array['none'] else array['any', (id % 40)::text] end"


def add_mentor(expertise, capacity):
    id = as_coordinator("POST", "/people", {"name": "Late"})["id"]
    form = {"expertise": expertise, "capacity": capacity}
    assert call(new_token(id), "PUT", "/rounds/2027/mentors/me", form)[0] == 204
    return id


def see_off_leavers():
    for id in LEAVERS:
        as_coordinator("PATCH", f"/people/{id}", {"is_active": False})


def running_in(outcome):
    return [pair for pair in outcome["pairs"] if "ended_at" not in pair]


def main():
    # There's one place to spare, so the leavers' employees have to wait for new mentors.
    seed_full_round(TOPICS, capacity="5")
    yearly = timed("matching", lambda: as_coordinator("POST", "/rounds/2027/matching"))
    assert [person["id"] for person in yearly["unmatched"]] == [FIDGET]

    timed("leaving", see_off_leavers)
    before = as_coordinator("GET", "/rounds/2027/matching")
    assert running_in(before) == [pair for pair in yearly["pairs"] if pair["mentor_id"] not in LEAVERS]

    add_mentor(["any"], 600)
    art, other_art, zen = add_mentor(["art"], 1), add_mentor(["art"], 1), add_mentor(["zen"], 1)

    # Each change, and the mentor whom it would lead to.
    entry = "/rounds/2027/employees/me"
    changes = [
        ("PUT", entry, {"goals": ["art"], "free_hours": HOURS}, art),
        ("PUT", f"/me/exclusions/{art}", None, other_art),
        ("PUT", entry, {"goals": ["zen"], "free_hours": HOURS}, zen),
        ("PUT", entry, {"goals": ["art"], "free_hours": HOURS}, other_art),
        ("DELETE", f"/me/exclusions/{art}", None, art),
        ("PUT", entry, {"goals": ["zen"], "free_hours": HOURS}, zen),
    ]
    token = new_token(FIDGET)
    outcome, [statuses] = amid(
        [lambda turn: call(token, *changes[turn % len(changes)][:3])[0]],
        lambda: timed("topping up", lambda: as_coordinator("POST", "/rounds/2027/top-ups")),
    )

    check_refused_once(statuses)
    accepted = len(list(takewhile(lambda status: status == 204, statuses)))
    new_pairs = outcome.pop("new_pairs")
    assert accepted > 0 and new_pairs[-1]["employee_id"] == FIDGET
    assert new_pairs[-1]["mentor_id"] == changes[(accepted - 1) % len(changes)][3]

    # The 600 new places are taken, and so is the one that was left over if its mentor has stayed.
    spare = 5 * (MENTORS - len(LEAVERS)) - len(running_in(before))
    assert len(new_pairs) == 600 + spare + 1
    assert [pair for pair in outcome["pairs"] if pair not in new_pairs] == before["pairs"]
    assert max(Counter(pair["employee_id"] for pair in running_in(outcome)).values()) == 1

    read = timed("reading", lambda: as_coordinator("GET", "/rounds/2027/matching"))
    assert (read["pairs"], read["unmatched"]) == (outcome["pairs"], outcome["unmatched"])


with serving():
    main()
