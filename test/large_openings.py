#!/usr/bin/env python3
"""Lists a waiting employee's openings in a full round, before a top-up and throughout it."""
import time
from itertools import groupby

from harness import (
    COORDINATOR, LAST, MENTORS, amid, as_coordinator, call, new_token, run_sql, seed_full_round,
    serving, timed,
)

FULL = 800  # These mentors have ten places each, which go to the first 8,000 employees.
READER = LAST  # No mentor ever knows this employee's topic.

# The other 1,200 mentors have two places each, and a topic that nobody wants yet.
CAPACITY = f"case when id <= {FULL} then 10 else 2 end"
TOPICS = f"""array[
  case when id = {READER} then 'zen' when id between {FULL + 1} and {MENTORS} then 'art'
    else 'sql' end]"""

# A top-up then fills 999 of those mentors, and gives the next one an employee.
WANT_ART = f"""
update entry set topics = array['art'], revision = default
where side = 'employee' and person_id between {MENTORS + 10 * FULL + 1} and {READER - 1}
"""
BEFORE, AFTER = range(FULL + 1, MENTORS + 1), range(FULL + 1000, MENTORS + 1)


def read_page(token, query=""):
    """Returns the page's ids, and its `next`."""
    began = time.monotonic()
    status, page = call(token, "GET", "/rounds/2027/openings/me" + query)
    took = time.monotonic() - began
    assert status == 200 and took < 1, (status, took)
    return [mentor["id"] for mentor in page["items"]], page.get("next")


def read_pages(token):
    ids, after = read_page(token)
    pages = [ids]
    while after is not None:
        ids, after = read_page(token, f"?after={after}")
        pages.append(ids)
    return pages


def main():
    seed_full_round(TOPICS, CAPACITY)
    timed("matching", lambda: as_coordinator("POST", "/rounds/2027/matching"))

    token = new_token(READER)
    pages = timed("listing", lambda: read_pages(token))
    assert [len(page) for page in pages] == [500, 500, 200] and sum(pages, []) == list(BEFORE)

    run_sql(WANT_ART)
    (status, outcome), readers = amid(
        [lambda _: read_page(token)[0]] * 3,
        lambda: timed("topping up", lambda: call(COORDINATOR, "POST", "/rounds/2027/top-ups")),
    )
    assert status == 201 and len(outcome["new_pairs"]) == 1999
    assert read_pages(token) == [list(AFTER)]

    # Each reader saw none of the new pairs, and then all of them.
    for first_pages in readers:
        seen = [page for page, _ in groupby(first_pages)]
        assert seen in ([pages[0]], [pages[0], list(AFTER)])


with serving():
    main()
