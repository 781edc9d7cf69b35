"""What the scripts share: the built program, calls to it, and its database."""
import json
import os
import subprocess
import threading
import time
import urllib.error
import urllib.request
from concurrent.futures import ThreadPoolExecutor
from contextlib import contextmanager
from itertools import count, groupby

COORDINATOR = "the coordinator's token for tests"
EMPLOYEES, MENTORS = 10_000, 2_000
LAST = EMPLOYEES + MENTORS  # In a full round, the mentors have the first ids.
HOURS = [{"day": "mon", "from": 9, "to": 12}]


def call(token, method, path, body=None):
    request = urllib.request.Request(
        os.environ["URL"] + path,
        data=None if body is None else json.dumps(body).encode(),
        headers={"Authorization": f"Bearer {token}", "Content-Type": "application/json"},
        method=method,
    )
    try:
        reply = urllib.request.urlopen(request, timeout=200)
    except urllib.error.HTTPError as refusal:
        reply = refusal
    return reply.status, json.loads(reply.read() or "null")


def as_coordinator(method, path, body=None):
    status, reply = call(COORDINATOR, method, path, body)
    assert status < 300, (method, path, status, reply)
    return reply


def timed(name, work):
    began = time.monotonic()
    result = work()
    print(f"{name}: {time.monotonic() - began:.1f} s", flush=True)
    return result


def wait_for_server():
    for _ in range(300):
        try:
            return as_coordinator("GET", "/rounds")
        except urllib.error.URLError:
            time.sleep(0.1)
    raise SystemExit("the server didn't start")


@contextmanager
def serving():
    server = subprocess.Popen(
        [os.environ["PROGRAM"]], env={**os.environ, "COORDINATOR_TOKEN": COORDINATOR}
    )
    try:
        wait_for_server()
        yield server
    finally:
        server.terminate()
        server.wait()


def run_sql(statements):
    psql = ["psql", "-X", "-v", "ON_ERROR_STOP=1", "-c", statements, os.environ["DATABASE_URL"]]
    subprocess.run(psql, check=True, stdout=subprocess.DEVNULL)


def seed_full_round(topics, capacity):
    """Opens 2027 and fills both sides, with no managers or rankings, and everyone free at HOURS.

    Each argument is SQL in terms of a person's `id`. The capacity is only used for mentors.
    """
    as_coordinator("POST", "/rounds", {"year": 2027})
    seed = f"""
        insert into person (id, name, managers)
          select id, 'Person ' || id, array[]::bigint[] from generate_series(1, {LAST}) id;
        select setval('person_id_seq', {LAST});
        insert into entry (year, side, person_id, capacity, topics, free_hours, ranking)
          select 2027, case when id <= {MENTORS} then 'mentor' else 'employee' end, id,
            case when id <= {MENTORS} then {capacity} end, {topics},
            '{json.dumps(HOURS)}', array[]::bigint[]
          from generate_series(1, {LAST}) id;
    """
    timed("seeding", lambda: run_sql(seed))


def new_token(id):
    return as_coordinator("POST", f"/people/{id}/token")["token"]


def amid(senders, work):
    """Does the work while each sender is called over and over, with the number of its turn.

    Returns the work's result, and what each sender returned.
    """
    is_done = threading.Event()

    def repeat(send):
        replies = []
        for turn in count():
            if is_done.is_set():
                return replies
            replies.append(send(turn))

    with ThreadPoolExecutor(len(senders)) as pool:
        traffic = [pool.submit(repeat, send) for send in senders]
        try:
            time.sleep(0.3)
            result = work()
        finally:
            is_done.set()
    return result, [replies.result() for replies in traffic]


def check_refused_once(statuses):
    """They're refused for one stretch, and accepted before and after it."""
    stretches = [status for status, _ in groupby(statuses)]
    assert [status for status in stretches if status != 204] == [409], stretches
