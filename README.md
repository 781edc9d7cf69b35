# Mutual Mentor Matching

An HTTP service on Postgres that pairs a company's employees with mentors once a year. It removes unsuitable pairs, completes both sides' rankings by shared topics, and runs deferred acceptance with the employees applying. The coordinator gets the pairs, and the topics for which mentors ran short. NOTES.md has the rules in detail.

## Running it
Postgres 14 or later has to be installed.

    export COORDINATOR_TOKEN=$(openssl rand -hex 16)
    stet build
    kit/bin/with-database tmp/main &

That serves http://127.0.0.1:8080 on a development database. Elsewhere, run the program with DATABASE_URL set, and HOST, PORT and HOSTS (the names that it answers to) as needed.

    call() { curl -s -X "$2" "127.0.0.1:8080$3" -H "Authorization: Bearer $1" --json "${4-}"; }
    call $COORDINATOR_TOKEN POST /people '{"name": "Ann"}'
    call $COORDINATOR_TOKEN POST /people '{"name": "Mo"}'
    ANN=$(call $COORDINATOR_TOKEN POST /people/1/token | cut -d'"' -f4)
    MO=$(call $COORDINATOR_TOKEN POST /people/2/token | cut -d'"' -f4)
    call $COORDINATOR_TOKEN POST /rounds '{"year": 2027}'
    call $MO PUT /rounds/2027/mentors/me '{"expertise": ["SQL"], "capacity": 2}'
    call $ANN PUT /rounds/2027/employees/me '{"goals": ["SQL", "Hiring"], "free_hours": [{"day": "mon", "from": 9, "to": 12}], "ranking": [2]}'
    call $COORDINATOR_TOKEN POST /rounds/2027/matching

The last call answers:

    {"pairs":[{"employee_id":1,"employee":"Ann","mentor_id":2,"mentor":"Mo"}],"unmatched":[],"shortages":[{"topic":"hiring","wanted_by":1,"unserved":1,"unmatched":0}]}

Of the employees who wanted a topic, `unserved` got no mentor who knows it, and `unmatched` got none at all.

## Routes
| Route | Caller | What it does |
|-|-|-|
| `POST /people` | Coordinator | Adds a person: `name`, and optionally `manager_id` |
| `PATCH /people/:id` | Coordinator | Changes `name`, `manager_id` or `is_active` |
| `POST /people/:id/token` | Coordinator | Replaces a person's token |
| `POST /rounds` | Coordinator | Opens the round of a `year` |
| `POST`, `GET /rounds/:year/matching` | Coordinator | Closes and matches the round, or shows its outcome |
| `GET /people`, `GET /rounds` | Either | Lists them |
| `GET /rounds/:year/employees`, `…/mentors` | Either | Lists entrants' names and topics |
| `GET /me` | Person | Shows the caller |
| `PUT`, `GET`, `DELETE /rounds/:year/employees/me` | Person | Their entry: `goals`, `free_hours`, and optionally a `ranking` of ids, best first |
| `PUT`, `GET`, `DELETE /rounds/:year/mentors/me` | Person | Their entry: `expertise`, `capacity`, and optionally `free_hours` and a `ranking` |
| `GET /me/exclusions`; `PUT`, `DELETE /me/exclusions/:id` | Person | The people whom they exclude. A change gets 409 while a matching runs |
| `GET /rounds/:year/matching/me` | Person | Shows their own pairs |
| `GET /healthz` | Anyone | Says that the server is up |

A list has up to 500 `items`. If it has a `next`, pass that as `?after=` for more.

## How sure it is
**Proved,** of every outcome that's handed over to be saved. It's about the entries that were loaded, and the reporting lines and exclusions that the saving transaction reads. src/rules.stet states the rules.
- No suitable employee and mentor both strictly prefer each other to what they were given, counting having no mentor and having a place left.
- Only suitable entrants are paired, which takes a free hour in common. Nobody gets a mentor from the list of those above them, and no pair crosses an exclusion.
- No mentor exceeds their capacity, and nobody has two mentors.
- The shortages are just the topics that ran short, and their numbers agree with the pairs. So exclusions affect them only through the pairs.
- The same people are entered on each side as when the draft was made. If nothing has changed since then, the check before saving passes.

A matching only succeeds once it has handed an outcome over under the year that was asked for, and it only asks for that year's entries. Deferred acceptance is also proved not to loop forever.

**Where the proofs stop.** They don't see SQL, so reading the rows, passing them all to the draft, writing the outcome and showing it are only tested. Which spellings are one topic, and how stored hours are read, is left to the standard library. They don't rule out a panic while drafting, or a matching that starts over until its time runs out. The round then stays closed, and can be matched again.

**Checked on every matching:** nobody is loaded twice on one side.

**Checked by the database at each commit** (src/database.stet):
- Each person's list of those above them follows the reporting line exactly.
- In a pair that hasn't ended, neither person is above the other.
- No mentor has more pairs in a year than their capacity.
- A new pair is of two different people who entered on those sides, and crosses no exclusion. A pair's people never change.
- A closed round's entries aren't added to or changed, and a matched round's aren't deleted. No round is opened or matched again.

**Only tested:**
- The whole way from people's requests to the coordinator's reply, on drawn rounds that a plain model judges (src/company.tests). Some of them change while the matching runs.
- How ties are broken, that the employees get the stable matching that they like best, and the order of the shortages.
- That exclusions stay hidden. Scenes are played with and without one that's plain, mutual, sealed, lifted or the reason why someone is unmatched, and outsiders' replies have to be the same (src/main.tests). How long a reply takes isn't compared. **They aren't hidden from a coordinator who uses people's tokens** (see the first question in NOTES.md).
- On every route, that a token which has just ended is refused, that a person's repeated write stores nothing more, and that nothing which they send during a matching makes it start over.
- Who may see and do everything else, and races and crashes.

The largest round, of 10,000 employees and 2,000 mentors with every list full, takes 12 to 20 seconds and about 560 MB in the program that `stet build` makes (test/largest_round.py). If nearly all of their topics are different and as long as can be, it takes about 30 seconds and 1.5 GB (slow/largest_outcome.sh).
