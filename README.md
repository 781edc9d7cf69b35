# Mutual Mentor Matching

An HTTP service on Postgres that pairs a company's employees with mentors once a year. It removes unsuitable pairs, completes both sides' rankings by shared topics, and runs deferred acceptance with the employees applying. The coordinator gets the pairs, and the topics for which mentors ran short. Between rounds, pairs can end, people can enter late, and a top-up matches those who are waiting to the places that are free. Someone who is waiting can list their openings: the mentors whom they could still get. NOTES.md has the rules in detail.

## Running it
Postgres 14 or later has to be installed.

    export COORDINATOR_TOKEN=$(openssl rand -hex 16)
    stet build
    kit/bin/with-database tmp/main &

That serves http://127.0.0.1:8080 on a development database. Elsewhere, run the program with DATABASE_URL set, and HOST, PORT and HOSTS (the names that it answers to) as needed. To upgrade from a build that has no top-ups, stop it first. It won't start again on the upgraded database.

    call() { curl -s -X "$2" "127.0.0.1:8080$3" -H "Authorization: Bearer $1" --json "${4-}"; }
    call $COORDINATOR_TOKEN POST /people '{"name": "Ann"}'
    call $COORDINATOR_TOKEN POST /people '{"name": "Mo"}'
    ANN=$(call $COORDINATOR_TOKEN POST /people/1/token | cut -d'"' -f4)
    MO=$(call $COORDINATOR_TOKEN POST /people/2/token | cut -d'"' -f4)
    call $COORDINATOR_TOKEN POST /rounds '{"year": 2027}'
    call $MO PUT /rounds/2027/mentors/me '{"expertise": ["SQL"], "capacity": 2}'
    call $ANN PUT /rounds/2027/employees/me '{"goals": ["SQL", "Hiring"], "free_hours": [{"day": "mon", "from": 9, "to": 12}], "ranking": [2]}'
    call $COORDINATOR_TOKEN POST /rounds/2027/matching

The last call answers:

    {"pairs":[{"employee_id":1,"employee":"Ann","mentor_id":2,"mentor":"Mo","started_at":"2027-01-07T09:00:00.000Z"}],"unmatched":[],"shortages":[{"topic":"hiring","wanted_by":1,"unserved":1,"unmatched":0}]}

Of the employees who wanted a topic, `unserved` have no mentor who knows it, and `unmatched` have none at all. A pair that has ended also has an `ended_at`.

## Routes
| Route | Caller | What it does |
|-|-|-|
| `POST /people` | Coordinator | Adds a person: `name`, and optionally `manager_id` |
| `PATCH /people/:id` | Coordinator | Changes `name`, `manager_id` or `is_active` |
| `POST /people/:id/token` | Coordinator | Replaces a person's token |
| `POST /rounds` | Coordinator | Opens the round of a `year` |
| `POST`, `GET /rounds/:year/matching` | Coordinator | Closes and matches the round, or shows its outcome as it now stands |
| `POST /rounds/:year/top-ups` | Coordinator | Matches a matched round's waiting employees to its free places. The reply is the outcome, with `new_pairs` |
| `DELETE /rounds/:year/pairs/:employee_id/:mentor_id` | Coordinator, or one of its people | Ends a pair |
| `GET /people`, `GET /rounds` | Either | Lists them |
| `GET /rounds/:year/employees`, `…/mentors` | Either | Lists entrants' names and topics |
| `GET /me` | Person | Shows the caller |
| `PUT`, `GET`, `DELETE /rounds/:year/employees/me` | Person | Their entry: `goals`, `free_hours`, and optionally a `ranking` of ids, best first |
| `PUT`, `GET`, `DELETE /rounds/:year/mentors/me` | Person | Their entry: `expertise`, `capacity`, and optionally `free_hours` and a `ranking` |
| `GET /me/exclusions`; `PUT`, `DELETE /me/exclusions/:id` | Person | The people whom they exclude. A change gets 409 while a matching runs |
| `GET /rounds/:year/matching/me` | Person | Shows their own pairs, including those that have ended |
| `GET /rounds/:year/openings/me` | Person who is waiting | Lists their openings, in the form of `…/mentors`. Other people get 409 `not_waiting`, or `not_matched` before the matching |
| `GET /healthz` | Anyone | Says that the server is up |

A matched round still takes entries. While a top-up runs, people's changes to its round's entries and pairs get 409. While a later year's round has a running pair, a round's top-ups and openings get 409 `later_round`, and so does a top-up that was already under way.

Send a top-up with an `idempotency-key` header, so that it's safe to repeat after a lost reply. For a day, a repeat makes no pairs and gets 201, with the outcome as it stands and the first one's pairs as `new_pairs`. That key on another year's top-up gets 409 `key_reused`. A repeat of one that wasn't saved runs afresh.

A matching or a top-up starts over if the round changes under it, as when the coordinator records an entrant as a leaver, ends one of its pairs, moves an entrant or makes pairs in another top-up. **It gives up if that happens on four tries in a row,** with 409 `round_changing` and no pairs made. That takes at least three changes by the coordinator, each during a different try, since other people's can only spoil the first. If a later top-up is saved meanwhile, the count begins again. Run it again once the changes have stopped. A round stays closed if its yearly matching gives up.

Topics are the same if they differ only in these ways:
- In case, or in whether an accented letter is one character or two.
- In the invisible U+00AD, U+200B, U+2060 and U+FEFF, which are left out.
- In whitespace. Any run of it then counts as one space, or none at the ends.
- In `‘` or `’` for `'`, and `İ` for `i`.

**Nothing else is merged,** so `café` and `cafe` are two topics, as are `data base` and `database`, or `IŞIK` and `ışık`. A topic with nothing left gets 400. Entries show topics as typed, and shortages show them as compared, in lower case.

Three things may surprise people:
- **Excluding one's mentor doesn't end the pair.** It has to be ended as well.
- **Only an exclusion keeps two people apart in later years.** A pair that has ended can be made again in another round.
- **Undoing a move or a leaving restores no pair,** and a top-up of that round won't make it again.

Openings are the mentors who have a place free, whatever their topics and hours. They leave out the caller's reporting line, anyone whose pair with the caller has ended in that round, and those in `GET /me/exclusions`. They reserve nothing. **A listed mentor may still be out of reach,** since leaving one out for any other exclusion would give it away.

A list has up to 500 `items`. If it has a `next`, pass that as `?after=` for more.

## How sure it is
A matching, whether yearly or a top-up, first works out a *draft* of its pairs and shortages. It then reads the round again, checks that the draft still holds, and saves it.

**Proved,** of every draft that goes on to be saved (src/rules.stet states the rules):
- No waiting employee and suitable mentor would both rather have each other than what this matching gave them. Any suitable partner is better than no mentor or an empty place, and a tie isn't a preference. A top-up only gives out free places, so a mentor may still prefer someone who is waiting to an employee whom they already had.
- Each new pair is suitable. The two have a free hour in common, and share a topic unless the employee ranked the mentor. Neither is above the other or has excluded the other, and they have no ended pair in that round.
- Counting the running pairs, no mentor exceeds their capacity, and nobody is given a second mentor in that round.
- The shortages are just the topics that ran short, with the right numbers. A topic ran short if someone who wants it has no mentor, for whatever reason. It also did if their mentor doesn't know it, and no mentor who does has a place left.

**Also proved:**
- The check before saving fails if an entry has been added or withdrawn since the draft began, or has a new revision, which the database requires of every change. It passes if nothing has changed.
- A matching only asks for the entries of the year that was requested, and only succeeds once it has sent a draft to be saved under that year. The exception is a repeated top-up, which has to have found the first one's pairs under that year.
- Deferred acceptance can't loop forever.

**Where the proofs stop.** They don't see SQL. They take as given the entries that the draft gets, and the reporting lines, exclusions and pairs that are read just before saving. So reading all of those correctly, writing the outcome and showing it are only tested. An outcome that's read later gets its shortages from the same proved code. Which spellings are one topic is only tested, with every character and with drawn spellings. The standard library reads the stored hours. Nothing proves that a matching succeeds: it could panic, give up or run out of time. It then makes no pairs, and can be run again.

**Checked on every matching:** nobody is loaded twice on one side, and no mentor is already over their capacity.

**Checked by the database at each commit** (src/database.stet):
- Each person's list of those above them follows the reporting line exactly.
- In a running pair, neither person is above the other.
- In a round, no mentor has more running pairs than their capacity, and no employee has two.
- A new pair is of two different people who entered on those sides, and crosses no exclusion. They have no ended pair in that round, in either role.
- A top-up's new pair isn't in an earlier round than any running pair.
- A pair's people and its start never change, and nor does its end once it has one.
- An entry isn't deleted while it has a running pair, and gets a new revision whenever it changes. Someone who has left has none.
- A round's entries aren't added to or changed while it's closed and not yet matched. No round is opened or matched again.

**Only tested:**
- The whole way from people's requests to the coordinator's reply, on drawn rounds and top-ups that a plain model judges (src/company.tests). Some of them change while the matching runs.
- That a top-up ends no pair, and is saved whole or not at all. If the reply to its commit is lost, it can get a 500 though it was saved. The outcome then shows its pairs, and so does a repeat under its key.
- That one key makes pairs at most once a day, when top-ups overlap, fail or are drawn.
- How ties are broken, that the employees get the stable matching that they like best, and the order of the pairs and the shortages.
- That exclusions stay hidden. Scenes are played with and without one that's plain, mutual, sealed, lifted or the reason why someone is unmatched, and outsiders' replies have to be the same (src/main.tests). How long a reply takes isn't compared. **Someone can still work an exclusion out from its effect,** as when they rank one of their openings, offer every hour, and a top-up leaves them waiting and that place free. **Exclusions aren't hidden from a coordinator who uses people's tokens,** and the coordinator is trusted not to.
- On every route, that a token which has just ended is refused, that a person's repeated write stores nothing more, and that nothing which they send during a matching or a top-up makes it start over.
- Which mentors are someone's openings, including that each has a place free and is outside their reporting line. The plain model judges those too. That reading them doesn't make a top-up start over is also tested, and the compiler checks that their route saves nothing.
- When a matching gives up, and that people's own changes can't make it. That one which has given up refuses no more changes, and nor does one that crashed once a later one is saved.
- That a later round's running pair gets a round's top-ups and openings refused.
- Who may end a pair, what a top-up refuses while it runs, and what an upgrade does for those who had left.
- Who may see and do everything else, and races and crashes.

The largest round, of 10,000 employees and 2,000 mentors with every list full, takes 12 to 20 seconds and about 650 MB in the program that `stet build` makes (test/largest_round.py). A top-up of everyone takes about as long, and reading the outcome takes half a second. If nearly all of their topics are different and as long as can be, matching or topping up takes 25 to 40 seconds and 1.5 GB, and reading takes 10 seconds (slow/largest_outcome.sh). An ordinary top-up of a full round, after 200 of its mentors have left, takes about a second (test/large_top_up.py). Amid five leavers a second, a full round's matching or top-up gives up in a few seconds (test/changing_round.py), and the largest round's in 60 to 80. A page of openings takes under a tenth of a second, and under a second during a top-up (test/large_openings.py).
