# Mutual Mentor Matching

This is an HTTP service on Postgres that pairs a company's employees with mentors once a year. Employees state their goals and free hours, mentors state their expertise and capacity, and both can rank or privately exclude people. The service finds a stable matching: no employee and suitable mentor would both rather have each other than what they were given. Nobody is paired within their own reporting line. The coordinator, who runs the scheme, gets the pairs and the topics for which mentors ran short.

## Try it
You need Stet, Postgres 14 or later, curl 7.82 or later and openssl. Paste this into a shell at the top of the project. It builds the server, starts it on a new database, matches two people and stops it again.

    export COORDINATOR_TOKEN=$(openssl rand -hex 16)
    stet build
    DATA=$(mktemp -d) kit/bin/with-database tmp/main &
    SERVER=$!
    curl -s -o /dev/null --retry 60 --retry-delay 1 --retry-all-errors 127.0.0.1:8080/healthz

    call() { curl -s -X "$2" "127.0.0.1:8080$3" -H "Authorization: Bearer $1" --json "${4-}" -w '\n'; }
    call $COORDINATOR_TOKEN POST /people '{"name": "Ann"}'
    call $COORDINATOR_TOKEN POST /people '{"name": "Mo"}'
    ANN=$(call $COORDINATOR_TOKEN POST /people/1/token | cut -d'"' -f4)
    MO=$(call $COORDINATOR_TOKEN POST /people/2/token | cut -d'"' -f4)
    call $COORDINATOR_TOKEN POST /rounds '{"year": 2027}'
    call $MO PUT /rounds/2027/mentors/me '{"expertise": ["SQL"], "capacity": 2}'
    call $ANN PUT /rounds/2027/employees/me '{"goals": ["SQL", "Hiring"], "free_hours": [{"day": "mon", "from": 9, "to": 12}], "ranking": [2]}'
    call $COORDINATOR_TOKEN POST /rounds/2027/matching
    kill $SERVER

Among the server's log lines, the last call prints the outcome, with the time at which you ran it:

    {"pairs":[{"employee_id":1,"employee":"Ann","mentor_id":2,"mentor":"Mo","started_at":"2027-01-07T09:00:00.905613Z"}],"unmatched":[],"shortages":[{"topic":"hiring","wanted_by":1,"unserved":1,"unmatched":0}]}

To keep a development database between runs, leave out `DATA=$(mktemp -d)`.

## The coordinator's year
Each request has its caller's token in an `Authorization: Bearer` header. The coordinator's is `COORDINATOR_TOKEN`.

1. **Add people** with `POST /people`, giving each a `name` and any `manager_id`. Make each of them a token with `POST /people/:id/token`, and pass it on.
2. **Open the year's round** with `POST /rounds`.
3. **Let people enter.** Employees use `PUT /rounds/:year/employees/me`, and mentors use `PUT /rounds/:year/mentors/me`. Anyone can privately exclude someone with `PUT /me/exclusions/:id`.
4. **Run the yearly matching** with `POST /rounds/:year/matching`. The reply is the round's *outcome*, which lists its `pairs`, the `unmatched` employees and the `shortages`. People see their own pairs at `GET /rounds/:year/matching/me`.
5. **Record moves and leavers** with `PATCH /people/:id`. A pair is *running* until it ends, which it does if one of its people leaves, or if a move puts them in one reporting line. You or either of them can also end it. `GET /rounds/:year/matching` shows the outcome as it now stands.
6. **Top the round up** with `POST /rounds/:year/top-ups`, as often as you like. A matched round still takes entries, and an employee who has entered but has no running pair is *waiting*. A top-up matches those who are waiting to the places that are free, and replies with the outcome and its `new_pairs`. Send it with an `idempotency-key` header, so that it's safe to repeat after a lost reply.

Three things may surprise people:
- **Excluding one's mentor doesn't end the pair,** since that would give the exclusion away. It has to be ended as well.
- **Only an exclusion keeps two people apart in later years.** A pair that has ended can be made again in another round.
- **Undoing a move or a leaving restores no pair,** and a top-up of that round won't make it again.

## Routes
| Route | Caller | What it does |
|-|-|-|
| `POST /people` | Coordinator | Adds a person: `name`, and optionally `manager_id` |
| `PATCH /people/:id` | Coordinator | Changes `name`, `manager_id` or `is_active` |
| `POST /people/:id/token` | Coordinator | Replaces a person's token |
| `POST /rounds` | Coordinator | Opens the round of a `year` |
| `POST`, `GET /rounds/:year/matching` | Coordinator | Closes and matches the round, or shows its outcome as it now stands |
| `POST /rounds/:year/top-ups` | Coordinator | Matches a matched round's waiting employees to its free places. The reply is the outcome, with `new_pairs` |
| `DELETE /rounds/:year/pairs/:employee_id/:mentor_id` | Coordinator, or one of its people | Ends a pair |
| `GET /people`, `GET /rounds` | Either | Lists them |
| `GET /rounds/:year/employees`, `…/mentors` | Either | Lists entrants' names and topics |
| `GET /me` | Person | Shows the caller |
| `PUT`, `GET`, `DELETE /rounds/:year/employees/me` | Person | Their entry: `goals`, `free_hours`, and optionally a `ranking` of ids, best first |
| `PUT`, `GET`, `DELETE /rounds/:year/mentors/me` | Person | Their entry: `expertise`, `capacity`, and optionally `free_hours` and a `ranking` |
| `GET /me/exclusions`; `PUT`, `DELETE /me/exclusions/:id` | Person | The people whom they exclude. A change gets 409 while a matching runs |
| `GET /rounds/:year/matching/me` | Person | Shows their own pairs, including those that have ended |
| `GET /rounds/:year/openings/me` | Person who is waiting | Lists their openings, in the form of `…/mentors`. Other people get 409 `not_waiting`, or `not_matched` before the matching |
| `GET /healthz` | Anyone | Says that the server is up |

A list has up to 500 `items`. If it has a `next`, pass that as `?after=` for more.

## The fine points
NOTES.md has the rules that must always hold, and the smaller ones that aren't here.

### Who is paired with whom
An employee and a mentor are *suitable* if they have a free hour in common, and either share a topic or the employee ranked the mentor. They aren't if either is above the other or has excluded the other, or if they have an ended pair in that round.

Each person prefers those whom they ranked, in that order, and then the rest by how many topics they share. A tie goes to whoever entered first. The service then runs deferred acceptance, with the employees applying.

### Shortages
A topic ran short if someone who wants it has no mentor, for whatever reason. It also did if their mentor doesn't know it, and no mentor who does has a place left. A shortage's `wanted_by` counts the employees who want the topic. Of those, `unserved` have no mentor who knows it, and `unmatched` have no mentor at all.

### Which topics are the same
Topics are the same if they differ only in these ways:
- In case, or in whether an accented letter is one character or two.
- In the invisible U+00AD, U+200B, U+2060 and U+FEFF, which are left out.
- In whitespace. Any run of it then counts as one space, or none at the ends.
- In `‘` or `’` for `'`, and `İ` for `i`.

**Nothing else is merged,** so `café` and `cafe` are two topics, as are `data base` and `database`, or `IŞIK` and `ışık`. A topic with nothing left gets 400. Entries show topics as typed, and shortages show them as compared, in lower case.

### Openings
Someone who is waiting can list their *openings*, which are the other mentors who have a place free, whatever their topics and hours. The list leaves out the caller's reporting line, anyone whose pair with the caller has ended in that round, and those in `GET /me/exclusions`. It reserves nothing. **A listed mentor may still be out of reach,** since leaving one out for any other exclusion would give it away.

### Repeating a top-up
For a day, a repeat under the same `idempotency-key` makes no pairs and gets 201, with the outcome as it stands and the first one's pairs as `new_pairs`. That key on another year's top-up gets 409 `key_reused`. A repeat of one that wasn't saved runs afresh.

### Earlier rounds
While a later year's round has a running pair, a round's top-ups and openings get 409 `later_round`, and so does a top-up that was already under way.

### While a matching runs
While a yearly matching or a top-up runs, adding or lifting an exclusion gets 409 `matching_runs`. During a top-up, so do people's changes to its round's entries and running pairs. A round refuses changes to its entries with 409 `round_closed` from when its yearly matching begins until that's saved, so it stays closed if that fails or gives up.

Either kind of matching starts over if the round changes under it, as when the coordinator records an entrant as a leaver, ends one of its pairs, moves an entrant or makes pairs in another top-up. **It gives up if that happens on four tries in a row,** with 409 `round_changing` and no pairs made. That takes at least three changes by the coordinator, each during a different try, since other people's can only spoil the first. Run it again once the changes have stopped.

## Deploying and upgrading
Run the program with these environment variables:

| Variable | What it is |
|-|-|
| `DATABASE_URL` | The address of a Postgres database. The program creates or upgrades its tables when it starts |
| `COORDINATOR_TOKEN` | The coordinator's secret, of at least 16 bytes |
| `HOST`, `PORT` | Where it listens, which is 127.0.0.1 and 8080 by default |
| `HOSTS` | The host names that it answers to |

Any number of copies of one build can share a database. **Stop every copy of an older build before you upgrade,** since it may not keep the newer one's rules. A build from before top-ups won't start again on the upgraded database.

### How long it takes
A *full* round has 10,000 employees and 2,000 mentors. In the *largest*, every list in every entry is full too. These times are for the program that `stet build` makes.

| Job | Time and memory | Script |
|-|-|-|
| Matching the largest round, or topping up everyone in it | 12 to 20 s and about 650 MB | test/largest_round.py, with `--top-up` for both |
| Reading its outcome | Half a second | test/largest_round.py |
| Matching or topping it up, if nearly all of its topics are different and as long as can be | 25 to 40 s and 1.5 GB | slow/largest_outcome.sh |
| Reading that outcome | 10 s | slow/largest_outcome.sh |
| Topping up a full round after 200 of its mentors have left | About a second | test/large_top_up.py |
| Giving up on a full round, amid five leavers a second | A few seconds | test/changing_round.py |
| Giving up on the largest round | 60 to 80 s | Measured by hand |
| Reading a page of openings | Under 0.1 s, or under a second during a top-up | test/large_openings.py |

## What is proved, and what is only tested
`stet prove` checks the proofs, and `stet test --scripts` runs the tests.

A matching, whether yearly or a top-up, first works out a *draft* of its pairs and shortages. It then reads the round again, checks that the draft still holds, and saves it.

### Proved
These hold of every draft that goes on to be saved, and src/rules.stet states them exactly:
- No waiting employee and suitable mentor would both rather have each other than what this matching gave them. Any suitable partner is better than no mentor or an empty place, and a tie isn't a preference. A top-up only gives out free places, so a mentor may still prefer someone who is waiting to an employee whom they already had.
- Each new pair is suitable, as that's defined above.
- Counting the running pairs, no mentor exceeds their capacity, and nobody is given a second mentor in that round.
- The shortages are just the topics that ran short, with the right numbers.

These are proved too:
- The check before saving fails if an entry has been added or withdrawn since the draft began, or has a new revision, which the database requires of every change. It passes if nothing has changed.
- A matching only asks for the entries of the year that was requested, and only succeeds once it has sent a draft to be saved under that year. The exception is a repeated top-up, whose key has to have been looked up for that year and found.
- Deferred acceptance can't loop forever.

### Where the proofs stop
The proofs don't see SQL. They take as given the entries that the draft gets, and the reporting lines, exclusions and pairs that are read just before saving. So reading all of those correctly, looking a key up, writing the outcome and showing it are only tested. An outcome that's read later gets its shortages from the same proved code. Which spellings are one topic is only tested, with every character and with drawn spellings. The standard library reads the stored hours.

Nothing proves that a matching succeeds: it could panic, give up or run out of time. It then makes no pairs, and can be run again.

### Checked as it runs
Every matching checks that nobody is loaded twice on one side, and that no mentor is already over their capacity.

The database checks rules of its own at each commit, and src/schema.sql lists them all. They keep running pairs out of reporting lines and within capacities, and give nobody two running mentors in a round. They also refuse a new pair that crosses an exclusion or repeats one that has ended.

### Only tested
- Drawn rounds and top-ups go the whole way from people's requests to the coordinator's reply, and a plain model judges them (src/company.tests). Some of them change while the matching runs.
- A top-up ends no pair, and is saved whole or not at all. If the reply to its commit is lost, it can get a 500 though it was saved. The outcome then shows its pairs, and so does a repeat under its key.
- One key makes pairs at most once a day, when top-ups overlap, fail or are drawn.
- Ties go to whoever entered first, the employees get the stable matching that they like best, and the pairs and the shortages come in the right order.
- Exclusions stay hidden. Scenes are played with and without one that's plain, mutual, sealed, lifted or the reason why someone is unmatched, and outsiders' replies have to be the same (src/main.tests). How long a reply takes isn't compared. **Someone can still work an exclusion out from its effect,** as when they rank one of their openings, offer every hour, and a top-up leaves them waiting and that place free. **Exclusions aren't hidden from a coordinator who uses people's tokens,** and the coordinator is trusted not to.
- On every route, a token that has just ended is refused, a person's repeated write stores nothing more, and nothing that they send during a matching or a top-up makes it start over.
- Someone's openings are the right mentors, so each has a place free and is outside their reporting line. The plain model judges those too. Reading them doesn't make a top-up start over, and the compiler checks that their route saves nothing.
- A matching gives up when it should, and people's own changes can't make it. One that has given up refuses no more changes, and nor does one that crashed once a later one is saved.
- A later round's running pair gets a round's top-ups and openings refused.
- The tests also cover who may end a pair, what a top-up refuses while it runs, what an upgrade does for those who had left, who may see and do everything else, and races and crashes.
