# Notes
README.md explains the terms. A *matching* is the yearly one or a top-up.

## Rules that must always hold
1. No suitable employee and mentor would both prefer each other to what a matching gave them. That's at the moment of matching, and for a top-up it's among those who were waiting and the places that were free.
2. In a running pair, neither person is above the other in their reporting line.
3. In a round, no mentor has more running pairs than their capacity, and nobody has two running mentors.
4. Nobody is matched with someone whom they excluded, or who excluded them.
5. An exclusion is never shown to the person who was excluded.
6. Two people whose pair has ended get no new pair together in that round, in either role.
7. Nobody is shown who ended a pair.
8. A year's yearly matching is saved once, and no matching overlooks an entry that was accepted before it was saved.
9. A top-up never ends or changes an existing pair, and one that fails makes no pairs.
10. No top-up makes a pair while a later year's round has a running pair.
11. Under one idempotency key, pairs are made once at most in a day, however requests overlap.
12. Only the coordinator's changes can make a matching start over again and again, or give up.
13. The shortages agree with the running pairs and with the list of the unmatched.
14. Every mentor among someone's openings has a place free, and is neither above nor below them in a reporting line.
15. Reading openings changes nothing, and never makes a top-up start over.
16. A token that has ended can neither read nor change anything, even by a request that was already on its way, which gets 401.
17. Someone who has left has no token, no entry in any round and no running pair.

Rules 4 and 5 rest on the coordinator's not using people's tokens.

## Other rules
### People
- Coming back (`is_active: true`) restores no token or entry. A leaver keeps their place in others' reporting lines.
- No time of leaving is stored, so the pairs of those who had left before rule 17 have the time of the upgrade as their `ended_at`. Those who had come back by then kept theirs.

### Quotas
- A round has at most 10,000 employees and 2,000 mentors.
- A person has at most 50 people above them, 100 listed exclusions and a name of 200 characters.
- An entry has at most 20 topics of 60 characters as typed, 168 spans of hours, 100 ranked people and a capacity of 10,000.

### Entries
- A person may be both an employee and a mentor, and may rank people who haven't entered.
- Free hours are hours of the week. A mentor who states none counts as always free.
- An entry's hours, ranking and capacity are shown only to its author. Openings show that a mentor has a place free, but not how many.
- Changing an entry keeps its place in a tie, and never ends a pair. Withdrawing one that has a running pair on its own side, or setting a capacity below one's running pairs, gets 409 `has_pairs`.
- In a topic, an `İ` counts as `i` even if it's typed as a letter and a dot above.
- A stored topic with nothing left is still shown in its entry, but matches nothing and is never a shortage.

### Exclusions
- An exclusion applies on both sides, and in every later matching until it's lifted.
- Nobody is told why someone is unmatched.
- Once a person's token is replaced, their earlier exclusions are *sealed*, since the coordinator has seen the new token. They still apply and can be lifted, but until they're made again they aren't listed, don't count toward the 100 and leave no gap in the openings.

### Pairs and the outcome
- Ending a pair again gets 204 and keeps the first `ended_at`, even while a top-up runs. Anyone who may not end it gets the same 404 as for a pair that never existed.
- A move ends any year's pair that it puts in one reporting line, since the service doesn't know when a mentorship is over.
- If two people mentor each other, ending one of those pairs leaves the other running.
- An outcome's `unmatched` are the waiting, and its ended pairs stay listed, each with an `ended_at`. Pairs are in order of employee id, and then oldest first. A yearly pair's `started_at` is its round's `matched_at`.
- Shortages go by today's entries and the running pairs. Those with the most unmatched people come first, then those with the most unserved, and then by the topic's bytes.

### Openings and later rounds
- Rankings and who else is waiting make no difference to openings. An ended pair with the caller counts in either role.
- Each page of openings is the round as it stands when it's read, even while a top-up runs. So a caller who gets a mentor between two pages gets 409 `not_waiting` for the second.
- `later_round` names the latest year that has a running pair. It comes after `not_matched` and before `not_waiting`, and a top-up gets it even if it has no pairs to make.

### Idempotency keys
- The routes for entries, exclusions, pairs, tokens and the yearly matching ignore a key, and run each time. So a withdrawal that's repeated gets 404. Top-ups' keys are kept apart from those of the remaining routes.
- A key's day runs from when its top-up was saved, even if that made no pairs. Repeats don't extend it.
- A top-up looks at its key first. So a repeat gets 201 even once a later round has a running pair, and `key_reused` comes before a 404 or `not_matched`.
- A repeat's `new_pairs` are as they stand, so one that has since ended has its `ended_at`.

### While a matching runs
- Its refusals last until it's saved, is refused or gives up. If it fails in another way, they last until three minutes after it began, or until a later matching of its round is saved.
- If a top-up is saved while an earlier one is still running, people's changes are accepted until that one next starts over. Its count of tries then begins again.
- It starts over if an entrant leaves, a change to an entry that was already on its way lands, one of the round's pairs starts or ends, two entrants stop being kept apart by a reporting line or an exclusion, or two whom it paired start to be.
- Outlasting two of the coordinator's changes comes before giving up soon, so the largest round may take more than 30 seconds to give up.
- If writes to other rounds keep a large matching from being saved, all writes wait for it, for up to 15 seconds.
