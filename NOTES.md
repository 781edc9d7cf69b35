# Notes

## Rules that must always hold
A pair is *running* until it ends. An employee is *waiting* if they have an entry in a matched round and no running pair as its employee. A *matching* is the yearly one or a top-up. A waiting employee's *openings* are the mentors whom `GET /rounds/:year/openings/me` lists.

1. No suitable employee and mentor would both prefer each other to what a matching gave them. That's at the moment of matching, and for a top-up it's among those who were waiting and the places that were free.
2. Nobody is mentored by someone above them in their reporting line.
3. No mentor has more running pairs in a round than their capacity.
4. Nobody is matched with someone whom they excluded, or who excluded them.
5. An exclusion is never shown to the person who was excluded.
6. A year's yearly matching is saved once, and no matching overlooks an entry that was accepted before it was saved.
7. The shortages agree with the running pairs and with the list of the unmatched.
8. A token that has ended can neither read nor change anything.
9. Only the coordinator's changes can make a matching start over again and again, or give up.
10. A top-up never ends or changes an existing pair, and one that fails makes no pairs.
11. Nobody has two running mentors in a round.
12. Two people whose pair has ended get no new pair together in that round, in either role.
13. Nobody is shown who ended a pair.
14. Someone who has left has no entry and no running pair.
15. Every mentor among someone's openings has a place free, and is neither above nor below them in a reporting line.
16. Reading openings changes nothing, and never makes a top-up start over.
17. No top-up makes a pair while a later year's round has a running pair.
18. Under one idempotency key, pairs are made once at most in a day, however requests overlap.

## Other rules
### Suitable pairs and preferences
- A pair needs a free hour in common, and a shared topic unless the employee ranked that mentor. A mentor's ranking doesn't make up for a missing topic.
- Nobody mentors someone above them in their reporting line either.
- Free hours are hours of the week. A mentor may state some too, and otherwise counts as always free.
- Ranked people come first, and the rest follow by how many topics they share. A tie goes to whoever entered first, and changing an entry keeps its place.
- README.md says which topics are the same. An `İ` counts as `i` even if it's typed as a letter and a dot above. A topic's 60 characters are counted as typed.
- A stored topic with nothing left is still shown in its entry, but matches nothing and is never a shortage.

### Entries
- A person may be both an employee and a mentor, and may rank people who haven't entered.
- An entry's hours, ranking and capacity are shown only to its author. Openings show that a mentor has a place free, but not how many.
- A round refuses entries from when its yearly matching begins until that's saved. If it fails or gives up, the round stays closed and the coordinator runs it again.
- Changing an entry never ends a pair. Withdrawing one that has a running pair on its own side, or setting a capacity below one's running pairs, gets 409 `has_pairs`.
- The routes for entries, exclusions and pairs ignore an `idempotency-key`, and run each time. So a withdrawal that's repeated gets 404.

### Exclusions
- An exclusion applies on both sides, and in every later matching until it's lifted. It doesn't end a pair that already exists, since that would give it away.
- It's enough that an exclusion is never shown, though it may be guessed from its effect. Nobody is told why someone is unmatched.
- The coordinator is trusted not to use people's tokens, and rules 4 and 5 rest on that.
- Once a person's token is replaced, their earlier exclusions still apply and can be lifted, but are no longer listed, since the coordinator has seen the new token. Those don't count toward the 100.

### Pairs and the outcome
- Either of a pair's people or the coordinator may end it. Repeating that keeps the first `ended_at`. Anyone else gets the same 404 as for a pair that never existed.
- A move that puts a running pair in one reporting line ends it at once. That goes for any year's, since the service doesn't know when a mentorship is over.
- If two people mentor each other, ending one of those pairs leaves the other running.
- The outcome is the round as it stands when it's read, and `unmatched` lists the waiting. Ended pairs stay listed. Pairs are in order of employee id, and then oldest first. A yearly pair's `started_at` is its round's `matched_at`.
- A topic ran short if someone who wants it has no mentor, or has one who doesn't know it while no mentor who does has a place left. That's by today's entries and the running pairs. Shortages with the most unmatched people come first, then those with the most unserved, and then by the topic's bytes.

### Openings
- They're the round's mentors who have a place free, apart from the caller, anyone in the caller's reporting line, anyone whose pair with the caller has ended in that round, in either role, and anyone on the caller's list of exclusions.
- No other exclusion makes a difference, though a top-up honors them all. So a mentor who has excluded the caller is listed, since the gap would break rule 5. So is one whom the caller excluded before their token was replaced, until they do so again, since the new token could read those exclusions from the gaps.
- Topics, free hours, rankings and who else is waiting make no difference either.
- Each page is the round as it stands when it's read, even while a top-up runs. So a caller who gets a mentor between two pages gets 409 `not_waiting` for the second.

### Later rounds
- `later_round` names the latest year that has a running pair. It comes after `not_matched` and before `not_waiting`, and a top-up gets it even if it has no pairs to make.
- Yearly matchings, entries, endings and outcomes take no notice of other rounds.

### Repeated top-ups
- A key's day runs from when its top-up was saved, even if that made no pairs. Repeats don't extend it.
- The key is looked at first. So a repeat gets 201 even once a later round has a running pair, and `key_reused` comes before a 404 or `not_matched`.
- A repeat's `new_pairs` are as they stand, so one that has since ended has its `ended_at`.
- Top-ups' keys are kept apart from those of the other routes. A yearly matching ignores its key.

### While a matching runs
- While any matching runs, adding or lifting an exclusion gets 409 `matching_runs`. During a top-up, so do people's changes to that round's entries and running pairs. Ending a pair that has already ended still gets 204.
- The coordinator may end a pair while a top-up runs, which then starts over.
- The refusals last until each matching is saved, is refused or gives up. One that fails in another way counts until three minutes after it began, or until a later matching of its round is saved.
- If a top-up is saved while an earlier one is still running, people's changes are accepted until that one next starts over. Its count of tries then begins again.
- A matching starts over if, while it runs, an entrant leaves, a change to an entry that was already on its way lands, one of the round's pairs starts or ends, two entrants stop being kept apart by a reporting line or an exclusion, or two whom it paired start to be.
- Outlasting two of the coordinator's changes comes before giving up soon, so the largest round may take more than 30 seconds to give up.
- If writes to other rounds keep a large matching from being saved, all writes wait for it, for up to 15 seconds.

### People
- A request gets 401 if its token ends while it's on its way.
- Someone who leaves (`is_active: false`) loses their token and their entries in every round, and their running pairs end. Coming back restores none of those. Their place in others' reporting lines stays.
- No time of leaving is stored, so the pairs of those who had left before this rule have the time of the upgrade as their `ended_at`. Those who had come back by then kept theirs.
- Quotas: 10,000 employees and 2,000 mentors in a round. For each person, 50 people above them, 100 listed exclusions and a name of 200 characters. For each entry, 20 topics of 60 characters, 168 spans of hours, 100 ranked people and a capacity of 10,000.
