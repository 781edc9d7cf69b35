# Reviews

## 2027-01-07, at 3433727
**No bug found.**

### What was tried
All of it was on the built program, with Postgres 15.
- 150 drawn companies with two rounds each, judged by a model written for this review. Entries, exclusions, new tokens, moves, leavers and endings were mixed with 1,773 matchings and top-ups and 12,211 paged lists of openings. Every pair, shortage and list agreed.
- Odd text (NUL, quotes, braces, `NULL`, emoji, invisible names), the edges of hours, rankings, paging and the 50 managers, strangers and wrong roles, and repeats with idempotency keys.
- Full rounds: five years of them, with stale Postgres statistics, with one mentor for 10,000, entered wholly over HTTP, and listed with the longest topics. A page of openings took at most 0.06 s, also during top-ups.
- 64 people entering at once, matchings amid 32 writers, and two top-ups at once beside another year's matching. None got a 5xx. Amid writes to another round, the slowest top-up took 26 s, and a write waited up to 6 s.
- Hanging up on a matching, `kill -9` during a matching and during a top-up, and an upgrade with data from the build before top-ups. Nothing was lost or half saved.

### For the owner to decide
README.md or NOTES.md allows each of these. Each was seen, and could hurt a user.
1. **Someone can work out that a mentor has excluded them.** M excludes E, and has five places free. E sees M among their openings, ranks M and offers every hour of the week. After a top-up E is still waiting, and M is still listed. Unless something changed meanwhile, or E excluded M under an earlier token, nothing else explains that. Listing M also departs from the ticket, and has E ask in vain, but leaving M out would show the exclusion at once. It's the first open question in NOTES.md.
2. **A slip by the coordinator ends a mentorship for the rest of the round.** M mentors G. The coordinator makes M G's manager by mistake, and undoes it at once. Their pair has ended, with no warning in the 204, and no top-up will make it again. A mistaken `is_active: false` does the same, and also deletes that person's entries in every year.
3. **A topic can be reported short while its mentor has places free.** G enters a matched round late, wanting zen, for which M has five places. Until a top-up, the outcome lists zen as a shortage. It stays one for as long as E above waits. The coordinator may recruit mentors who aren't needed.
4. **After a crash in a top-up, nobody can add an exclusion for three minutes,** even once it has been run again and saved. A top-up in that time can pair someone with the person whom they were trying to exclude. They do get a 409.
5. **Turkish capitals make two topics.** A mentor's `İletişim` doesn't match an employee's `iletişim`, so they aren't paired, though NOTES.md says that case makes no difference.

## 2027-01-07, at 72bc3e2
**No bug found.** This review looked where the one above didn't.

### What was tried
All of it was on the built program, with Postgres 15. Large companies and rounds were seeded by SQL.
- Reorganizations of 12,000 people with up to five full years of pairs: a new head of the company took about 3 s. A mentor with 10,000 employees left in 2 s. Companies of 150,000 and 250,000 were matched and topped up, and a page of openings took at most 0.4 s.
- Two copies of the server on one database: starting together on an upgrade, eight full top-ups at once (just one made pairs), and a matching amid hires, renames and new tokens.
- Cutting the database's connections at 20 moments of matchings and top-ups, an outage, and SIGTERM during a matching. Each matching was saved whole or not at all, and could be run again.
- An upgrade with data from the very first build (a42d3f2), and then `pg_dump` and a restore. Entries, exclusions, tokens and pairs came through, and later top-ups worked.
- A full round after a small pilot, and one with every exclusion used, amid writes to another round. A round of 130,000 pairs, most of them ended, was read in 0.6 s, and a mentor's 10,000 pairs with the longest names in 0.4 s.
- Malformed and contradictory patches, misspelled fields, cursors from another list or caller, and topics in other scripts and Unicode forms. The log's line for an exclusion doesn't say whom it excludes.

### For the owner to decide
README.md and NOTES.md rule out none of these. Each was seen, and could hurt a user.
1. **A pair that someone ended can be made again the next year.** E ends their pair with M in 2027. Both enter 2028 with sql, as does the mentor N, after M. E gets M again, and N gets nobody. Only an exclusion prevents that, and ending a pair doesn't say so.
2. **Rounds don't know of each other, and an old one can still be topped up.** M has capacity 1 in both 2027 and 2028, and mentors E in 2028. A top-up of 2027 then gives M a second running pair, and E a second running mentor. So a mistyped year pairs people by last year's entries, and ending those pairs leaves them on record.
3. **Excluding one's current mentor gets 204, and the pair goes on.** Someone who does that to get away from their mentor isn't told that they also have to end the pair.
4. **The coordinator can undo someone's exclusion without their knowing.** G excludes M. The coordinator makes a token for G, lifts the exclusion with it, and gives G another. A top-up pairs G with M. G's list is empty after any new token, so G can't tell. NOTES.md trusts the coordinator not to.
5. **A steady run of the coordinator's own changes keeps a top-up from finishing.** In a full round, while the coordinator ended five pairs a second, a top-up ran for three minutes and got 500, "it may have been done". Alone it took 2 s. People's exclusions and entries are refused for as long as it runs.
6. **A top-up ignores its `idempotency-key`,** though NOTES.md doesn't list it among the routes that do. A repeat with the same key has empty `new_pairs`, or pairs whoever has entered since. After a lost reply, only `started_at` shows who has to be told of a new pair.
7. **Topics that look alike can differ.** `women's` doesn't match `women’s`, nor `public speaking` the same with two spaces or a no-break space, nor `sql` the same with a zero-width space after it. Shortages also respell a topic, so `IT` is reported as `it`, and `Straße` as `strasse`.
8. **A very large move can fail with 503.** Giving the head of 150,000 people a manager took 24 s, and with 250,000 it ran out of time at 30 s. No quota limits the number of people. With 12,000, one of two such moves got 503 after 15 s while the coordinator made hundreds of other changes a second.
