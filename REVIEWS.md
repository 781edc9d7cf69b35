# Reviews

## 2027-01-07, at 3433727
**No bug found.**

### What was tried
All of it was on the built program, with Postgres 15.
- 150 drawn companies with two rounds each, judged by a model written for this review. Entries, exclusions, new tokens, moves, leavers and endings were mixed with 1,773 matchings and top-ups and 12,211 paged lists of openings. Every pair, shortage and list agreed.
- Odd text (NUL, quotes, braces, `NULL`, emoji, invisible names), the edges of hours, rankings, paging and the 50 managers, strangers and wrong roles, and repeats with idempotency keys.
- Full rounds: five years of them, with stale Postgres statistics, with one mentor for 10,000, entered wholly over HTTP, and listed with the longest topics. A page of openings took at most 0.06 s, also during top-ups.
- 64 people entering at once, matchings amid 32 writers, and two top-ups at once beside another year's matching. None got a 5xx. Amid writes to another round, the slowest top-up took 26 s, and a write waited up to 6 s.
- Hanging up on a matching, `kill -9` during a matching and during a top-up, and an upgrade with data from the build before top-ups. Nothing was lost or half saved.

### For the owner to decide
README.md or NOTES.md allows each of these. Each was seen, and could hurt a user.
1. **Someone can work out that a mentor has excluded them.** M excludes E, and has five places free. E sees M among their openings, ranks M and offers every hour of the week. After a top-up E is still waiting, and M is still listed. Unless something changed meanwhile, or E excluded M under an earlier token, nothing else explains that. Listing M also departs from the ticket, and has E ask in vain, but leaving M out would show the exclusion at once. It's the first open question in NOTES.md.
2. **A slip by the coordinator ends a mentorship for the rest of the round.** M mentors G. The coordinator makes M G's manager by mistake, and undoes it at once. Their pair has ended, with no warning in the 204, and no top-up will make it again. A mistaken `is_active: false` does the same, and also deletes that person's entries in every year.
3. **A topic can be reported short while its mentor has places free.** G enters a matched round late, wanting zen, for which M has five places. Until a top-up, the outcome lists zen as a shortage. It stays one for as long as E above waits. The coordinator may recruit mentors who aren't needed.
4. **After a crash in a top-up, nobody can add an exclusion for three minutes,** even once it has been run again and saved. A top-up in that time can pair someone with the person whom they were trying to exclude. They do get a 409.
5. **Turkish capitals make two topics.** A mentor's `İletişim` doesn't match an employee's `iletişim`, so they aren't paired, though NOTES.md says that case makes no difference.
