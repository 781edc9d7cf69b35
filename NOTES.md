# Notes

## Open questions
- **Must exclusions be hidden from a coordinator who is the excluded person?** Here the coordinator is trusted not to act as someone else, and rules 4 and 5 rest on that. They see every token as it's made. One who keeps it can list the exclusions made with it. With a new one they can read that person's entry, lift their earlier exclusions, or find one for certain by entering just two people in a spare year's round. The alternative is that people sign in through the company's own login, and the coordinator makes no tokens.
- **What makes a pair unsuitable?** The spec names only the reporting line and exclusions. Here a pair also needs a free hour in common, and a shared topic unless the employee ranked that mentor. A mentor's ranking doesn't make up for a missing topic.
- **May someone mentor their own manager?** The spec's rule only forbids a mentor who is above the employee, but its first line keeps people "out of their own reporting line". Here both directions are forbidden.
- **What are free hours compared with,** since the spec has mentors state none? Here they're hours of the week. A mentor may state some too, and otherwise counts as always free.
- **What if a reporting line changes after the matching?** Here a pair that now falls in one line ends at once. Nobody is matched again until the next round, so rule 1 is about the moment of matching.
- **Is it enough that an exclusion is never shown?** It can still be guessed from its effect, as when the only mentor for a topic isn't given to the only employee who wants it. The coordinator sees all the pairs, so is best placed to guess.
- **Should exclusions be frozen while a matching runs?** Here they are, since one entrant could otherwise keep it from ever ending. So someone who tries to exclude in those seconds is refused, and may be paired with that person. The alternative is to accept the change, and apply it from the next round.

## Rules that must always hold
1. No suitable employee and mentor would both prefer each other to what the matching gave them.
2. Nobody is mentored by someone above them in their reporting line.
3. No mentor has more employees than their capacity.
4. Nobody is matched with someone whom they excluded, or who excluded them.
5. An exclusion is never shown to the person who was excluded.
6. A year is matched once, and nobody whose entry was accepted is overlooked.
7. The shortages agree with the pairs and with the list of the unmatched.
8. A token that has ended can neither read nor change anything.
9. Only the coordinator's changes can make a matching start over again and again.

## Other rules
- Ranked people come first, and the rest follow by how many topics they share. A tie goes to whoever entered first, and changing an entry keeps its place.
- Topics are the same if they differ only in case or in spaces at their ends.
- A topic ran short if someone who wants it has no mentor, or got one who doesn't know it while no mentor who does has a place left. Shortages with the most unmatched people come first.
- A person may be both an employee and a mentor, and may rank people who haven't entered.
- An entry's hours, ranking and capacity are shown only to its author. Nobody is told why someone is unmatched.
- An exclusion applies on both sides, and in every later matching until it's lifted. It doesn't end a pair that already exists, since that would give it away.
- Once a person's token is replaced, their earlier exclusions still apply and can be lifted, but are no longer listed, since the coordinator has seen the new token.
- A request gets 401 if its token ends while it's on its way.
- The routes for entries and exclusions ignore an `idempotency-key`, and run each time. So a withdrawal that's repeated gets 404.
- A round closes when its matching begins. If that fails, the round stays closed and the coordinator runs it again.
- While any matching runs, adding or lifting an exclusion gets 409. If the matching fails, that lasts until three minutes after it began.
- A matching starts over if, while it runs, an entrant leaves, two entrants stop being kept apart by a reporting line or an exclusion, or two whom it paired start to be.
- A pair that a move has ended is still listed, with its `ended_at`. That goes for any year's, since the service doesn't know when a mentorship is over.
- Someone who leaves (`is_active: false`) loses their token and their entries in unmatched rounds. Their pairs stay, and so does their place in others' reporting lines.
- Quotas: 10,000 employees and 2,000 mentors in a round. For each person, 50 people above them, 100 listed exclusions and a name of 200 characters. For each entry, 20 topics of 60 characters, 168 spans of hours, 100 ranked people and a capacity of 10,000.
