# Notes

## Open questions
- **What makes a pair unsuitable?** The spec names only the reporting line and exclusions. Here a pair also needs a free hour in common, and a shared topic unless the employee ranked that mentor.
- **May someone mentor their own manager?** The spec's rule only forbids a mentor who is above the employee, but its first line keeps people "out of their own reporting line". Here both directions are forbidden.
- **What are free hours compared with,** since the spec has mentors state none? Here they're hours of the week. A mentor may state some too, and otherwise counts as always free.
- **What if a reporting line changes after the matching?** Here a pair that now falls in one line ends at once. Nobody is matched again until the next round, so rule 1 is about the moment of matching.

## Rules that must always hold
1. No suitable employee and mentor would both prefer each other to what the matching gave them.
2. Nobody is mentored by someone above them in their reporting line.
3. No mentor has more employees than their capacity.
4. Nobody is matched with someone whom they excluded, or who excluded them.
5. An exclusion is never shown to the person who was excluded.
6. A year is matched once, and nobody whose entry was accepted is overlooked.
