# Notes

## Open questions about the spec
- **Does "certain" also cover the month's length?** The spec only speaks of starting dates, but Ramadan has 29 or 30 days. We assume that it does, so advice for a thirtieth day isn't certain unless the family says that the month has 30.
- **May a shift move later?** "Home by sunset" suggests earlier. We also allow a later start that keeps an evening worker at home until iftar is over, and suggest whichever move is smaller.
- **What is enough sleep?** The spec has no input for it. We assume seven hours between 22:00 and 08:00, which each person can change.
- **What if the timetable lacks a date?** A mosque's 30 rows can't cover two starting dates. We say that the date is missing, give no advice for it, and plan the others.

## Rules that must always hold
1. Dawn and sunset are exactly what our timetable says. They're never worked out, rounded or guessed.
2. We're never told to eat between dawn and sunset.
3. Nobody is counted as home for a meal, or as asleep, while at work, commuting or on a school run.
4. A suggested move keeps the shift's required minutes, stays within the employer's limits, and doesn't run into another shift or a school run.
5. A suggested move gets me home for sunset, and no smaller one would. If there is such a move, I'm told.
6. Advice is marked certain only if it holds for every possible starting date, and advice that holds for just one of them is still shown.
