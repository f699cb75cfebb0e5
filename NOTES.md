# Notes

## Open questions about the spec
None.

## Rules that must always hold
1. Dawn and sunset are exactly what our timetable says. They're never worked out, rounded or guessed, and each date's come from its own line, whatever the other columns hold.
2. We're never told to eat between a dawn and a sunset that our timetable gives, and we're warned wherever it lacks the day of Ramadan before or after.
3. Nobody is counted as home for a meal, or as asleep, while at work, commuting or on a school run.
4. A suggested move keeps the shift's required minutes, stays within the employer's limits, and doesn't run into another shift or a school run.
5. If I'm told that a move has me home at sunset, it either has me back by sunset or keeps me from leaving for that shift until iftar is over, and no smaller permitted move would do either. If I'm out at sunset and there is such a move, I'm told.
6. If I'm already home at sunset, I'm never told to move a shift to be home at sunset.
7. If I'm told that a move has me home for all of iftar, it does, and no smaller permitted move would. If I'm home at sunset but miss some of iftar, and there is such a move, I'm told.
8. Advice is marked certain only if it holds for every possible starting date, and advice that holds for just one of them is still shown.
9. Every minute of my break is in one of my shifts, and my break for iftar is cut short only by dawn or by my really leaving work.
10. The order in which I list my shifts never changes the plan.
11. If a request is granted, I'm home for all of iftar on each day that it moves, and lose no other iftar. Each moved shift keeps its minutes and my employer's limits, and runs into nothing.
12. A request never hides a date in Ramadan on which it costs me suhoor at home or sleep that I need.
13. Each piece of advice on my page is in the family's plan, on the same date and under the same label.
14. None of my own lines is left out of my page.
15. My page never hides a date that I asked about and that couldn't be planned.
16. A suhoor that begins before its date always says so.

## Other rules
- "Certain" also covers the month's length, so advice for a thirtieth day isn't certain unless the family says that the month has 30.
- A date that the timetable lacks is reported as missing in the family's plan and on everyone's page, and gets no advice. The other dates are still planned. A request is refused instead, even if `--date` asks for another week.
- The command refuses a date that can't be in Ramadan. The library gives it no advice, and heads it "not in Ramadan". For requests, the library takes that date's week like any other, and a page for it is empty.
- Iftar begins at sunset. The shared suhoor is at the latest time in its window at which the most people who are fasting are home.
- Being home for a meal means being home for all of it. Someone who arrives on the minute that it begins, or leaves on the minute that it ends, is home for it. People who aren't fasting are listed too.
- Someone who misses the shared suhoor eats at the latest time that they can at home, or else in the latest full break at work, or else takes food along.
- For breaks, at iftar and at suhoor alike, a person's shifts that touch or overlap count as one stretch at work, whichever days they start on. A gap of even a minute ends it, and a commute isn't part of it. Moves and sleep take each shift by itself.
- If the end of work cuts a break for iftar short, and they aren't home for all of the minutes that it lost, the short break is followed by advice to take food along. Minutes after the next dawn don't count as lost.
- Someone who isn't at work at sunset takes food along unless they're home for a break's length from sunset, or for all of iftar.
- A night that's shorter than a meal or its window cuts it short. If the timetable lacks the date on the other side of it, the nearest date that it has sets the limit.
- Shorter hours apply to each shift that starts on a date in Ramadan, whether or not the person fasts. They set the minutes that a move has to keep, and `may_move_within` has to hold them.
- Shorter hours start on the listed day, unless they'd share more time with the usual hours on the day before or after. So 00:00-06:00 shortens the same night as 22:00-06:00.
- Someone who arrives on the minute of sunset is home at sunset, and someone who leaves on it isn't.
- For someone who is out at sunset, a move is tried for the first shift that overlaps their iftar, commutes included. Nothing is said if that shift is fixed. If a fixed and a movable one take them out on the same minute, the movable one counts as first.
- Someone who is home at sunset, and has a movable shift that overlaps their iftar, is told either of a move for all of iftar or that there's none. There's none if a school run or another shift also falls in iftar, even a fixed one that comes first.
- Moves are suggested whether or not the person fasts. A shift may move earlier or later, and of two moves of the same size, the earlier wins.
- Minutes are real minutes. On a night when the clocks change, a move keeps the time that the shift really lasts.
- A move is only a suggestion. The other advice, including other days' moves, is for the shifts as they were entered. To see what a move does to suhoor and sleep, enter it as that day's shift.
- A request is one move for all of a shift's late days, and each possible month has its own days to move. A first day or a length that's listed twice counts once.
- For a request, a person's other outings include the same shift on its other days, as entered. The other iftars are those of the same possible month, whether or not they fast on those dates.
- With `--date`, a request's costs still cover every date in Ramadan, so a Sunday's move can cost sleep in the next week.
- Requests and their groups are ordered by the dates in their lines, and not by the first days in their conditions. A tie goes by the bytes of the printed text.
- The name in `--request` or `--person` has to be spelled exactly as in the family's file.
- A date that has a row is on someone's page if any possible month gives them a line of their own. It then has every month's Suhoor and Iftar lines and warnings. A warning alone doesn't put it there.
- A page's labels keep the plan's order, even if that came from someone else's lines.
- Shifts and school runs may overlap as they're entered, as with a drop-off on the way to work, but a moved shift and its commutes may not. People go home between outings.
- A date's sleep runs from the start of the night that ends on it to the start of the next night. It's broken by outings, and by meals for those who fast, whichever date the meals belong to. A stretch that runs into the next date is measured whole against `shortest_minutes`, and each date gets its own part. It's the most that they could get, with no time for chores or prayers.
- Someone who is away on a shift for at least half of their night may sleep for a night's length from when they get home.
- Hours that end when they start last 24 hours.
- A time that the clocks show twice means the first, and the plan prints the second as `01:10 (after the clocks go back)`. One that they skip means the moment of the jump, but is refused in the timetable.
- In a timetable's quoted cell, a CR by itself counts as a line break. Lines are numbered by their LFs, blank ones included.
- Spaces around a heading don't count, so ` sunset` repeats `sunset`.
- A timetable is refused if a date has two rows, dawn isn't before noon, sunset is before noon, or a sunset isn't before the next dawn.
