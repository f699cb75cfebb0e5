# Notes

## Open questions about the spec
None.

## Rules that must always hold
1. Dawn and sunset are exactly what our timetable says. They're never worked out, rounded or guessed, and each date's come from its own line, whatever the other columns hold.
2. We're never told to eat between a dawn and a sunset that our timetable gives, and we're warned wherever it lacks the day of Ramadan before or after.
3. Nobody is counted as home for a meal, or as asleep, while at work, commuting or on a school run.
4. A suggested or requested move keeps the shift's required minutes, stays within the employer's limits, and doesn't run into another shift or a school run.
5. If I miss some of iftar and a permitted move would help, I'm told of the smallest, and it does what it says. If I'm out at sunset, it has me back by sunset or keeps me from leaving for that shift until iftar is over. If I'm home at sunset, it's always for all of iftar, and never for sunset.
6. Advice is marked certain only if it holds for every possible starting date, and advice that holds for just one of them is still shown.
7. Every minute of my break is in one of my shifts, and my break for iftar is cut short only by dawn or by my really leaving work.
8. The order in which I list my shifts never changes the plan.
9. If a request is granted, I'm home for all of iftar on each day that it moves, and lose no other iftar. It never hides a date in Ramadan on which it costs me suhoor at home or sleep that I need.
10. Each piece of advice on my page is in the family's plan, on the same date and under the same label. The page never leaves out a line of my own, or a date that I asked about and that couldn't be planned.
11. A suhoor that begins before its date always says so.

## Other rules

### Input
- A timetable is refused if a date has two rows, dawn isn't before noon, sunset is before noon, or a sunset isn't before the next dawn. Its times may lack a leading zero.
- Ignored columns may share a heading, but a repeated `date`, `dawn` or `sunset` is refused. Spaces around a heading don't count.
- A cell may be in quotes, but a cell or a heading that runs over a line break is refused, with the line on which its row begins. A CR by itself counts as a break there. Lines are numbered by their LFs, blank ones included.
- Hours that end when they start last 24 hours.
- Shorter hours go by the date on which a shift starts, whether or not the person fasts. They set the minutes that a move has to keep, and `may_move_within` has to hold them.
- Shifts and school runs may overlap as they're entered, as with a drop-off on the way to work. People go home between them.
- The command refuses a date that can't be in Ramadan. The library gives it no advice and an empty page, heads it "not in Ramadan", and takes its week like any other for requests.

### Clocks
- Minutes are real minutes. On a night when the clocks change, a move keeps the time that the shift really lasts.
- A time that the clocks show twice means the first, and the second is printed as `01:10 (after the clocks go back)`. One that they skip means the moment of the jump, but is refused in the timetable.
- A shared suhoor, a separate one or a break for one that begins before 00:00 on its date has `(starts the day before)` straight after its hours. No other line is marked.

### Meals and sleep
- Someone who arrives on a minute is home at it, and someone who leaves on it isn't. So they can arrive as a meal begins and leave as it ends. People who aren't fasting are listed for meals too.
- A night that's shorter than a meal or its window cuts it short. If the timetable lacks the date on the other side of it, the nearest date that it has sets the limit.
- A warning of a missing day before or after holds for the possible months that have both dates, and comes first in its group.
- Someone who fasts and misses the shared suhoor eats at the latest time that they can at home, or else in the latest full break at work, or else takes food along.
- For breaks, a person's shifts that touch or overlap count as one stretch at work, whichever days they start on. A gap of even a minute ends it, and a commute isn't part of it.
- Someone who fasts and is home at sunset takes food along unless they stay for a break's length, or for all of iftar.
- A date's sleep runs from the start of the night that ends on it to the start of the next night. Meals of any date break it, for those who fast. A stretch that runs into the next date is measured whole against `shortest_minutes`, and each date gets its own part. No time is set aside for chores or prayers.

### Moves and requests
- Moves and requests are offered whether or not the person fasts, and may be earlier or later. A moved shift's commutes mustn't run into anything either.
- Someone is told of a move, or that none would help, exactly if a movable shift overlaps their iftar, commutes included. The exception is that nothing is said if they're out at sunset and a fixed shift that overlaps iftar takes them out at an earlier minute.
- A request's move works on a late day if it's permitted that day, has them home for all of that iftar, and overlaps no other iftar of that possible month, whether or not they fast then.
- Each possible month has its own days to move. A first day or a length that's listed twice counts once.
- A late day is blocked if the move would work on it but for their other shifts and school runs. If no move works on any day, the request says so, and a day is blocked if some move would work but for those.
- A request's costs cover every date in Ramadan, even with `--date`, and no date outside it. Suhoor is lost on a date when they fast and have time for a whole one at home now, but wouldn't then. Sleep is lost when their shortfall would grow, and the line gives the largest growth.
- A request's heading shows the Ramadan hours on a day with no clock change. "Certain" comes first. Other groups, and requests, are ordered by the earliest date in their lines, and then by the bytes of their text.

### Pages
- A date that has a row is on someone's page if any possible month gives them a line of their own, which a meal's line or a warning isn't. It then has every month's meals and warnings.
- A page keeps the plan's wording and order, even if someone else's lines set the order of its labels. A label with nothing left under it goes.
- An empty page says `NAME has nothing to arrange.`, and someone with no requests gets `NAME has no change of hours to ask for.`
