# Reviews

## 7 January 2027, at d4dbdaf
One bug, a small one. I found no wrong time, meal, break, move, sleep total, page or request.

### What I tried
- A separate model, written from README.md, NOTES.md and the tickets, against the built program's exact text, for 600 generated families in seven zones. It covered the month's plan, a page, and requests for the month and for a week, with clock changes both ways, sunsets after midnight, missing rows and repeated first days. 599 matched. The other had a 24-hour fast, which was rightly refused.
- Both files cut short, doubled, with a byte order mark, with repeated or misspelled fields, and through a link and a pipe. Timetables with CR LF, blank rows, quotes and extra columns. Names in Arabic and Persian, and with control characters. The years 0001 and 9998.
- Ten people with 60 one-day shifts each, a timetable of 100 years, and 14 first days. The slowest took 1.2 s.

### Bugs
**1. A timetable is refused if two columns that should be ignored have the same heading.** Mosques often print a "jamaat" or "iqamah" column after each prayer. Run example/family.json with `--date 2027-02-10` and this timetable:

    date,dawn,jamaat,zuhr,jamaat,sunset
    2027-02-10,05:45,06:05,12:20,13:00,17:07

- Right answer: the day's plan, with dawn 05:45 and sunset 17:07, since README.md says "Other columns are ignored". That's what it prints once the second `jamaat` is renamed. A repeated `date`, `dawn` or `sunset` should still be refused.
- What it did: exit code 2, with `timetable: two columns have the same name, on line 1`.

### For the owner to decide
These follow the tickets or NOTES.md, so I don't count them as bugs, but each could hurt someone. The worst is first. Unless I say otherwise, the timetable and the first days are the example's.

1. **A page says "nothing to arrange" when nothing could be planned** (NOTES.md's second question). Change 2027 to 2026 in example/timetable.csv, as if it were last year's file. `--person Yusuf` prints only `Yusuf has nothing to arrange.`, with exit code 0. Or delete just the row for 12 Feb. His month's page then loses that night's break for suhoor, and says nothing of a missing row, since 11 and 13 Feb aren't on it to carry their warnings. Should a page list the dates that it couldn't plan?
2. **A shift that starts at midnight or after gets no request, even if it cuts into every iftar.** In Europe/Oslo in June 2016, with sunset at 22:45 and dawn at 02:40, A works `00:00-08:00` daily, with a 45-minute commute, and may move within `00:00-12:00`. The plan says `A could be home for all of iftar by working 00:15-08:15, 15 min later.` But `--request A` says `A has no change of hours to ask for.`, because a late day looks only at the iftar of the date on which the shift starts. Should the evening before count?
3. **Two moves, or two requests, can run into each other without a word.** Ramadan starts on 8 Feb. A works `16:00-04:00` on Wednesdays, movable within `16:00-08:00`, and `06:00-18:00` on Thursdays, movable within `04:00-18:00`. The plan, and `--request A --date 2027-02-10`, give 17:52-05:52 for 10 Feb and 05:08-17:08 for 11 Feb, which overlap by 44 minutes. It's settled that each is worked out by itself. Should the printed text say so?
4. **A night worked as two shifts gets no sleep by day.** A daily `22:00-06:00` has no shortfall. The same night entered as `22:00-02:00` and `02:00-06:00` gives `A can sleep at most 2 h, which is 5 h short.` It's settled that sleep takes each shift by itself, but "at most" is then far from true.
5. **Hours on a 12-hour clock are taken as a very long shift.** `"9:00-5:00"` is read as 20 hours, and the plan gives a break at work for suhoor at 04:45. The timetable refuses the same slip. Should hours need two digits, as in `05:00`?

### A line of NOTES.md that isn't exact
It says that someone who isn't at work at sunset takes food along "unless they're home for a break's length from sunset". With `iftar_minutes` 20, `break_minutes` 30 and a shift from 17:27 on 10 Feb, A is home for only 20 minutes, and isn't told to take food. That's all of iftar, so the program looks right, and the line should say "or for all of iftar".
