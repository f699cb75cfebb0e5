# Reviews

## 7 January 2027, at d4dbdaf
One bug, a small one. I found no wrong time, meal, break, move, sleep total, page or request.

### What I tried
- A separate model, written from README.md, NOTES.md and the tickets, against the built program's exact text, for 600 generated families in seven zones. It covered the month's plan, a page, and requests for the month and for a week, with clock changes both ways, sunsets after midnight, missing rows and repeated first days. 599 matched. The other had a 24-hour fast, which was rightly refused.
- Both files cut short, doubled, with a byte order mark, with repeated or misspelled fields, and through a link and a pipe. Timetables with CR LF, blank rows, quotes and extra columns. Names in Arabic and Persian, and with control characters. The years 0001 and 9998.
- Ten people with 60 one-day shifts each, a timetable of 100 years, and 14 first days. The slowest took 1.2 s.

### Bugs
**1. A timetable is refused if two columns that should be ignored have the same heading.** Mosques often print a "jamaat" or "iqamah" column after each prayer. Run example/family.json with `--date 2027-02-10` and this timetable:

    date,dawn,jamaat,zuhr,jamaat,sunset
    2027-02-10,05:45,06:05,12:20,13:00,17:07

- Right answer: the day's plan, with dawn 05:45 and sunset 17:07, since README.md says "Other columns are ignored". That's what it prints once the second `jamaat` is renamed. A repeated `date`, `dawn` or `sunset` should still be refused.
- What it did: exit code 2, with `timetable: two columns have the same name, on line 1`.

### For the owner to decide
These follow the tickets or NOTES.md, so I don't count them as bugs, but each could hurt someone. The worst is first. Unless I say otherwise, the timetable and the first days are the example's.

1. **A page says "nothing to arrange" when nothing could be planned** (NOTES.md's second question). Change 2027 to 2026 in example/timetable.csv, as if it were last year's file. `--person Yusuf` prints only `Yusuf has nothing to arrange.`, with exit code 0. Or delete just the row for 12 Feb. His month's page then loses that night's break for suhoor, and says nothing of a missing row, since 11 and 13 Feb aren't on it to carry their warnings. Should a page list the dates that it couldn't plan?
2. **A shift that starts at midnight or after gets no request, even if it cuts into every iftar.** In Europe/Oslo in June 2016, with sunset at 22:45 and dawn at 02:40, A works `00:00-08:00` daily, with a 45-minute commute, and may move within `00:00-12:00`. The plan says `A could be home for all of iftar by working 00:15-08:15, 15 min later.` But `--request A` says `A has no change of hours to ask for.`, because a late day looks only at the iftar of the date on which the shift starts. Should the evening before count?
3. **Two moves, or two requests, can run into each other without a word.** Ramadan starts on 8 Feb. A works `16:00-04:00` on Wednesdays, movable within `16:00-08:00`, and `06:00-18:00` on Thursdays, movable within `04:00-18:00`. The plan, and `--request A --date 2027-02-10`, give 17:52-05:52 for 10 Feb and 05:08-17:08 for 11 Feb, which overlap by 44 minutes. It's settled that each is worked out by itself. Should the printed text say so?
4. **A night worked as two shifts gets no sleep by day.** A daily `22:00-06:00` has no shortfall. The same night entered as `22:00-02:00` and `02:00-06:00` gives `A can sleep at most 2 h, which is 5 h short.` It's settled that sleep takes each shift by itself, but "at most" is then far from true.
5. **Hours on a 12-hour clock are taken as a very long shift.** `"9:00-5:00"` is read as 20 hours, and the plan gives a break at work for suhoor at 04:45. The timetable refuses the same slip. Should hours need two digits, as in `05:00`?

### A line of NOTES.md that isn't exact
It says that someone who isn't at work at sunset takes food along "unless they're home for a break's length from sunset". With `iftar_minutes` 20, `break_minutes` 30 and a shift from 17:27 on 10 Feb, A is home for only 20 minutes, and isn't told to take food. That's all of iftar, so the program looks right, and the line should say "or for all of iftar".

## 7 January 2027, second review, at be76a32
No new bug. The first review's bug, with two `jamaat` columns, is still there.

### What I tried
- The library, from a caller that I didn't commit: README.md's example, a family written to JSON and read back, and plans, pages and requests for dates outside Ramadan, as far off as the years 0000 and 9999.
- About 100 odd inputs: short and long rows, stray quotes, other separators and encodings, misspelled times, days and zones, nulls and fractions, and repeated or empty options. Also a full disk, which is reported.
- A sleep total around each of 1,613 clock changes, in 205 zones and four years up to 2057, against Python's zones. 1,552 matched. The rest were in Morocco, Western Sahara, Canada, Cuba and Moldova, where the program's zone data (2026f) seems just to be newer than Python's (2025b).
- Twelve people with a year's rota of one-day shifts. The plan took 0.2 s, and one person's requests 4 s.
- The gaps that README.md and NOTES.md name and the first review didn't list, which gave most of what follows.

### For the owner to decide
These follow the tickets, NOTES.md or the rules of CSV, so I don't count them as bugs. The worst is first. Unless I say otherwise, the timetable is the example's, Ramadan starts on 8 Feb, and A fasts and has the default sleep.

1. **The plan suggests a move that leaves no sleep at all, and doesn't say so.** A works `10:00-20:00` on Wednesdays, movable within `10:00-06:00`, and `04:00-16:00` on Thursdays. For 10 Feb the plan says `A could be home at sunset by working 17:52-03:52, 7 h 52 min later.` That's 22 hours of work with an 8-minute gap. Once it's entered, 11 Feb says `A can sleep at most 0 min`. Only `--request` shows a cost. Should a move in the plan or on a page show its cost, or have to leave some rest?
2. **An earlier start can make a request's cost in sleep vanish.** A works daily, with a 30-minute commute, and may move within `00:00-24:00`. Run `--request A --date 2027-02-10`. For `06:00-19:00` it asks for 03:33-16:33, with `Loses needed sleep, up to 1 h 57 min a day`. For the longer `06:00-20:00` it asks for 02:33-16:33, and shows no loss of sleep. Being away for half the night earns a second night, here from 17:03. The plan has the same jump: with no commute, a daily `03:01-15:01` is 1 h 59 min short, and `03:00-15:00` isn't short at all. Should the text say when it counts on sleep by day?
3. **A request is blocked by the very shift that it would move.** A's only shift is a daily `07:00-19:00`, with a 30-minute commute, movable within `07:00-07:00`. `--request A` says `no permitted move would help`, and `Blocked by another shift or a school run: 8 Feb to 3 Mar.` But working 19:00-07:00 all month is permitted, and once that's entered, A is home for all of iftar on those 24 dates. Each moved day is checked against the next day's old hours. Should the days that move together be checked as moved?
4. **A suhoor before midnight doesn't say that it's the evening before.** In Europe/Oslo, with Ramadan from 6 June 2016, dawn at 01:10 and sunset at 22:45, A works `00:15-08:00` on Fridays, with a 30-minute commute. Under `Fri 10 Jun 2016` the plan has `Suhoor 23:15-23:45` and `Iftar 22:45-23:30`. The suhoor is on Thursday and the iftar on Friday, so someone who reads both as Friday misses suhoor. That suhoor also begins before Thursday's iftar is over. Should a time on another date be marked?
5. **Ditto marks in an ignored column swallow rows.** A printed timetable may have `"` for "as above". If it's typed in as it stands, CSV takes all that's between two marks as one cell:

       date,dawn,sunset,jamaat
       2027-02-10,05:45,17:07,06:05
       2027-02-11,05:43,17:08,"
       2027-02-12,05:41,17:10,"

   With example/family.json and `--date 2027-02-12`, the plan says `The timetable has no row for this date.` With `--person Yusuf` too, it says `Yusuf has nothing to arrange.`, though he needs a break for suhoor. Should a cell with a line break in it be refused?
