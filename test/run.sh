#!/bin/sh
# Runs the built program, $PROGRAM, on the example and on a very large household.
set -eu
example=$(dirname "$0")/../example

"$PROGRAM" "$example/family.json" "$example/timetable.csv" --date 2027-02-09 > day
diff - day <<'END'
Tue 9 Feb 2027, day 1 or 2: dawn 05:46, sunset 17:05
  Certain:
    Suhoor 05:05-05:35: everyone can be home.
    Iftar 17:05-17:50: Idris can be home, but not Amina or Yusuf.
    Amina should take food along for iftar.
    Amina is home for part of iftar, 17:20-17:50.
    Amina could be home at sunset by working 09:30-16:30, 15 min earlier.
    Yusuf needs a break at work for iftar, 17:05-17:20.
    Yusuf can sleep at most 7 h 5 min, which is 25 min short.
END

# Every row of the timetable comes back exactly as it was given.
"$PROGRAM" "$example/family.json" "$example/timetable.csv" > month
sed -n 's/.*: dawn \(.*\), sunset /\1,/p' month > times
tail -n +2 "$example/timetable.csv" | cut -d, -f2,3 | diff - times

# Yusuf leaves work at 18:00, which cuts his break short only at the end of the month.
awk '/, day / { date = $2 " " $3 } /Yusuf should take food along for iftar/ { print date }' month > food
printf '8 Mar\n9 Mar\n' | diff - food

# The widest windows, with 200 people and three possible first days.
{
  echo '{"time_zone": "Europe/London", "first_days": ["2027-02-07", "2027-02-08", "2027-02-09"],'
  echo ' "meals": {"suhoor_window_minutes": 1440, "iftar_minutes": 1440}, "people": ['
  for n in $(seq 200); do
    hours=$(printf '%02d:00-%02d:00' $((n % 16)) $((n % 16 + 8)))
    echo "{\"name\": \"Person $n\", \"fasting\": true,"
    echo " \"shifts\": [{\"days\": [\"mon-sun\"], \"hours\": \"$hours\","
    echo "   \"commute_minutes\": $n, \"may_move_within\": \"00:00-24:00\"}],"
    echo ' "school_runs": [{"days": ["mon-fri"], "hours": "15:00-15:30"}]},'
  done
  echo '{"name": "Idris", "fasting": false}]}'
} > large.json
"$PROGRAM" large.json "$example/timetable.csv" > large
[ "$(grep -c ' 2027, day ' large)" = 32 ]
[ "$(grep -c 'The timetable has no row for this date' large)" = 1 ]
[ "$(grep -c 'The timetable has no row for the day before' large)" = 1 ]
[ "$(grep -c 'The timetable has no row for the day after' large)" = 0 ]

# A request needs every date, and this family's Ramadan could start the day before the timetable.
status=0
"$PROGRAM" large.json "$example/timetable.csv" --request 'Person 15' > request 2> why || status=$?
[ "$status" = 2 ]
[ ! -s request ]
grep -q 2027-02-07 why

# Once it's there, the whole family is planned again for each date. Iftar lasts until dawn.
{ cat "$example/timetable.csv"; echo 2027-02-07,05:50,17:01; } > longer.csv
"$PROGRAM" large.json longer.csv --request 'Person 15' > request
[ "$(head -n 1 request)" = "Person 15's 15:00-23:00 shift: ask to work 06:45-14:45, 8 h 15 min earlier." ]

# A page has all of that person's lines from the plan, and nobody else's.
"$PROGRAM" large.json "$example/timetable.csv" --person 'Person 15' > page
grep -E '^    (No permitted shift move would have )?Person 15 ' large > own
[ -s own ]
grep -E '^    ' page | grep -vE '^    (Suhoor|Iftar|The timetable has no row for) ' | diff own -
[ "$(grep -c 'The timetable has no row for this date' page)" = 1 ]
