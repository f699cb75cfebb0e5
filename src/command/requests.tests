// What the command prints for --request.
import server/scenarios { run_command }
import ../main { example_family, example_times, london_family, printed, with_files }
import ../samples { date, timetable_csv }

test "a request is one change of hours, for the month or for a date's week" with scenarios {
  with_files(example_family, example_times, () => {
    expect run_command("family times --request Amina") == printed("""
      Amina's 09:45-16:45 shift: ask to work 09:15-16:15, 30 min earlier.
        Certain:
          Days to move, to be home for all of iftar: 9 Feb to 12 Feb, 15 Feb to 17 Feb.
        If Ramadan starts on 8 Feb:
          Days to move, to be home for all of iftar: 8 Feb.
      """)

    expect run_command("family times --request Amina --date 2027-02-18") == printed("""
      Amina's 09:45-16:45 shift: ask to work 09:30-16:30, 15 min earlier.
        Certain:
          Days to move, to be home for all of iftar: 15 Feb to 17 Feb.
      """)

    expect run_command("family times --request Yusuf")
      == printed("Yusuf has no change of hours to ask for.")
  })
}

test "a request says which late days are blocked, and which would still be late" with scenarios {
  family = london_family(`
    {"name": "Amina", "fasting": true,
     "shifts": [{"days": ["mon-fri"], "hours": "10:00-18:00", "commute_minutes": 20,
       "may_move_within": "09:00-18:00", "step_minutes": 30}],
     "school_runs": [{"days": ["fri"], "hours": "08:20-08:50"}]}
    `)

  with_files(family, example_times, () => {
    expect run_command("family times --request Amina") == printed("""
      Amina's 10:00-18:00 shift: ask to work 09:00-17:00, 1 h earlier.
        Certain:
          Days to move, to be home for all of iftar: 18 Feb, 22 Feb to 25 Feb, 1 Mar to 4 Mar, 8 Mar.
          Blocked by another shift or a school run: 19 Feb, 26 Feb, 5 Mar.
          Would still miss some of iftar: 9 Feb to 12 Feb, 15 Feb to 17 Feb.
        If Ramadan starts on 8 Feb:
          Would still miss some of iftar: 8 Feb.
        If Ramadan starts on 8 Feb and has 30 days, or starts on 9 Feb:
          Days to move, to be home for all of iftar: 9 Mar.
        If Ramadan starts on 9 Feb and has 30 days:
          Days to move, to be home for all of iftar: 10 Mar.
      """)
  })
}

test "an early start says what it costs in suhoor and sleep" with scenarios {
  family = london_family(`
    {"name": "Amina", "fasting": true,
     "shifts": [{"days": ["mon-wed"], "hours": "07:00-19:00", "commute_minutes": 40,
       "may_move_within": "03:00-20:00", "step_minutes": 15}]}
    `)

  with_files(family, example_times, () => {
    expect run_command("family times --request Amina") == printed("""
      Amina's 07:00-19:00 shift: ask to work 04:15-16:15, 2 h 45 min earlier.
        Certain:
          Days to move, to be home for all of iftar: 9 Feb to 10 Feb, 15 Feb to 17 Feb, 22 Feb to 24 Feb, 1 Mar to 3 Mar, 8 Mar.
          Loses suhoor at home: 9 Feb to 10 Feb, 15 Feb to 17 Feb, 22 Feb to 24 Feb, 1 Mar to 2 Mar.
          Loses needed sleep, up to 1 h 55 min a day: 9 Feb to 10 Feb, 15 Feb to 17 Feb, 22 Feb to 24 Feb, 1 Mar to 3 Mar, 8 Mar.
        If Ramadan starts on 8 Feb:
          Days to move, to be home for all of iftar: 8 Feb.
          Loses suhoor at home: 8 Feb.
          Loses needed sleep, up to 1 h 25 min a day: 8 Feb.
        If Ramadan starts on 8 Feb and has 30 days, or starts on 9 Feb:
          Days to move, to be home for all of iftar: 9 Mar.
          Loses needed sleep, up to 1 h 55 min a day: 9 Mar.
        If Ramadan starts on 9 Feb and has 30 days:
          Days to move, to be home for all of iftar: 10 Mar.
          Loses needed sleep, up to 1 h 55 min a day: 10 Mar.
      """)
  })
}

test "a late finish costs sleep on the next date, and each shift has its request" with scenarios {
  family = london_family(`
    {"name": "Amina", "fasting": true,
     "shifts": [
       {"days": ["sat"], "hours": "10:00-18:00", "may_move_within": "09:45-18:30"},
       {"days": ["tue"], "hours": "17:30-21:30", "commute_minutes": 15,
        "may_move_within": "17:00-23:00", "step_minutes": 5}],
     "school_runs": [{"days": ["2027-03-06"], "hours": "17:45-18:15"}],
     "sleep": {"needs_minutes": 540}}
    `)

  with_files(family, example_times, () => {
    expect run_command("family times --request Amina") == printed("""
      Amina's 17:30-21:30 shift: ask to work 18:55-22:55, 1 h 25 min later.
        Certain:
          Days to move, to be home for all of iftar: 9 Feb, 16 Feb, 23 Feb, 2 Mar.
          Loses needed sleep, up to 40 min a day: 10 Feb, 17 Feb, 24 Feb, 3 Mar.
        If Ramadan starts on 8 Feb and has 30 days, or starts on 9 Feb:
          Days to move, to be home for all of iftar: 9 Mar.
        If Ramadan starts on 9 Feb and has 30 days:
          Loses needed sleep, up to 40 min a day: 10 Mar.

      Amina's 10:00-18:00 shift: no permitted move would help.
        Certain:
          Blocked by another shift or a school run: 6 Mar.
          Would still miss some of iftar: 13 Feb, 20 Feb, 27 Feb.
      """)
  })
}

test "a request for one week shows a cost that falls in the next" with scenarios {
  family = london_family(`
    {"name": "Amina", "fasting": true, "sleep": {"needs_minutes": 570},
     "shifts": [{"days": ["sun"], "hours": "17:30-21:30", "commute_minutes": 15,
       "may_move_within": "17:00-23:30", "step_minutes": 15}]}
    `)

  with_files(family, example_times, () => {
    expect run_command("family times --request Amina --date 2027-02-10") == printed("""
      Amina's 17:30-21:30 shift: ask to work 18:15-22:15, 45 min later.
        Certain:
          Days to move, to be home for all of iftar: 14 Feb.
          Loses needed sleep, up to 30 min a day: 15 Feb.
      """)
  })
}

test "requests are ordered by their earliest date, and then by their text" with scenarios {
  var shifts: List<Text> = [
    `{"days": ["2027-02-11"], "hours": "08:00-18:00", "may_move_within": "08:00-18:00"}`,
    `{"days": ["2027-02-10"], "hours": "17:00-24:00", "may_move_within": "17:00-02:00"}`,
    `{"days": ["2027-02-10"], "hours": "09:00-18:00", "may_move_within": "09:00-18:00"}`,
  ]
  if each(true, false) { shifts.reverse() }
  family =
    london_family("\{\"name\": \"Amina\", \"fasting\": true, \"shifts\": [{shifts.join(", ")}]}")

  with_files(family, example_times, () => {
    expect run_command("family times --request Amina") == printed("""
      Amina's 09:00-18:00 shift: no permitted move would help.
        Certain:
          Would still miss some of iftar: 10 Feb.

      Amina's 17:00-00:00 shift: no permitted move would help.
        Certain:
          Blocked by another shift or a school run: 10 Feb.

      Amina's 08:00-18:00 shift: no permitted move would help.
        Certain:
          Would still miss some of iftar: 11 Feb.
      """)
  })
}

test "a request moves by real minutes, and its heading is for a day with no clock change"
    with scenarios {
  times =
    timetable_csv(date("2025-03-01").through(date("2025-03-30")).map(day => (day, "04:00,18:30")))

  // The clocks go forward on the night of 29 March, when this move would end at 02:15.
  family = `
    {"time_zone": "Europe/London", "first_days": ["2025-03-01"], "people": [
      {"name": "Amina", "fasting": false, "shifts": [{"days": ["2025-03-22", "2025-03-29"],
       "hours": "18:30-00:30", "may_move_within": "18:00-02:14"}]}
    ]}
    `

  with_files(family, times, () => {
    expect run_command("family times --request Amina") == printed("""
      Amina's 18:30-00:30 shift: ask to work 19:15-01:15, 45 min later.
        Certain:
          Days to move, to be home for all of iftar: 22 Mar.
          Would still miss some of iftar: 29 Mar.
          Loses needed sleep, up to 15 min a day: 23 Mar.
      """)
  })
}
