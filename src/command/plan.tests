// How the plan is laid out, and how its times and names are printed.
import server/scenarios { CommandResult, run_command }
import ../main { printed, small_family, two_days, with_files }

test "the plan says what's certain, and what the rest depends on" with scenarios {
  with_files(small_family, two_days, () => {
    plan = run_command("family times").stdout
    expect plan.starts_with("""
      Mon 8 Feb 2027, day 1: dawn 05:38, sunset 17:02
        If Ramadan starts on 8 Feb:
          Suhoor 05:08-05:38: everyone can be home.
          Iftar 17:02-17:47: everyone can be home.

      Tue 9 Feb 2027, day 1 or 2: dawn 05:36, sunset 17:04
        Certain:
          The timetable has no row for the day after. Check that iftar ends by that day's dawn.
          Suhoor 05:06-05:36: everyone can be home.
          Iftar 17:04-17:49: Amina and Idris can be home, but not Yusuf.
          Yusuf is home for part of iftar, 17:30-17:49.
      """)
    expect plan.count(" 2027, day ") == 31
  })
}

test "one date can be planned by itself" with scenarios {
  with_files(small_family, two_days, () => {
    expect run_command("family times --date 2027-03-09") == CommandResult {
      stdout: """
        Tue 9 Mar 2027, day 29 or 30
          If Ramadan starts on 8 Feb and has 30 days, or starts on 9 Feb:
            The timetable has no row for this date. Add one to plan it.

        """,
    }
  })
}

test "suhoor and sleep advice is printed, on a night when the clocks go forward" with scenarios {
  times = "date,dawn,sunset\n2025-03-30,05:00,19:30\n"
  family = `
    {"time_zone": "Europe/London", "first_days": ["2025-03-01"], "month_lengths": [30], "people": [
      {"name": "Amina", "fasting": true},
      {"name": "Maryam", "fasting": true, "shifts": [{"days": ["sun"], "hours": "04:00-12:00"}]},
      {"name": "Yusuf", "fasting": true, "shifts": [{"days": ["sat"], "hours": "20:00-04:20"}]},
      {"name": "Bilal", "fasting": true, "shifts": [{"days": ["sat"], "hours": "22:00-06:00"}]},
      {"name": "Hana", "fasting": true, "school_runs": [{"days": ["sun"], "hours": "03:15-04:45"}]}
    ]}
    `

  with_files(family, times, () => {
    expect run_command("family times --date 2025-03-30") == CommandResult {
      stdout: """
        Sun 30 Mar 2025, day 30: dawn 05:00, sunset 19:30
          Certain:
            The timetable has no row for the day before. Check that suhoor is after that day's sunset.
            Suhoor 04:30-05:00: Amina and Yusuf can be home, but not Maryam, Bilal or Hana.
            Maryam can have suhoor at home separately, 03:30-04:00.
            Bilal needs a break at work for suhoor, 04:45-05:00.
            Hana should take food along for suhoor.
            Iftar 19:30-20:15: everyone can be home.
            Maryam can sleep at most 4 h 30 min, which is 2 h 30 min short.

        """,
    }
  })
}

test "a time in the hour that the clocks repeat says if it's the second one" with scenarios {
  times = "date,dawn,sunset\n2025-10-25,05:00,17:50\n2025-10-26,05:00,16:48\n"
  family = `
    {"time_zone": "Europe/London", "first_days": ["2025-10-20"],
     "meals": {"suhoor_window_minutes": 300}, "people": [
      {"name": "Amina", "fasting": false,
       "shifts": [{"days": ["sat"], "hours": "17:00-00:30", "may_move_within": "17:00-03:00"}]},
      {"name": "Yusuf", "fasting": true,
       "shifts": [{"days": ["sun"], "hours": "02:00-10:00", "commute_minutes": 50}]}
    ]}
    `

  with_files(family, times, () => {
    plan = run_command("family times").stdout
    expect plan.contains("by working 18:35-01:05 (after the clocks go back), 1 h 35 min later.")
    expect plan.contains("Suhoor 01:40-01:10 (after the clocks go back): everyone can be home.")
  })
}

test "a suhoor that begins before its date says so, unlike one at 00:00" with scenarios {
  times =
    "date,dawn,sunset\n2016-06-09,01:11,22:44\n2016-06-10,01:10,22:45\n2016-06-11,01:10,22:46\n"
  family = `
    {"time_zone": "Europe/Oslo", "first_days": ["2016-06-06"], "people": [
      {"name": "Amina", "fasting": true, "sleep": {"needs_minutes": 60},
       "shifts": [{"days": ["fri"], "hours": "00:15-08:00", "commute_minutes": 30}]},
      {"name": "Yusuf", "fasting": true, "sleep": {"needs_minutes": 60},
       "shifts": [{"days": ["thu"], "hours": "16:00-00:00", "commute_minutes": 60}]},
      {"name": "Sara", "fasting": true, "sleep": {"needs_minutes": 60},
       "shifts": [{"days": ["fri"], "hours": "01:00-08:00", "commute_minutes": 30}]},
      {"name": "Omar", "fasting": true, "sleep": {"needs_minutes": 60},
       "shifts": [{"days": ["thu"], "hours": "17:00-23:50"}]}
    ]}
    `

  with_files(family, times, () => {
    expect run_command("family times --date 2016-06-10") == printed("""
      Fri 10 Jun 2016, day 5: dawn 01:10, sunset 22:45
        Certain:
          Suhoor 00:00-00:30: Sara and Omar can be home, but not Amina or Yusuf.
          Amina can have suhoor at home separately, 23:15-23:45 (starts the day before).
          Yusuf needs a break at work for suhoor, 23:45-00:00 (starts the day before).
          Iftar 22:45-23:30: everyone can be home.
      """)
  })
}

test "a name can't send control codes to the terminal" with scenarios {
  family = small_family.replace("Yusuf", `Yusuf\u001b[2J`)
  with_files(family, two_days, () => {
    expect run_command("family times").stdout.contains("but not Yusuf\u{fffd}[2J.")
  })
}
