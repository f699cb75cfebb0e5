// What the command prints for --person.
import server/scenarios { run_command, write_file }
import ../main { example_family, example_times, london_family, printed, with_files }

test "a page has someone's own lines, and the whole family's meals" with scenarios {
  with_files(example_family, example_times, () => {
    expect run_command("family times --person Yusuf --date 2027-02-12") == printed("""
      Fri 12 Feb 2027, day 4 or 5: dawn 05:41, sunset 17:10
        Certain:
          Suhoor 05:11-05:41: Amina and Idris can be home, but not Yusuf.
          Yusuf needs a break at work for suhoor, 05:26-05:41.
          Iftar 17:10-17:55: Yusuf and Idris can be home, but not Amina.
      """)

    expect run_command("family times --person Yusuf --date 2027-02-13")
      == printed("Yusuf has nothing to arrange.")
  })
}

test "a page has just the dates with their own lines, and a meal's line isn't one" with scenarios {
  family = london_family(`
    {"name": "Maryam", "fasting": true,
     "shifts": [{"days": ["2027-02-08", "2027-02-24", "2027-03-10"], "hours": "12:00-20:00"}]},
    {"name": "Tom", "fasting": false, "shifts": [{"days": ["mon-fri"], "hours": "12:00-20:00"}]}
    `)

  with_files(family, example_times, () => {
    expect run_command("family times --person Maryam") == printed("""
      Mon 8 Feb 2027, day 1: dawn 05:48, sunset 17:03
        If Ramadan starts on 8 Feb:
          Suhoor 05:18-05:48: everyone can be home.
          Iftar 17:03-17:48: nobody can be home for all of it.
          Maryam needs a break at work for iftar, 17:03-17:18.

      Wed 24 Feb 2027, day 16 or 17: dawn 05:20, sunset 17:31
        Certain:
          Suhoor 04:50-05:20: everyone can be home.
          Iftar 17:31-18:16: nobody can be home for all of it.
          Maryam needs a break at work for iftar, 17:31-17:46.

      Wed 10 Mar 2027, day 30: dawn 04:50, sunset 17:56
        If Ramadan starts on 9 Feb and has 30 days:
          Suhoor 04:20-04:50: everyone can be home.
          Iftar 17:56-18:41: nobody can be home for all of it.
          Maryam needs a break at work for iftar, 17:56-18:11.
      """)

    expect run_command("family times --person Tom") == printed("Tom has nothing to arrange.")
  })
}

test "a page leaves out someone whose name only begins the same way" with scenarios {
  family = london_family(`
    {"name": "Ali", "fasting": true, "shifts": [{"days": ["2027-02-10"],
     "hours": "10:00-18:00", "commute_minutes": 20, "may_move_within": "09:30-18:30"}]},
    {"name": "Ali Khan", "fasting": true, "shifts": [{"days": ["2027-02-10", "2027-02-11"],
     "hours": "09:00-17:00", "commute_minutes": 30, "may_move_within": "08:00-18:00"}]}
    `)

  with_files(family, example_times, () => {
    expect run_command("family times --person Ali") == printed("""
      Wed 10 Feb 2027, day 2 or 3: dawn 05:45, sunset 17:07
        Certain:
          Suhoor 05:15-05:45: everyone can be home.
          Iftar 17:07-17:52: nobody can be home for all of it.
          Ali needs a break at work for iftar, 17:07-17:22.
          No permitted shift move would have Ali home for iftar.
      """)
  })
}

test "a page keeps a label only if something is left under it" with scenarios {
  family = london_family(`
    {"name": "Sara", "fasting": true,
     "shifts": [{"days": ["2027-02-09"], "hours": "09:00-17:00", "commute_minutes": 30}]},
    {"name": "Omar", "fasting": true,
     "shifts": [{"days": ["2027-02-08"], "hours": "19:00-01:30", "shorter_hours": "19:00-00:30"}]}
    `)

  with_files(family, example_times, () => {
    expect run_command("family times --person Sara") == printed("""
      Tue 9 Feb 2027, day 1 or 2: dawn 05:46, sunset 17:05
        Certain:
          Suhoor 05:16-05:46: everyone can be home.
          Iftar 17:05-17:50: Omar can be home, but not Sara.
          Sara should take food along for iftar.
          Sara is home for part of iftar, 17:30-17:50.
      """)

    expect run_command("family times --person Omar") == printed("""
      Tue 9 Feb 2027, day 1 or 2: dawn 05:46, sunset 17:05
        Certain:
          Suhoor 05:16-05:46: everyone can be home.
          Iftar 17:05-17:50: Omar can be home, but not Sara.
        If Ramadan starts on 9 Feb:
          Omar can sleep at most 6 h, which is 1 h short.
      """)
  })
}

test "a page's labels are in the plan's order, even if someone else's line set it" with scenarios {
  // Her line for a start on 8 February puts that label before the one that his first line has.
  family = `
    {"time_zone": "Europe/London", "first_days": ["2027-02-08", "2027-02-09", "2027-02-10"],
     "people": [
      {"name": "Amina", "fasting": false, "sleep": {"needs_minutes": 0}, "shifts": [
        {"days": ["2027-02-08"], "hours": "17:30-17:30", "shorter_hours": "17:30-17:20",
         "commute_home_minutes": 1440}]},
      {"name": "Yusuf", "fasting": false, "sleep": {"needs_minutes": 480}, "shifts": [
        {"days": ["2027-02-08"], "hours": "23:00-23:00", "shorter_hours": "23:00-05:00",
         "commute_home_minutes": 120},
        {"days": ["2027-02-09"], "hours": "23:30-23:30", "shorter_hours": "10:00-17:20"}],
       "school_runs": [{"days": ["2027-02-10"], "hours": "03:00-06:00"}]}
    ]}
    `

  with_files(family, example_times, () => {
    expect run_command("family times --date 2027-02-10").stdout.lines()[4..8] == [
      "  If Ramadan starts on 8 Feb:",
      "    Amina is home for part of iftar, 17:20-17:52.",
      "    Yusuf can sleep at most 7 h, which is 1 h short.",
      "  If Ramadan starts on 8 Feb, or starts on 9 Feb:",
    ]

    expect run_command("family times --date 2027-02-10 --person Yusuf") == printed("""
      Wed 10 Feb 2027, day 1 or 2 or 3: dawn 05:45, sunset 17:07
        Certain:
          Suhoor 05:15-05:45: nobody can be home for all of it.
          Iftar 17:07-17:52: nobody can be home for all of it.
        If Ramadan starts on 8 Feb:
          Yusuf can sleep at most 7 h, which is 1 h short.
        If Ramadan starts on 8 Feb, or starts on 9 Feb:
          Yusuf is home for part of iftar, 17:20-17:52.
        If Ramadan starts on 9 Feb:
          Yusuf can sleep at most 6 h, which is 2 h short.
        If Ramadan starts on 10 Feb:
          Yusuf can sleep at most 0 min, which is 8 h short.
      """)
  })
}

test "a date on a page keeps its warnings, since its meals could fall in a fast" with scenarios {
  times = "date,dawn,sunset\n2016-06-21,01:50,24:03\n"
  family = `
    {"time_zone": "Atlantic/Reykjavik", "first_days": ["2016-06-06", "2016-06-07"], "people": [
      {"name": "Amina", "fasting": true, "shifts": [{"days": ["mon-fri"], "hours": "00:20-08:00"}]},
      {"name": "Idris", "fasting": false}
    ]}
    `

  with_files(family, times, () => {
    expect run_command("family times --person Amina --date 2016-06-21") == printed("""
      Tue 21 Jun 2016, day 15 or 16: dawn 01:50, sunset 00:03
        Certain:
          The timetable has no row for the day before. Check that suhoor is after that day's sunset.
          The timetable has no row for the day after. Check that iftar ends by that day's dawn.
          Suhoor 23:50-00:20 (starts the day before): everyone can be home.
          Iftar 00:03-00:48: Idris can be home, but not Amina.
          Amina is home for part of iftar, 00:03-00:20.
      """)

    // A warning isn't anyone's own line, so his page has just the dates with no row.
    expect run_command("family times --person Idris --date 2016-06-21")
      == printed("Idris has nothing to arrange.")
    plan = run_command("family times")
    unplanned = plan.stdout.split_text("\n\n").filter(day => not day.starts_with("Tue 21 Jun"))
    expect run_command("family times --person Idris").stdout == unplanned.join("\n\n")
    expect run_command("family times --person Amina") == plan
    expect run_command("family times --person Amina --date 2016-06-22") == printed("""
      Wed 22 Jun 2016, day 16 or 17
        Certain:
          The timetable has no row for this date. Add one to plan it.
      """)
  })
}

test "a page has a date that couldn't be planned" with scenarios {
  times = example_times.replace("2027-02-12,05:41,17:10\n", "")
  with_files(example_family, times, () => {
    expect run_command("family times --person Yusuf --date 2027-02-12") == printed("""
      Fri 12 Feb 2027, day 4 or 5
        Certain:
          The timetable has no row for this date. Add one to plan it.
      """)

    // With last year's timetable, that's every date.
    write_file("times", example_times.replace("2027-", "2026-"))
    page = run_command("family times --person Yusuf")
    expect page.stdout.count("The timetable has no row for this date.") == 31
    expect page == run_command("family times")
  })
}

test "a page has the dates with no row under the plan's labels, fasting or not" with scenarios {
  family = london_family(`
    {"name": "Amina", "fasting": true},
    {"name": "Tom", "fasting": false, "shifts": [{"days": ["2027-02-11"], "hours": "09:00-17:30"}]}
    `)
  times =
    example_times.replace("2027-02-12,05:41,17:10\n", "").replace("2027-03-10,04:50,17:56\n", "")

  with_files(family, times, () => {
    expect run_command("family times --person Tom") == printed("""
      Thu 11 Feb 2027, day 3 or 4: dawn 05:43, sunset 17:08
        Certain:
          The timetable has no row for the day after. Check that iftar ends by that day's dawn.
          Suhoor 05:13-05:43: everyone can be home.
          Iftar 17:08-17:53: Amina can be home, but not Tom.
          Tom is home for part of iftar, 17:30-17:53.

      Fri 12 Feb 2027, day 4 or 5
        Certain:
          The timetable has no row for this date. Add one to plan it.

      Wed 10 Mar 2027, day 30
        If Ramadan starts on 9 Feb and has 30 days:
          The timetable has no row for this date. Add one to plan it.
      """)
  })
}
