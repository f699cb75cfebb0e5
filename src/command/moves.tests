// What the plan says of moving a shift.
import server/scenarios { run_command }
import ../main { lines_after_iftar, london_family, printed, three_days, with_files }

test "someone who is home at sunset is offered an earlier shift for all of iftar" with scenarios {
  family = london_family(`
    {"name": "Amina", "fasting": true, "shifts": [{"days": ["mon-fri"], "hours": "18:00-23:00",
     "commute_minutes": 20, "may_move_within": "10:00-23:00"}]}
    `)

  with_files(family, three_days, () => {
    expect lines_after_iftar() == [
      "Amina is home for part of iftar, 17:07-17:40.",
      "Amina could be home for all of iftar by working 11:47-16:47, 6 h 13 min earlier.",
    ]
  })
}

test "someone who is home at sunset is offered a later shift if that's a smaller move"
    with scenarios {
  family = london_family(`
    {"name": "Amina", "fasting": true, "shifts": [{"days": ["mon-fri"], "hours": "18:00-23:00",
     "commute_minutes": 20, "may_move_within": "10:00-24:00"}]}
    `)

  with_files(family, three_days, () => {
    expect lines_after_iftar() == [
      "Amina is home for part of iftar, 17:07-17:40.",
      "Amina could be home for all of iftar by working 18:12-23:12, 12 min later.",
    ]
  })
}

test "someone is told if their limits allow no move for all of iftar" with scenarios {
  family = london_family(`
    {"name": "Amina", "fasting": true, "shifts": [{"days": ["mon-fri"], "hours": "18:00-23:00",
     "commute_minutes": 20, "may_move_within": "17:00-23:11"}]}
    `)

  with_files(family, three_days, () => {
    expect lines_after_iftar() == [
      "Amina is home for part of iftar, 17:07-17:40.",
      "No permitted shift move would have Amina home for all of iftar.",
    ]
  })
}

test "someone is told that no move helps if a school run is in iftar too" with scenarios {
  family = london_family(`
    {"name": "Amina", "fasting": true, "shifts": [{"days": ["mon-fri"], "hours": "18:00-23:00",
     "commute_minutes": 20, "may_move_within": "10:00-24:00"}],
     "school_runs": [{"days": ["wed"], "hours": "17:25-17:35"}]}
    `)

  with_files(family, three_days, () => {
    expect lines_after_iftar() == [
      "Amina is home for part of iftar, 17:07-17:25.",
      "Amina is home for part of iftar, 17:35-17:40.",
      "No permitted shift move would have Amina home for all of iftar.",
    ]
  })
}

test "someone who is out at sunset is told if no move would have them home" with scenarios {
  family = london_family(`
    {"name": "Amina", "fasting": true, "shifts": [{"days": ["mon-fri"], "hours": "09:00-18:00",
     "commute_minutes": 20, "may_move_within": "09:00-19:00"}]}
    `)

  with_files(family, three_days, () => {
    expect lines_after_iftar() == [
      "Amina needs a break at work for iftar, 17:07-17:22.",
      "No permitted shift move would have Amina home for iftar.",
    ]
  })
}

test "someone who leaves on the minute of sunset isn't home for it" with scenarios {
  family = london_family(`
    {"name": "Amina", "fasting": true, "shifts": [{"days": ["mon-fri"], "hours": "17:27-22:27",
     "commute_minutes": 20, "may_move_within": "16:00-24:00"}]}
    `)

  with_files(family, three_days, () => {
    expect lines_after_iftar() == [
      "Amina should take food along for iftar.",
      "Amina could be home at sunset by working 18:12-23:12, 45 min later.",
    ]
  })
}

test "someone who leaves a minute after sunset is home for it" with scenarios {
  family = london_family(`
    {"name": "Amina", "fasting": true, "shifts": [{"days": ["mon-fri"], "hours": "17:28-22:28",
     "commute_minutes": 20, "may_move_within": "16:00-24:00", "step_minutes": 15}]}
    `)

  with_files(family, three_days, () => {
    expect lines_after_iftar() == [
      "Amina should take food along for iftar.",
      "Amina is home for part of iftar, 17:07-17:08.",
      "Amina could be home for all of iftar by working 18:13-23:13, 45 min later.",
    ]
  })
}

test "someone who arrives on the minute of sunset is home for it" with scenarios {
  family = london_family(`
    {"name": "Amina", "fasting": false, "shifts": [
      {"days": ["mon-fri"], "hours": "13:00-16:47", "commute_minutes": 20},
      {"days": ["mon-fri"], "hours": "18:00-22:00", "commute_minutes": 20,
       "may_move_within": "17:00-23:00"}]}
    `)

  with_files(family, three_days, () => {
    expect lines_after_iftar() == [
      "Amina is home for part of iftar, 17:07-17:40.",
      "Amina could be home for all of iftar by working 18:12-22:12, 12 min later.",
    ]
  })
}

test "if a fixed and a movable shift leave together, either may be listed first" with scenarios {
  family = london_family(`
    {"name": "Amina", "fasting": true, "shifts": [
      {"days": ["mon-fri"], "hours": "09:00-18:00"},
      {"days": ["mon-fri"], "hours": "09:00-17:30", "may_move_within": "07:00-19:00"}]},
    {"name": "Yusuf", "fasting": true, "shifts": [
      {"days": ["mon-fri"], "hours": "09:00-17:30", "may_move_within": "07:00-19:00"},
      {"days": ["mon-fri"], "hours": "09:00-18:00"}]}
    `)

  with_files(family, three_days, () => {
    expect lines_after_iftar() == [
      "Amina needs a break at work for iftar, 17:07-17:22.",
      "No permitted shift move would have Amina home for iftar.",
      "Yusuf needs a break at work for iftar, 17:07-17:22.",
      "No permitted shift move would have Yusuf home for iftar.",
    ]
  })
}

test "a move keeps the minutes that a shift really lasts when the clocks change" with scenarios {
  times = "date,dawn,sunset\n2025-03-29,04:00,18:30\n"
  family = `
    {"time_zone": "Europe/London", "first_days": ["2025-03-01"], "people": [
      {"name": "Amina", "fasting": false,
       "shifts": [{"days": ["sat"], "hours": "18:30-00:30", "may_move_within": "18:00-02:15"}]}
    ]}
    `

  with_files(family, times, () => {
    expect run_command("family times --date 2025-03-29").stdout.ends_with("""
          Amina could be home at sunset by working 19:15-02:15, 45 min later.
        If Ramadan starts on 1 Mar and has 30 days:
          The timetable has no row for the day after. Check that iftar ends by that day's dawn.

      """)
  })
}

test "a move for sunset can end after the clocks go back" with scenarios {
  times = """
    date,dawn,sunset
    2025-10-24,06:03,17:52
    2025-10-25,06:05,17:50
    2025-10-26,05:07,16:48
    """

  family = `
    {"time_zone": "Europe/London", "first_days": ["2025-10-20"], "people": [
      {"name": "Amina", "fasting": true, "shifts": [{"days": ["sat"], "hours": "16:00-23:30",
       "commute_minutes": 15, "may_move_within": "16:00-03:00", "step_minutes": 5}]}
    ]}
    `

  with_files(family, times, () => {
    expect run_command("family times --date 2025-10-25") == printed("""
      Sat 25 Oct 2025, day 6: dawn 06:05, sunset 17:50
        Certain:
          Suhoor 05:35-06:05: everyone can be home.
          Iftar 17:50-18:35: nobody can be home for all of it.
          Amina needs a break at work for iftar, 17:50-18:05.
          Amina could be home at sunset by working 18:50-01:20 (after the clocks go back), 2 h 50 min later.
      """)
  })
}
