// What the plan says of sleep that falls short.
import server/scenarios { run_command }
import ../main { london_family, printed, three_days, with_files }

test "naps count toward sleep, and suhoor doesn't wake someone who is excused" with scenarios {
  family = london_family(`
    {"name": "Amina", "fasting": true,
     "shifts": [{"days": ["wed"], "hours": "06:30-13:00", "commute_minutes": 10}],
     "sleep": {"needs_minutes": 540, "night": "23:30-07:00", "shortest_minutes": 40,
       "naps": [{"days": ["wed"], "hours": "14:00-15:30"}]}},
    {"name": "Sara", "fasting": true, "not_fasting_on": ["2027-02-10..2027-02-14"],
     "shifts": [{"days": ["wed"], "hours": "06:30-13:00", "commute_minutes": 10}],
     "sleep": {"needs_minutes": 540, "night": "23:30-07:00", "shortest_minutes": 40,
       "naps": [{"days": ["wed"], "hours": "14:00-15:30"}]}}
    `)

  with_files(family, three_days, () => {
    expect run_command("family times --date 2027-02-10") == printed("""
      Wed 10 Feb 2027, day 2 or 3: dawn 05:45, sunset 17:07
        Certain:
          Suhoor 05:15-05:45: everyone can be home.
          Iftar 17:07-17:52: everyone can be home.
          Amina can sleep at most 7 h 15 min, which is 1 h 45 min short.
          Sara can sleep at most 8 h 20 min, which is 40 min short.
      """)
  })
}

test "a night worker sleeps by day around school runs, with the family's meal lengths"
    with scenarios {
  family = `
    {"time_zone": "Europe/London", "first_days": ["2027-02-08", "2027-02-09"],
     "meals": {"suhoor_minutes": 20, "suhoor_window_minutes": 60, "iftar_minutes": 60,
       "break_minutes": 10},
     "people": [
      {"name": "Amina", "fasting": true},
      {"name": "Yusuf", "fasting": true, "sleep": {"needs_minutes": 540},
       "shifts": [{"days": ["tue"], "hours": "22:00-06:00", "commute_minutes": 20,
         "commute_home_minutes": 45}],
       "school_runs": [{"days": ["mon-fri"], "hours": "08:20-08:50"},
         {"days": ["mon-fri"], "hours": "15:00-15:40"}]}
    ]}
    `

  with_files(family, three_days, () => {
    expect run_command("family times --date 2027-02-10") == printed("""
      Wed 10 Feb 2027, day 2 or 3: dawn 05:45, sunset 17:07
        Certain:
          Suhoor 05:25-05:45: Amina can be home, but not Yusuf.
          Yusuf needs a break at work for suhoor, 05:35-05:45.
          Iftar 17:07-18:07: everyone can be home.
          Yusuf can sleep at most 8 h 50 min, which is 10 min short.
      """)
  })
}
