// What the plan says of breaks at work, and of taking food along.
import server/scenarios { run_command }
import ../main { lines_after_iftar, london_family, printed, three_days, with_files }

test "a break for iftar runs on through shifts that touch or overlap" with scenarios {
  family = london_family(`
    {"name": "Amina", "fasting": true, "shifts": [
      {"days": ["mon-fri"], "hours": "09:00-17:10"},
      {"days": ["mon-fri"], "hours": "17:10-23:00"}]},
    {"name": "Yusuf", "fasting": true, "shifts": [
      {"days": ["mon-fri"], "hours": "17:12-23:00"},
      {"days": ["mon-fri"], "hours": "09:00-17:09"},
      {"days": ["mon-fri"], "hours": "17:08-17:12"}]}
    `)

  with_files(family, three_days, () => {
    expect lines_after_iftar() == [
      "Amina needs a break at work for iftar, 17:07-17:22.",
      "Yusuf needs a break at work for iftar, 17:07-17:22.",
    ]
  })
}

test "a break for suhoor runs on through shifts that start on different days" with scenarios {
  family = london_family(`
    {"name": "Amina", "fasting": true, "shifts": [
      {"days": ["tue"], "hours": "22:00-05:35"},
      {"days": ["wed"], "hours": "05:35-08:00"}]}
    `)

  with_files(family, three_days, () => {
    expect run_command("family times --date 2027-02-10") == printed("""
      Wed 10 Feb 2027, day 2 or 3: dawn 05:45, sunset 17:07
        Certain:
          Suhoor 05:15-05:45: nobody can be home for all of it.
          Amina needs a break at work for suhoor, 05:30-05:45.
          Iftar 17:07-17:52: everyone can be home.
      """)
  })
}

test "someone whose break is cut short takes food, unless they're home for the rest"
    with scenarios {
  family = london_family(`
    {"name": "Amina", "fasting": true,
     "shifts": [{"days": ["mon-fri"], "hours": "09:00-17:08", "commute_minutes": 60}]},
    {"name": "Yusuf", "fasting": true,
     "shifts": [{"days": ["mon-fri"], "hours": "09:00-17:08"}]},
    {"name": "Idris", "fasting": true,
     "shifts": [{"days": ["mon-fri"], "hours": "09:00-17:22", "commute_minutes": 60}]}
    `)

  with_files(family, three_days, () => {
    expect lines_after_iftar() == [
      "Amina needs a break at work for iftar, 17:07-17:08.",
      "Amina should take food along for iftar.",
      "Yusuf needs a break at work for iftar, 17:07-17:08.",
      "Yusuf is home for part of iftar, 17:08-17:52.",
      "Idris needs a break at work for iftar, 17:07-17:22.",
    ]
  })
}

test "a minute at home between two shifts doesn't make up for a short break" with scenarios {
  family = london_family(`
    {"name": "Idris", "fasting": true, "shifts": [
      {"days": ["mon-fri"], "hours": "09:00-17:10"},
      {"days": ["mon-fri"], "hours": "17:11-23:00"}]}
    `)

  with_files(family, three_days, () => {
    expect lines_after_iftar() == [
      "Idris needs a break at work for iftar, 17:07-17:10.",
      "Idris should take food along for iftar.",
      "Idris is home for part of iftar, 17:10-17:11.",
    ]
  })
}

test "someone with no time for suhoor at home or at work takes food along" with scenarios {
  family = london_family(`
    {"name": "Hana", "fasting": true,
     "shifts": [{"days": ["wed"], "hours": "05:40-13:00", "commute_minutes": 110}]}
    `)

  with_files(family, three_days, () => {
    expect run_command("family times --date 2027-02-10") == printed("""
      Wed 10 Feb 2027, day 2 or 3: dawn 05:45, sunset 17:07
        Certain:
          Suhoor 05:15-05:45: nobody can be home for all of it.
          Hana should take food along for suhoor.
          Iftar 17:07-17:52: everyone can be home.
          Hana can sleep at most 5 h 50 min, which is 1 h 10 min short.
      """)
  })
}
