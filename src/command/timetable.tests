// How the timetable's rows, and the lack of them, show in the plan.
import server/scenarios { CommandResult, run_command }
import ../main { london_family, printed, refused, small_family, with_files }
import ../samples { clock_text, date }
import ../wall_clock { days_after }

type MinuteOfHalfDay = Int where 0 <= it < 720
type FewRows = List<(MinuteOfHalfDay, MinuteOfHalfDay)?> where it.size <= 5

// The first days are two days before the clocks change, or a leap day or a new year.
table Place     | zone: Str             | first_day: Str {
  london_spring | "Europe/London"       | "2025-03-28"
  london_autumn | "Europe/London"       | "2025-10-24"
  lord_howe     | "Australia/Lord_Howe" | "2025-04-04"
  cairo         | "Africa/Cairo"        | "2022-12-30"
  kathmandu     | "Asia/Kathmandu"      | "2028-02-27"
}

test "each date is printed with the times in its own row" (place: Place, rows: FewRows)
    with scenarios {
  var lines = List<Text>(), expected = List<Text>()
  for at, row in rows {
    (dawn, afternoon) = row else {
      expected.push("")
      continue
    }

    // The rows are written last first, and any number of them may be missing.
    day = days_after(date(place.first_day), at)
    lines.insert(0, "{clock_text(720 + afternoon)},{day},{clock_text(dawn)}")
    expected.push(" dawn {clock_text(dawn)}, sunset {clock_text(720 + afternoon)}")
  }

  times = "sunset,date,dawn\n{lines.join("\n")}"
  family = small_family
    .replace("Europe/London", place.zone)
    .replace(`"2027-02-08", "2027-02-09"`, "\"{place.first_day}\"")

  with_files(family, times, () => {
    plan = run_command("family times")
    if place == :london_spring and rows.get(2) is some(some((dawn, _))) and 60 <= dawn < 120 {
      expect plan == refused("timetable: 2025-03-30: the clocks go forward over its dawn or sunset")
      return
    }

    headings = plan.stdout.lines().filter(line => line.contains(", day "))
    expect headings.map(line => copy (line.cut(':').1 else ""))
      == expected + List<Text>.filled(30 - rows.size, "")
  })
}

test "a timetable may repeat a heading that's ignored" with scenarios {
  family = london_family(`{"name": "Amina", "fasting": true}`)
  times = [
    "date,dawn,jamaat,zuhr,jamaat,sunset",
    "2027-02-09,5:46,6:05,12:20,13:00,17:05",
    `2027-02-10,5:45,"6:05, in the hall",12:20,"""",17:07`,
    "2027-02-11,5:43,6:05,12:20,13:00,17:08",
  ].join("\n")

  with_files(family, times, () => {
    expect run_command("family times --date 2027-02-10") == printed("""
      Wed 10 Feb 2027, day 2 or 3: dawn 05:45, sunset 17:07
        Certain:
          Suhoor 05:15-05:45: everyone can be home.
          Iftar 17:07-17:52: everyone can be home.
      """)
  })
}

test "a date is still planned if the rows next to it are missing, but with warnings"
    with scenarios {
  times = "date,dawn,sunset\n2016-06-21,01:50,24:03\n"
  family = `
    {"time_zone": "Atlantic/Reykjavik", "first_days": ["2016-06-06", "2016-06-07"], "people": [
      {"name": "Amina", "fasting": true, "shifts": [{"days": ["mon-fri"], "hours": "00:20-08:00"}]}
    ]}
    `

  with_files(family, times, () => {
    expect run_command("family times --date 2016-06-21") == CommandResult {
      stdout: """
        Tue 21 Jun 2016, day 15 or 16: dawn 01:50, sunset 00:03
          Certain:
            The timetable has no row for the day before. Check that suhoor is after that day's sunset.
            The timetable has no row for the day after. Check that iftar ends by that day's dawn.
            Suhoor 23:50-00:20 (starts the day before): everyone can be home.
            Iftar 00:03-00:48: nobody can be home for all of it.
            Amina is home for part of iftar, 00:03-00:20.

        """,
    }
  })
}

test "a missing row is warned of only for the months that have its date" with scenarios {
  times = """
    date,dawn,sunset
    2027-02-09,05:46,17:05
    2027-02-10,05:45,17:07
    2027-03-08,04:51,17:53
    2027-03-09,04:49,17:55
    """
  family = `
    {"time_zone": "Europe/London", "first_days": ["2027-02-08", "2027-02-09"],
     "month_lengths": [30], "people": [{"name": "Amina", "fasting": true}]}
    `

  with_files(family, times, () => {
    expect run_command("family times --date 2027-02-09") == CommandResult {
      stdout: """
        Tue 9 Feb 2027, day 1 or 2: dawn 05:46, sunset 17:05
          Certain:
            Suhoor 05:16-05:46: everyone can be home.
            Iftar 17:05-17:50: everyone can be home.
          If Ramadan starts on 8 Feb:
            The timetable has no row for the day before. Check that suhoor is after that day's sunset.

        """,
    }

    expect run_command("family times --date 2027-03-09") == CommandResult {
      stdout: """
        Tue 9 Mar 2027, day 29 or 30: dawn 04:49, sunset 17:55
          Certain:
            Suhoor 04:19-04:49: everyone can be home.
            Iftar 17:55-18:40: everyone can be home.
          If Ramadan starts on 9 Feb:
            The timetable has no row for the day after. Check that iftar ends by that day's dawn.

        """,
    }
  })
}
