// Input that the command refuses, and the reasons that it gives.
import server/scenarios { run_command, write_file }
import ../main {
  example_family, example_times, london_family, refused, small_family, three_days, two_days,
  with_files,
}

test "bad input is refused, with the reason" with scenarios {
  with_files(small_family, two_days, () => {
    expect run_command("family times --date 9999-12-31")
      == refused("9999-12-31 isn't in Ramadan for any of the family's first_days")
    expect run_command("family nothing") == refused("nothing: no such file or folder")

    write_file("times", two_days + "2027-02-09,05:36,17:05\n")
    expect run_command("family times") == refused("timetable: 2027-02-09: it has two rows")

    write_file("family", small_family.replace("Idris", "Amina"))
    expect run_command("family times") == refused("family: two people have the same name")
  })
}

test "the day before the earliest first day is refused" with scenarios {
  with_files(london_family(`{"name": "Amina", "fasting": true}`), three_days, () => {
    expect run_command("family times --date 2027-02-07")
      == refused("2027-02-07 isn't in Ramadan for any of the family's first_days")
  })
}

test "a misspelled field in the family's file is refused by name" with scenarios {
  family = london_family(`
    {"name": "Amina", "fasting": true,
     "shifts": [{"days": ["wed"], "hours": "09:00-17:00", "comute_minutes": 30}]}
    `)

  with_files(family, three_days, () => {
    expect run_command("family times --date 2027-02-10") == refused(
      "family: \"people[0].shifts[0]\": line 3: comute_minutes isn't allowed here. Did you mean commute_minutes?"
    )
  })
}

test "hours on a 12-hour clock are refused, and not misread" with scenarios {
  (fields, field) = each(
    (`"shifts": [{"days": ["mon-fri"], "hours": "9:00-5:00"}]`, "shifts[0].hours"),
    (`"school_runs": [{"days": ["mon-fri"], "hours": "4:50-5:30"}]`, "school_runs[0].hours"),
    (`"sleep": {"night": "10:30-6:30"}`, "sleep.night"),
  )

  family = london_family("\{\"name\": \"Amina\", \"fasting\": true, {fields}}")
  with_files(family, example_times, () => {
    expect run_command("family times --date 2027-02-10") == refused(
      "family: \"people[0].{field}\": must be a start and an end, such as 09:00-17:30 or 22:00-06:00: use the 24-hour clock with two digits"
    )
  })
}

test "a sunset on a 12-hour clock is refused" with scenarios {
  family = london_family(`{"name": "Amina", "fasting": true}`)
  with_files(family, three_days.replace("17:07", "5:07"), () => {
    expect run_command("family times --date 2027-02-10") == refused(
      "timetable: 2027-02-10: sunset has to be after noon: write 17:05 for 5:05 pm, or 24:05 for 00:05"
    )
  })
}

test "a ditto mark can't give a date another day's sunset" with scenarios {
  family = london_family(`{"name": "Amina", "fasting": true}`)
  times = """
    date,dawn,jamaat,sunset
    2027-02-10,05:45,06:05,17:07
    2027-02-11,05:43,",17:08
    2027-02-12,05:41,",17:10
    """

  with_files(family, times, () => {
    expect run_command("family times --date 2027-02-11") == refused(
      "timetable: a quote isn't closed, on line 3 (a row has to be one line, so write out any ditto marks)"
    )
  })
}

test "a repeated heading that's read is refused by name" with scenarios {
  times = "date,dawn,sunset,sunset\n2027-02-10,05:45,17:07,17:10\n"
  with_files(example_family, times, () => {
    expect run_command("family times --date 2027-02-10")
      == refused("timetable: sunset: two columns have the same name, on line 1")
  })
}

test "a page is refused for a stranger, a date outside Ramadan or with a request" with scenarios {
  with_files(example_family, example_times, () => {
    expect run_command("family times --person yusuf")
      == refused("nobody in the family is called yusuf")
    expect run_command("family times --person Yusuf --date 2027-03-11")
      == refused("2027-03-11 isn't in Ramadan for any of the family's first_days")

    both = run_command("family times --person Amina --request Amina")
    expect both.exit_code == 2 and both.stdout == ""
    expect both.stderr.contains("--person can't be used with --request")
  })
}

test "a request is refused for a stranger, a date outside Ramadan or a missing row" with scenarios {
  with_files(example_family, example_times, () => {
    expect run_command("family times --request Zainab")
      == refused("nobody in the family is called Zainab")
    expect run_command("family times --request Amina --date 2027-03-11")
      == refused("2027-03-11 isn't in Ramadan for any of the family's first_days")

    write_file("times", example_times.replace("2027-03-10,04:50,17:56\n", ""))
    expect run_command("family times --request Amina") == refused(
      "timetable: 2027-03-10: a request needs a row for each date that could be in Ramadan"
    )
  })
}
