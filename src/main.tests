// These tests run the real main on a simulated machine.
import server/scenarios { CommandResult, run_command, write_file }

const family = `
  {
    "time_zone": "Europe/London",
    "first_days": ["2027-02-08", "2027-02-09"],
    "people": [
      {"name": "Amina", "fasting": true},
      {"name": "Idris", "fasting": false},
      {"name": "Yusuf", "fasting": false, "shifts": [{"days": ["tue"], "hours": "09:00-17:30"}]}
    ]
  }
  `

const times = "date,dawn,sunset\n2027-02-08,05:38,17:02\n2027-02-09,05:36,17:04\n"

fn with_files(scene: fn()) {
  scenarios.run(main, autostart: false, files: [("family", family), ("times", times)], scene)
}

fn refused(message: Str) -> CommandResult {
  CommandResult { exit_code: 2, stderr: "ramadan-planner: {message}\n" }
}

test "the plan says what's certain, and what the rest depends on" with scenarios {
  with_files(() => {
    plan = run_command("family times").stdout
    expect plan.starts_with("""
      Mon 8 Feb 2027, day 1: dawn 05:38, sunset 17:02
        If Ramadan starts on 8 Feb:
          Suhoor 05:08-05:38: everyone can be home.
          Iftar 17:02-17:47: everyone can be home.

      Tue 9 Feb 2027, day 1 or 2: dawn 05:36, sunset 17:04
        Certain:
          Suhoor 05:06-05:36: everyone can be home.
          Iftar 17:04-17:49: Amina and Idris can be home, but not Yusuf.
          Yusuf is home for part of iftar, 17:30-17:49.
      """)
    expect plan.count(" 2027, day ") == 31
  })
}

test "one date can be planned by itself" with scenarios {
  with_files(() => {
    expect run_command("family times --date 2027-03-09") == CommandResult {
      stdout: """
        Tue 9 Mar 2027, day 29 or 30
          If Ramadan starts on 8 Feb and has 30 days, or starts on 9 Feb:
            The timetable has no row for this date. Add one to plan it.

        """,
    }
  })
}

test "a name can't send control codes to the terminal" with scenarios {
  with_files(() => {
    write_file("family", family.replace("Yusuf", `Yusuf\u001b[2J`))
    expect run_command("family times").stdout.contains("but not Yusuf\u{fffd}[2J.")
  })
}

test "bad input is refused, with the reason" with scenarios {
  with_files(() => {
    expect run_command("family times --date 9999-12-31")
      == refused("9999-12-31 isn't in Ramadan for any of the family's first_days")
    expect run_command("family nothing") == refused("nothing: no such file or folder")

    write_file("times", times + "2027-02-09,05:36,17:05\n")
    expect run_command("family times") == refused("timetable: 2027-02-09: it has two rows")

    write_file("family", family.replace("Idris", "Amina"))
    expect run_command("family times") == refused("family: two people have the same name")
  })
}
