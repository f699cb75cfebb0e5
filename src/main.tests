// The setup for the tests in command/, which run the real main on a simulated machine.
import server/scenarios { CommandResult, run_command }

// Runs `scene` on a machine whose files "family" and "times" have these texts.
pub fn with_files(family: Str, times: Str, scene: fn()) {
  scenarios.run(main, autostart: false, files: [("family", family), ("times", times)], scene)
}

pub fn printed(lines: Str) -> CommandResult { CommandResult { stdout: "{lines}\n" } }

pub fn refused(message: Str) -> CommandResult {
  CommandResult { exit_code: 2, stderr: "ramadan-planner: {message}\n" }
}

pub const example_family: Str = embed "../example/family.json"
pub const example_times: Str = embed "../example/timetable.csv"

pub const small_family = `
  {
    "time_zone": "Europe/London",
    "first_days": ["2027-02-08", "2027-02-09"],
    "people": [
      {"name": "Amina", "fasting": true},
      {"name": "Idris", "fasting": false},
      {"name": "Yusuf", "fasting": false, "shifts": [{"days": ["tue"], "hours": "09:00-17:30"}]}
    ]
  }
  `

// Returns the file of a family in London, whose Ramadan starts on 8 or 9 February 2027. `people`
// are the entries in its list.
pub fn london_family(people: Str) -> Text {
  """
    \{"time_zone": "Europe/London", "first_days": ["2027-02-08", "2027-02-09"],
     "people": [{people}]}
    """
}

pub const two_days = "date,dawn,sunset\n2027-02-08,05:38,17:02\n2027-02-09,05:36,17:04\n"

// Wednesday 10 February, and the dates on either side of it.
pub const three_days = """
  date,dawn,sunset
  2027-02-09,05:46,17:05
  2027-02-10,05:45,17:07
  2027-02-11,05:43,17:08
  """

// Plans Wednesday 10 February, and returns what's said after the two meals' lines. Everyone has to
// be home for suhoor, and nobody for iftar.
pub fn lines_after_iftar() -> List<Text> {
  plan = run_command("family times --date 2027-02-10")
  expect plan.exit_code == 0
  lines = plan.stdout.lines()
  expect lines[..4] == [
    "Wed 10 Feb 2027, day 2 or 3: dawn 05:45, sunset 17:07",
    "  Certain:",
    "    Suhoor 05:15-05:45: everyone can be home.",
    "    Iftar 17:07-17:52: nobody can be home for all of it.",
  ]

  lines[4..].map(line => line.trim_prefix("    "))
}
