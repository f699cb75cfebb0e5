// The command that drives the library: ramadan-planner FAMILY TIMETABLE [--date DATE]
import cli
import io
import system
import time
import ./household { Household }
import ./planner
import ./report
import ./timetable { Timetable }

// Lays a family's shifts and school runs over its Ramadan timetable.
data Options {
  family: cli.File,     // the household, as JSON
  timetable: cli.File,  // the mosque's timetable, as CSV with the columns date, dawn and sunset
  date: time.Date?,     // plan just this date
}

Options is cli.Cli {
  family as "FAMILY", timetable as "TIMETABLE", date as "--date DATE"
}

data BadInput { message: Text }

fn read_text(file: cli.File) -> Text {
  io.read_text(file.path()) catch e { fail BadInput { message: e.unquoted() } }
}

fn plan_text(options: Options) -> Text {
  family_text = read_text(options.family)
  household = Household.read(family_text) catch e { fail BadInput { message: "family: {e}" } }
  timetable_text = read_text(options.timetable)
  timetable = Timetable.read(timetable_text, household.time_zone) catch e {
    fail BadInput { message: "timetable: {e}" }
  }

  date = options.date else return report.show(planner.plan(household, timetable), household)
  day = planner.plan_day(household, timetable, date)
  if day.notes.is_empty() {
    fail BadInput { message: "{date} isn't in Ramadan for any of the family's first_days" }
  }

  report.show([day], household)
}

fn main() -> u8 {
  options = cli.read<Options>("ramadan-planner") catch e { return cli.report(e) }
  text = plan_text(options) catch e {
    return io.report(2, "ramadan-planner: {system.unquoted_line(e.message)}")
  }

  Console.print(text.trim_end())
  0
}
