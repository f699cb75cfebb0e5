// The command that drives the library:
// ramadan-planner FAMILY TIMETABLE [--date DATE] [--request NAME | --person NAME]
import cli
import io
import system
import time
import ./household { Household }
import ./pages
import ./planner
import ./report
import ./requests
import ./timetable { Timetable }

// Lays a family's shifts and school runs over its Ramadan timetable.
data Options {
  family: cli.File,     // the household, as JSON
  timetable: cli.File,  // the mosque's timetable, as CSV with the columns date, dawn and sunset
  date: time.Date?,     // plan just this date, or with --request, ask for just its week
  request: Text?,       // print the changes of hours that this person could ask for, not the plan
  person: Text?,        // print just this person's part of the plan
} where request is none or person is none, "--person can't be used with --request"

Options is cli.Cli {
  family as "FAMILY",
  timetable as "TIMETABLE",
  date as "--date DATE",
  request as "--request NAME",
  person as "--person NAME"
}

data BadInput { message: Text }

fn read_text(file: cli.File) -> Text {
  io.read_text(file.path()) catch e { fail BadInput { message: e.unquoted() } }
}

fn output_text(options: Options) -> Text {
  family_text = read_text(options.family)
  household = Household.read(family_text) catch e { fail BadInput { message: "family: {e}" } }
  timetable_text = read_text(options.timetable)
  timetable = Timetable.read(timetable_text, household.time_zone) catch e {
    fail BadInput { message: "timetable: {e}" }
  }

  if options.date is some(date) and not planner.possible_dates(household).has(date) {
    fail BadInput { message: "{date} isn't in Ramadan for any of the family's first_days" }
  }

  if options.request is some(name) {
    return requests_text(household, timetable, name, options.date)
  }

  if options.person is some(name) { return page_text(household, timetable, name, options.date) }

  date = options.date else return report.show(planner.plan(household, timetable), household)
  report.show([planner.plan_day(household, timetable, date)], household)
}

fn requests_text(
  household: Household,
  timetable: Timetable,
  name: Str,
  week_of: time.Date?,
) -> Text {
  found = requests.for_person(household, timetable, name, week_of) catch e {
    fail BadInput {
      message: match e {
        :unknown_name(_) => unknown_name_message(name)
        :missing_row(date) =>
          "timetable: {date}: a request needs a row for each date that could be in Ramadan"
      },
    }
  }

  report.show_requests(found, name, household)
}

fn page_text(household: Household, timetable: Timetable, name: Str, only: time.Date?) -> Text {
  days = pages.for_person(household, timetable, name, only) catch _ {
    fail BadInput { message: unknown_name_message(name) }
  }

  report.show_page(days, name, household)
}

fn unknown_name_message(name: Str) -> Text { "nobody in the family is called {name}" }

fn main() -> u8 {
  options = cli.read<Options>("ramadan-planner") catch e { return cli.report(e) }
  text = output_text(options) catch e {
    return io.report(2, "ramadan-planner: {system.unquoted_line(e.message)}")
  }

  Console.print(text.trim_end())
  0
}
