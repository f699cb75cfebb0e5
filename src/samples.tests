// Short ways for tests to write their values.
import sim
import tasks
import time
import ./days { Days }
import ./household { Household, Person, Routine, Shift }
import ./months { Month }
import ./schedules { Schedule }
import ./spans { Span }
import ./timetable { Fast, Timetable }
import ./wall_clock { Date, Hours, WallClock, days_after }

pub fn date(text: Str) -> time.Date { time.Date.read(text) else panic("not a date") }

pub fn hours(text: Str) -> Hours { Hours.read(text) else panic("not hours") }

pub fn london() -> WallClock { WallClock.read("Europe/London") else panic("no such zone") }

pub fn days(text: Str) -> Days { Days.read(text) else panic("not days") }

// The first day of `ramadan`.
pub fn monday() -> time.Date { date("2027-02-08") }

pub fn ramadan() -> Month { Month { first_day: monday(), length: 30 } }

pub fn on_monday(text: Str) -> Span { london().span(monday(), hours(text)) }

pub fn shown(span: Span) -> Text { "{london().show(span.start)}-{london().show(span.end)}" }

pub fn clock_text(minutes: Int) -> Text {
  "{(minutes / 60).zero_pad(2)}:{(minutes % 60).zero_pad(2)}"
}

pub fn daily_shift(text: Str, commute: Int = 0) -> Shift {
  Shift { days: [days("mon-sun")], hours: hours(text), commute_minutes: commute }
}

// A daily shift that may move, with half an hour's commute.
pub fn flexible(usual: Str, within_hours: Str, step: Int = 1) -> Shift {
  Shift { ..daily_shift(usual, 30), may_move_within: hours(within_hours), step_minutes: step }
}

pub fn daily(text: Str) -> Routine { Routine { days: [days("mon-sun")], hours: hours(text) } }

pub fn adult(shifts: [Shift] = [], school_runs: [Routine] = []) -> Person {
  Person { name: "Amina", fasting: true, shifts: copy shifts, school_runs: copy school_runs }
}

pub fn schedule_of(person: Person) -> Schedule {
  Schedule.around(person, monday(), ramadan(), london())
}

// Takes dawn and sunset, as in 05:30-17:00.
pub fn fast_of(text: Str) -> Fast {
  daylight = on_monday(text)
  Fast { previous_sunset: none, dawn: daylight.start, sunset: daylight.end, next_dawn: none }
}

// `starts` are the possible first days, counted from `monday`.
pub fn family_of(people: [Person], starts: [Int] = [0]) -> Household {
  first_days: List<Date> = starts.map(start => days_after(monday(), start))
  Household { time_zone: london(), first_days, people: copy people }
}

// Each row is a date with its dawn and sunset, as in 05:30,17:00.
pub fn timetable_csv(rows: [(time.Date, Text)]) -> Text {
  "date,dawn,sunset\n" + rows.map(((day, times)) => "{day},{times}\n").join("")
}

pub fn timetable_of(rows: [(time.Date, Text)]) -> Timetable {
  Timetable.read(timetable_csv(rows), london()) catch _ { panic("the rows are valid") }
}

// Gives dawn as 05:30 and sunset as 17:00, for this many days from `monday`.
pub fn steady_timetable(day_count: Int) -> Timetable {
  timetable_of(List.filled_by(day_count, day => (days_after(monday(), day), "05:30,17:00")))
}

// Expects `call` to panic when it's given Amina's family in Paris, and a timetable read in London.
pub fn expect_panic_in_wrong_zone<E: Copy>(call: concurrent fn(Household, Timetable) fails E) {
  sim.allow_panics(1)
  paris = WallClock.read("Europe/Paris") else panic("no such zone")
  family = Household { ..family_of([adult()]), time_zone: paris }
  in_london = steady_timetable(31)
  expect tasks.isolated(() => call(family, in_london)) fails tasks.StopReport { .. }
}
