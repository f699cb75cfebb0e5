// A plan as text for the family to read.
part request_report

import printf
import time
import zone
import ./advice { Advice, Sitting }
import ./household { Household, MonthLength, Name }
import ./meals { Meal }
import ./months { Month, possible_months }
import ./moves { Move }
import ./planner { DayPlan }
import ./requests { Effect, EffectNote, Request }
import ./spans { Span }
import ./wall_clock { Date, Hours, WallClock }

pub fn show(days: [DayPlan], household: Household) -> Text {
  months = possible_months(household)
  days.map(day => show_day(day, months, household.time_zone)).join("\n")
}

// `name` and `household` are the ones that the page was made for.
pub fn show_page(days: [DayPlan], name: Str, household: Household) -> Text {
  if days.is_empty() {
    return "{printf.replace_control_chars(name)} has nothing to arrange.\n"
  }

  show(days, household)
}

fn show_day(day: DayPlan, months: [Month], clock: WallClock) -> Text {
  var text = "{heading(day, months, clock)}\n"
  groups = day.notes.sorted_by(note => not note.is_certain).group_by(note => note.holds_for)
  for holds_for, notes in groups {
    text.add(label_line(holds_for, notes[0].is_certain, months))
    for note in notes {
      text.add("    {printf.replace_control_chars(sentence(note.advice, day.date, clock))}\n")
    }
  }

  text
}

fn heading(day: DayPlan, months: [Month], clock: WallClock) -> Text {
  numbers = Set.of(months.filter_map(month => month.day_number(day.date))).keys().sorted()
  place = if numbers.is_empty() {
    "not in Ramadan"
  } else {
    "day {numbers.map(n => "{n}").join(" or ")}"
  }

  title = "{show_date("%a %-d %b %Y", day.date)}, {place}"
  fast = day.fast else return title
  "{title}: dawn {clock.show(fast.dawn)}, sunset {clock.show(fast.sunset)}"
}

// Heads a group of notes that hold for the same months, in a plan, a page or a request.
fn label_line(holds_for: [Month], is_certain: Bool, months: [Month]) -> Text {
  if is_certain { "  Certain:\n" } else { "  {condition(holds_for, months)}:\n" }
}

// One alternative in a condition. It has no length if it holds however long the month is.
data Case { first_day: Date, length: MonthLength? }

spec fn Case.covers(self, month: Month) -> Bool {
  @first_day == month.first_day and (@length is none or @length == month.length)
}

// Mentions the month's length only where it matters.
fn cases(holds_for: [Month], months: [Month]) -> List<Case> {
  // However the month falls, the family finds that the condition is met just if the advice holds.
  claim every month in months {
    result.any(case => case.covers(month)) == holds_for.has(month)
  }

  var found = List<Case>()
  for at, held in holds_for {
    invariant every month in months {
      if found.any(case => case.covers(month)) { holds_for.has(month) }
    }

    invariant every done in holds_for[..at] { found.any(case => case.covers(done)) }

    is_any_length = months.all(month => month.first_day != held.first_day or holds_for.has(month))
    found.push_unique(Case {
      first_day: held.first_day,
      length: if is_any_length { none } else { held.length },
    })
  }

  found
}

fn condition(holds_for: [Month], months: [Month]) -> Text {
  "If Ramadan {cases(holds_for, months).map(case => show_case(case)).join(", or ")}"
}

fn show_case(case: Case) -> Text {
  start = "starts on {short_date(case.first_day)}"
  length = case.length else return start
  "{start} and has {length} days"
}

fn sentence(advice: Advice, date: time.Date, clock: WallClock) -> Text {
  match advice {
    :no_times => "The timetable has no row for this date. Add one to plan it."
    :no_times_before =>
      "The timetable has no row for the day before. Check that suhoor is after that day's sunset."
    :no_times_after =>
      "The timetable has no row for the day after. Check that iftar ends by that day's dawn."
    :sitting(sitting) => "{sitting.meal.title} {show_meal(sitting.meal, sitting.span, date, clock)}: {guests(sitting)}."
    :part_of_iftar(name, home) => "{name} is home for part of iftar, {show_span(home, clock)}."
    :own_suhoor(name, span) =>
      "{name} can have suhoor at home separately, {show_meal(:suhoor, span, date, clock)}."
    :work_break(name, meal, span) =>
      "{name} needs a break at work for {meal.name}, {show_meal(meal, span, date, clock)}."
    :take_food(name, meal) => "{name} should take food along for {meal.name}."
    :move(name, :sunset, move) => "{name} could be home at sunset by {show_move(move, clock)}."
    :move(name, :all_of_iftar, move) =>
      "{name} could be home for all of iftar by {show_move(move, clock)}."
    :no_move(name, :sunset) => "No permitted shift move would have {name} home for iftar."
    :no_move(name, :all_of_iftar) =>
      "No permitted shift move would have {name} home for all of iftar."
    :short_sleep(name, minutes, needs_minutes) => "{name} can sleep at most {show_minutes(minutes)}, which is {show_minutes(needs_minutes - minutes)} short."
  }
}

fn guests(sitting: Sitting) -> Text {
  if sitting.away.is_empty() { return "everyone can be home" }
  if sitting.home.is_empty() { return "nobody can be home for all of it" }
  "{show_names(sitting.home, "and")} can be home, but not {show_names(sitting.away, "or")}"
}

fn show_move(move: Move, clock: WallClock) -> Text {
  "working {show_span(move.work, clock)}, {show_offset(move.offset)}"
}

fn show_offset(offset: Int) -> Text {
  direction = if offset < 0 { "earlier" } else { "later" }
  "{show_minutes(offset.abs())} {direction}"
}

fn show_minutes(minutes: Int) -> Text {
  if minutes < 60 { return "{minutes} min" }
  if minutes % 60 == 0 { "{minutes / 60} h" } else { "{minutes / 60} h {minutes % 60} min" }
}

expect [0, 59, 60, 135].map(minutes => show_minutes(minutes))
  == ["0 min", "59 min", "1 h", "2 h 15 min"]

fn show_names(names: [Name], conjunction: Str) -> Text {
  last = names.size - 1
  if last == 0 { names[0] } else { "{names[..last].join(", ")} {conjunction} {names[last]}" }
}

// `date` is the one in the heading.
fn show_meal(meal: Meal, span: Span, date: time.Date, clock: WallClock) -> Text {
  hours = show_span(span, clock)
  starts_before = meal == :suhoor and clock.date_at(span.start) < date
  if starts_before { "{hours} (starts the day before)" } else { hours }
}

fn show_span(span: Span, clock: WallClock) -> Text {
  "{clock.show(span.start)}-{clock.show(span.end)}"
}

fn show_date(pattern: Str, date: time.Date) -> Text { zone.format(pattern, date.start_of_day()) }

fn short_date(date: time.Date) -> Text { show_date("%-d %b", date) }
