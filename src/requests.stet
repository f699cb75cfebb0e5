// The library's call for what someone could ask their employer: one change of hours for each shift
// that keeps them from iftar.
import time
import ./costs { Cost }
import ./household { Household, Shift }
import ./late_days { LateDay, best_offset }
import ./months { Month, possible_months }
import ./planner
import ./timetable { Timetable }

pub data Request {
  shift: Shift,
  offset: Int?,  // Minutes later, or earlier if it's negative. None if no move would help.
  notes: List<Note>,
}

// What a request would mean for a date. These are in the order of the printed lines.
pub type Effect =
  | moved
  | blocked  // The move, or some move if none is asked for, would suit but for other outings.
  | still_late
  | loses_suhoor
  | loses_sleep

pub data Note {
  effect: Effect,
  date: time.Date,
  holds_for: List<Month>,  // The possible months in which the date has this effect.
  is_certain: Bool,
  lost_sleep_minutes: Int,  // For :loses_sleep, the most in any of those months. Otherwise 0.
}

pub type Refusal = unknown_name(Text) | missing_row(time.Date)

// Returns a request for each of their shifts that has late days. If `week_of` is given, only the
// late days in its week count.
pub fn for_person(
  household: Household,
  timetable: Timetable,
  name: Str,
  week_of: time.Date? = none,
) -> List<Request> {
  require timetable.clock.is_same_zone(household.time_zone), "the timetable is in another zone"

  at = household.people.find_where(each => each.name == name) else fail Refusal.unknown_name(name)
  for date in planner.possible_dates(household) {
    if timetable.fast_on(date) is none { fail Refusal.missing_row(date) }
  }

  household.people[at].shifts.filter_map(
    shift => for_shift(household, timetable, at, shift, week_of)
  )
}

fn for_shift(
  household: Household,
  timetable: Timetable,
  at: Int,
  shift: Shift,
  week_of: time.Date?,
) -> Request? {
  // A month that the family lists twice mustn't count for more.
  months = Set.of(possible_months(household)).keys()
  person = household.people[at]
  days = months.flat_map(month => {
    month.dates()
      .filter(date => is_in_week(date, week_of))
      .filter_map(date => LateDay.find(household, timetable, person, shift, month, date))
  })

  if days.is_empty() { return none }
  offset = best_offset(days)
  var findings =
    days.map(day => Finding { effect: effect_on(day, offset), date: day.date, month: day.month })
  if offset is some(asked) {
    findings += months.flat_map(month => costs_in(month, household, timetable, at, days, asked))
  }

  Request { shift, offset, notes: compare(findings, months) }
}

// Weeks run from Monday to Sunday. Every date counts if no week is given.
fn is_in_week(date: time.Date, week_of: time.Date?) -> Bool {
  other = week_of else return true
  time.days_between(other, date) == date.weekday() - other.weekday()
}

fn effect_on(day: LateDay, offset: Int?) -> Effect {
  if offset is some(asked) and day.suits(asked) { return :moved }
  if day.suits_alone(offset) { :blocked } else { :still_late }
}

// An effect on a date in one possible month.
data Finding { effect: Effect, date: time.Date, month: Month, lost_sleep_minutes: Int = 0 }

// Looks at every date of the month, since a move can cost something on a date that isn't moved.
fn costs_in(
  month: Month,
  household: Household,
  timetable: Timetable,
  at: Int,
  days: [LateDay],
  offset: Int,
) -> List<Finding> {
  moved = days.filter(day => day.month == month and day.suits(offset)).map(day => day.duty)
  var findings = List<Finding>()
  for date in month.dates() {
    Cost { loses_suhoor, lost_sleep_minutes } =
      costs.on(date, month, household, timetable, at, moved, offset)
    if loses_suhoor {
      findings.push(Finding { effect: :loses_suhoor, date, month })
    }

    if lost_sleep_minutes > 0 {
      findings.push(Finding { effect: :loses_sleep, date, month, lost_sleep_minutes })
    }
  }

  findings
}

fn compare(findings: [Finding], months: [Month]) -> List<Note> {
  Set.of(findings.map(finding => (finding.date, finding.effect))).keys().map(((date, effect)) => {
    alike = findings.filter(finding => finding.date == date and finding.effect == effect)
    holds_for = months.filter(month => alike.any(finding => finding.month == month))
    Note {
      effect,
      date,
      holds_for,
      is_certain: months.all(month => holds_for.has(month)),
      lost_sleep_minutes: alike.map(finding => finding.lost_sleep_minutes).max()
        else panic("one at least is alike"),
    }
  })
}
