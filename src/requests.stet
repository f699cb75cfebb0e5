// The library's call for what someone could ask their employer: one change of hours for each shift
// that keeps them from iftar.
part request_rules

import time
import ./costs { Cost }
import ./household { Household, Shift }
import ./late_days { LateDay, best_offset, is_best_offset, granted, is_iftar_on }
import ./months { Month, could_be_in_ramadan, is_certain, possible_months }
import ./planner
import ./schedules { Schedule }
import ./spans { Span }
import ./timetable { Timetable }

pub data Request {
  shift: Shift,
  offset: Int?,  // Minutes later, or earlier if it's negative. None if no move would help.
  notes: List<EffectNote>,
}

// What a request would mean for a date. These are in the order of the printed lines.
pub type Effect =
  | moved
  | blocked  // The move, or some move if none is asked for, would suit but for other outings.
  | still_late
  | loses_suhoor
  | loses_sleep

pub data EffectNote {
  effect: Effect,
  date: time.Date,
  holds_for: List<Month>,  // The possible months in which the date has this effect.
  is_certain: Bool,
  lost_sleep_minutes: Int,  // For :loses_sleep, the most in any of those months. Otherwise 0.
}

pub type Refusal = unknown_name(Text) | missing_row(time.Date)

// Returns a request for each of their shifts that has late days. If `week_of` is given, only the
// late days in its week count.
pub fn for_person(
  household: Household,
  timetable: Timetable,
  name: Str,
  week_of: time.Date? = none,
) -> List<Request> {
  require timetable.clock.is_same_zone(household.time_zone), "the timetable is in another zone"
  claim fails
    == (not household.people.any(person => person.name == name) or any date: time.Date {
      could_be_in_ramadan(date, household) and timetable.fast_on(date) is none
    })

  // The requests are those of this person's shifts, and none is left out.
  claim if succeeds {
    any at, person in household.people {
      person.name == name
        and identical(
          result,
          person.shifts.filter_map(shift => for_shift(household, timetable, at, shift, week_of)),
        )
    }
  }

  at = household.people.find_where(each => each.name == name) else fail Refusal.unknown_name(name)
  for date in planner.possible_dates(household) {
    if timetable.fast_on(date) is none { fail Refusal.missing_row(date) }
  }

  household.people[at].shifts.filter_map(
    shift => for_shift(household, timetable, at, shift, week_of)
  )
}

fn for_shift(
  household: Household,
  timetable: Timetable,
  at: Int,
  shift: Shift,
  week_of: time.Date?,
) -> Request? {
  spec possible = distinct_months(household)
  spec late =
    late_days.find_all(possible, week_of, household, timetable, household.people[at], shift)
  claim (result is none) == late.is_empty()
  claim if result is some(request) {
    identical(request.shift, shift)
      and is_best_offset(request.offset, late)
      and tells_of_days(request.notes, late, request.offset, possible)
      and tells_of_costs(
        request.notes,
        costs.find_all(possible, household, timetable, at, late, request.offset),
        possible,
      )
      and marks_certainty(request.notes, possible)
  }

  // If it's granted, they're home for all of iftar on each day that it moves, and lose no other.
  claim if result is some(request) and request.offset is some(offset) {
    every month in possible {
      every date: time.Date, iftar: Span {
        if Schedule.around(household.people[at], date, month, timetable.clock) returns entered
            and granted(entered, late, month, offset) returns moved {
          if month.has(date)
              and is_iftar_on(iftar, date, household, timetable)
              and (says(request.notes, :moved, date, month) or entered.has_no_outing_in(iftar)) {
            moved.has_no_outing_in(iftar)
          }
        }
      }
    }
  }

  months = distinct_months(household)
  days = late_days.find_all(months, week_of, household, timetable, household.people[at], shift)
  if days.is_empty() { return none }
  offset = best_offset(days)
  all_costs = costs.find_all(months, household, timetable, at, days, offset)
  notes = notes_for(days, offset, all_costs, months)

  prove every day in days {
    every date: time.Date, iftar: Span {
      if day.month.has(date) and is_iftar_on(iftar, date, household, timetable) {
        day.iftars.has(iftar) and (day.date != date or day.iftar == iftar)
      }
    }
  }

  prove every month in months {
    every date: time.Date {
      if offset is some(asked) and says(notes, :moved, date, month) {
        any day in days {
          day.month == month and day.date == date and day.would_suit(asked)
        }
      }
    }
  }

  Request { shift, offset, notes }
}

// A month that the family lists twice mustn't count for more.
fn distinct_months(household: Household) -> List<Month> {
  claim every month: Month { result.has(month) == possible_months(household).has(month) }
  claim every at, month in result { not result[..at].has(month) }

  Set.of(possible_months(household)).keys()
}

// An effect on a date in one possible month.
data Finding { effect: Effect, date: time.Date, month: Month, lost_sleep_minutes: Int = 0 }

fn notes_for(
  days: [LateDay],
  offset: Int?,
  all_costs: [Cost],
  months: [Month],
) -> List<EffectNote> {
  claim tells_of_days(result, days, offset, months)
  claim tells_of_costs(result, all_costs, months)
  claim marks_certainty(result, months)

  late =
    days.map(day => Finding { effect: effect_on(day, offset), date: day.date, month: day.month })
  suhoor = all_costs
    .filter(cost => cost.loses_suhoor)
    .map(cost => Finding { effect: :loses_suhoor, date: cost.date, month: cost.month })
  sleep = all_costs.filter(cost => cost.lost_sleep_minutes > 0).map(cost => Finding {
    effect: :loses_sleep,
    date: cost.date,
    month: cost.month,
    lost_sleep_minutes: cost.lost_sleep_minutes,
  })

  findings = late + suhoor + sleep
  prove every date: time.Date, month: Month {
    is_found(findings, :loses_suhoor, date, month) == any cost in all_costs {
      cost.month == month and cost.date == date and cost.loses_suhoor
    }
  }

  prove every date: time.Date, month: Month {
    is_found(findings, :loses_sleep, date, month) == any cost in all_costs {
      cost.month == month and cost.date == date and cost.lost_sleep_minutes > 0
    }
  }

  effect_notes(findings, months)
}

fn effect_on(day: LateDay, offset: Int?) -> Effect {
  claim every effect: Effect { (result == effect) == has_effect(day, offset, effect) }
  claim result is :moved | :blocked | :still_late

  match offset {
    some(asked) if day.suits(asked) => :moved
    some(asked) if day.suits_alone(asked) => :blocked
    none if day.any_move_suits_alone() => :blocked
    else => :still_late
  }
}

// Returns one note for each date and effect, however many months it was found in.
fn effect_notes(findings: [Finding], months: [Month]) -> List<EffectNote> {
  claim every month in months {
    every date: time.Date, effect: Effect {
      says(result, effect, date, month) == is_found(findings, effect, date, month)
    }
  }

  claim marks_certainty(result, months)

  claim every note in result {
    every finding in findings {
      if finding.date == note.date and finding.effect == note.effect {
        finding.lost_sleep_minutes <= note.lost_sleep_minutes
      }
    }
  }

  Set.of(findings.map(finding => (finding.date, finding.effect))).keys().map(((date, effect)) => {
    alike = findings.filter(finding => finding.date == date and finding.effect == effect)
    holds_for = months.filter(month => alike.any(finding => finding.month == month))
    EffectNote {
      effect,
      date,
      holds_for,
      is_certain: is_certain(holds_for, months),
      lost_sleep_minutes: alike.map(finding => finding.lost_sleep_minutes).max()
        else panic("one at least is alike"),
    }
  })
}
