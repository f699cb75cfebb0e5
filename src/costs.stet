// What granting a request costs someone in suhoor and sleep.
import time
import ./breaks
import ./household { Household, MealLengths }
import ./late_days { LateDay, granted }
import ./meals
import ./months { Month }
import ./schedules { Schedule, schedules_around }
import ./shortfalls
import ./spans { Span }
import ./timetable { Timetable }

// The cost on one date of one possible month, which may be nothing.
pub data Cost { month: Month, date: time.Date, loses_suhoor: Bool, lost_sleep_minutes: Int }

// Looks at every date of each month, since a move can cost something on a date that isn't moved.
// `days` are late days of person `at`. If there's no move to ask for, there's no cost.
pub fn find_all(
  months: [Month],
  household: Household,
  timetable: Timetable,
  at: Int,
  days: [LateDay],
  offset: Int?,
) -> List<Cost> {
  claim every cost in result {
    offset is some(asked)
      and months.has(cost.month)
      and cost.month.has(cost.date)
      and cost == on(cost.date, cost.month, household, timetable, at, days, asked)
  }

  claim if offset is not none {
    every month in months {
      every date in month.dates() {
        result.any(cost => cost.month == month and cost.date == date)
      }
    }
  }

  asked = offset else return []
  months.flat_map(month => {
    month.dates().map(date => on(date, month, household, timetable, at, days, asked))
  })
}

// Compares the plan as entered with the plan once all the days that the move suits have been moved.
// The whole family is planned again, since the shared suhoor may move too.
fn on(
  date: time.Date,
  month: Month,
  household: Household,
  timetable: Timetable,
  at: Int,
  days: [LateDay],
  offset: Int,
) -> Cost {
  claim result.month == month and result.date == date

  // Suhoor is lost exactly if there's time for a whole one at home now, and none then.
  claim if timetable.fast_on(date) is some(fast) {
    now = Schedule.around(household.people[at], date, month, timetable.clock)
    window = meals.suhoor_window(fast, household.meals)
    result.loses_suhoor
      == (household.people[at].fasts_on(date)
        and can_eat_at_home(now, window, household.meals)
        and not can_eat_at_home(granted(now, days, month, offset), window, household.meals))
  }

  entered = schedules_around(household, date, month, timetable.clock)
  var moved = copy entered
  moved[at] = granted(entered[at], days, month, offset)

  lengths = household.meals
  eating_now = shortfalls.waking_meals(date, month, timetable, lengths, entered)
  eating_then = shortfalls.waking_meals(date, month, timetable, lengths, moved)
  short_now = shortfalls.minutes_short(entered[at], date, eating_now[at], timetable.clock)
  short_then = shortfalls.minutes_short(moved[at], date, eating_then[at], timetable.clock)
  Cost {
    month,
    date,
    loses_suhoor: household.people[at].fasts_on(date)
      and has_suhoor_at_home(date, timetable, lengths, entered, at)
      and not has_suhoor_at_home(date, timetable, lengths, moved, at),
    lost_sleep_minutes: max(short_then - short_now, 0),
  }
}

spec fn can_eat_at_home(schedule: Schedule, window: Span, lengths: MealLengths) -> Bool {
  opaque

  any slot: Span {
    window.contains(slot)
      and slot.end - slot.start == min(lengths.suhoor_minutes, window.end - window.start)
      and schedule.has_no_outing_in(slot)
  }
}

fn has_suhoor_at_home(
  date: time.Date,
  timetable: Timetable,
  lengths: MealLengths,
  schedules: [Schedule],
  at: Int,
) -> Bool {
  claim if timetable.fast_on(date) is some(fast) {
    result == can_eat_at_home(schedules[at], meals.suhoor_window(fast, lengths), lengths)
  }

  fast = timetable.fast_on(date) else panic("the timetable has each date of the month")
  shared = meals.shared_suhoor(date, fast, lengths, schedules)
  breaks.for_suhoor(schedules[at], fast, lengths, shared) is :at_home(_)
}
