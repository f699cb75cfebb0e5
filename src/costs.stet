// What granting a request costs someone in suhoor and sleep, on one date of one possible month.
import time
import ./advice { meal_times, schedules_around }
import ./breaks
import ./household { Household, MealLengths }
import ./meals
import ./months { Month }
import ./schedules { Duty, Schedule }
import ./sleep
import ./timetable { Timetable }

pub data Cost { loses_suhoor: Bool, lost_sleep_minutes: Int }

// Compares the plan as entered with the plan once the `moved` shifts of person `at` have all moved
// by `offset`. The whole family is planned again, since the shared suhoor may move too.
pub fn on(
  date: time.Date,
  month: Month,
  household: Household,
  timetable: Timetable,
  at: Int,
  moved: [Duty],
  offset: Int,
) -> Cost {
  entered = schedules_around(household, date, month, timetable.clock)
  var granted = copy entered
  granted[at] = entered[at].with_moved(moved, offset)

  lengths = household.meals
  short_now = minutes_short(date, month, timetable, lengths, entered, at)
  short_then = minutes_short(date, month, timetable, lengths, granted, at)
  Cost {
    loses_suhoor: household.people[at].fasts_on(date)
      and has_suhoor_at_home(date, timetable, lengths, entered, at)
      and not has_suhoor_at_home(date, timetable, lengths, granted, at),
    lost_sleep_minutes: max(short_then - short_now, 0),
  }
}

fn has_suhoor_at_home(
  date: time.Date,
  timetable: Timetable,
  lengths: MealLengths,
  schedules: [Schedule],
  at: Int,
) -> Bool {
  fast = timetable.fast_on(date) else panic("the timetable has each date of the month")
  shared = meals.shared_suhoor(date, fast, lengths, schedules)
  breaks.for_suhoor(schedules[at], fast, lengths, shared) is :at_home(_)
}

fn minutes_short(
  date: time.Date,
  month: Month,
  timetable: Timetable,
  lengths: MealLengths,
  schedules: [Schedule],
  at: Int,
) -> Int {
  eating = meal_times(date, month, timetable, lengths, schedules)
  slept = sleep.total(schedules[at], date, eating[at], timetable.clock)
  max(schedules[at].person.sleep.needs_minutes - slept, 0)
}
