// How far someone's sleep falls short of what they need, once they've got up for their meals.
import time
import ./breaks
import ./household { MealLengths }
import ./meals
import ./months { Month }
import ./schedules { Schedule }
import ./sleep
import ./spans { Span }
import ./timetable { Timetable }
import ./wall_clock { WallClock, days_after }

// The time that a date's sleep depends on, `sleep.around_day`, reaches up to two days to either
// side of the date. A date's meals reach up to two days from it too, since a sunset can be after
// midnight and a meal can last a day. So the two can meet only if their dates are within four days.
const meal_reach_days = 4

// Returns 0 if they can get all that they need. `eating` is their own list from `waking_meals`.
pub fn minutes_short(schedule: Schedule, date: time.Date, eating: [Span], clock: WallClock) -> Int {
  max(schedule.person.sleep.needs_minutes - sleep.total(schedule, date, eating, clock), 0)
}

// Returns, for each person, the meals that could break their sleep for this date.
pub fn waking_meals(
  date: time.Date,
  month: Month,
  timetable: Timetable,
  lengths: MealLengths,
  schedules: [Schedule],
) -> List<List<Span>> {
  windows =
    schedules.map(schedule => sleep.around_day(schedule.person.sleep, date, timetable.clock))
  var times = List.filled(schedules.size, List<Span>())
  for day in days_after(date, -meal_reach_days).through(days_after(date, meal_reach_days)) {
    if not month.has(day) { continue }
    fast = timetable.fast_on(day) else continue
    iftar = meals.iftar(fast, lengths)
    both_meals = Span { start: meals.suhoor_window(fast, lengths).start, end: iftar.end }
    if not windows.any(window => window.overlaps(both_meals)) { continue }

    shared = meals.shared_suhoor(day, fast, lengths, schedules)
    for at, schedule in schedules {
      if not schedule.person.fasts_on(day) { continue }
      if breaks.for_suhoor(schedule, fast, lengths, shared) is :at_home(span) {
        times[at].push(span)
      }

      times[at].push(iftar)
    }
  }

  times
}
