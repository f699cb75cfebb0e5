// What to tell the family about one date, supposing that Ramadan falls in one particular way.
part advice_rules

import time
import ./breaks
import ./household { Household, MealLengths, Name }
import ./meals { Meal }
import ./months { Month }
import ./moves { Goal, Move }
import ./schedules { Schedule, schedules_around }
import ./shortfalls
import ./sleep
import ./spans { Span }
import ./timetable { Fast, Timetable }
import ./wall_clock { WallClock, days_after }

// A meal at home, with who can be there for all of it and who can't.
pub data Sitting { meal: Meal, span: Span, home: List<Name>, away: List<Name> }

pub type Advice =
  | no_times         // The timetable has no row for this date.
  | no_times_before  // It has none for the day of Ramadan before, so suhoor could be too early.
  | no_times_after   // It has none for the day of Ramadan after, so iftar could end too late.
  | sitting(Sitting)
  | part_of_iftar(name: Name, home: Span)
  | own_suhoor(name: Name, span: Span)  // At home, at another time than the shared one.
  | work_break(name: Name, meal: Meal, span: Span)
  | take_food(name: Name, meal: Meal)
  | move(name: Name, goal: Goal, move: Move)
  | no_move(name: Name, goal: Goal)  // The shift may move, but no permitted move would help.
  | short_sleep(name: Name, minutes: Int, needs_minutes: Int)

// Returns none if the advice is for the whole family.
pub fn Advice.owner(self) -> Str? {
  match self {
    :no_times | :no_times_before | :no_times_after | :sitting(_) => none
    :part_of_iftar(name, _) | :own_suhoor(name, _) | :work_break(name, _, _) => name
    :take_food(name, _) | :move(name, _, _) | :no_move(name, _) | :short_sleep(name, _, _) => name
  }
}

// Returns nothing for a date outside the month.
pub fn advise(
  household: Household,
  timetable: Timetable,
  month: Month,
  date: time.Date,
) -> List<Advice> {
  // Dawn, sunset and the family's hours are all on the clock that the family will read them by.
  proved require timetable.clock.is_same_zone(household.time_zone)

  claim if timetable.fast_on(date) is some(fast) {
    every advice in result { keeps_the_fast(advice, fast) }
  }

  // Nobody is told to eat during any other date's fast, either.
  claim every advice in result {
    if advice.meal_time() is some(span) { timetable.has_no_fast_in(span) }
  }

  // A date of Ramadan that can't be planned is reported, and gets no other advice.
  claim result.has(:no_times) == (month.has(date) and timetable.fast_on(date) is none)
  claim if timetable.fast_on(date) is none {
    every advice in result { advice is :no_times }
  }

  // A fast that the timetable lacks could begin or end in this date's nights, so they're warned.
  claim result.has(:no_times_before) == is_beside_a_gap(date, -1, month, timetable)
  claim result.has(:no_times_after) == is_beside_a_gap(date, 1, month, timetable)

  claim if timetable.fast_on(date) is some(fast) {
    schedules = schedules_around(household, date, month, timetable.clock)
    every advice in result { has_the_right_goal(advice, schedules, fast) }
  }

  claim if month.has(date) and timetable.fast_on(date) is some(fast) {
    schedules = schedules_around(household, date, month, timetable.clock)
    covers_iftar(result, schedules, meals.iftar(fast, household.meals))
      and every advice in result { is_right_about_home(advice, schedules) }
  }

  claim if month.has(date) and timetable.fast_on(date) is some(fast) {
    schedules = schedules_around(household, date, month, timetable.clock)
    iftar = meals.iftar(fast, household.meals)
    (every advice in result { is_right_about_moves(advice, schedules, iftar) })
      and every schedule in schedules { covers_moves(result, schedule, iftar) }
  }

  // Everyone who is fasting is told how to get both meals.
  claim if month.has(date) and timetable.fast_on(date) is some(fast) {
    schedules = schedules_around(household, date, month, timetable.clock)
    feeds_at_suhoor(
      result,
      schedules,
      date,
      meals.shared_suhoor(date, fast, household.meals, schedules),
    )
      and (every schedule in schedules {
        not schedule.person.fasts_on(date) or covers_sunset(result, schedule, fast, household.meals)
      })
      and every advice in result { is_right_about_breaks(advice, schedules, date) }
  }

  claim if month.has(date) and timetable.fast_on(date) is some(fast) {
    schedules = schedules_around(household, date, month, timetable.clock)
    every advice in result {
      is_right_about_food(advice, schedules, fast, household.meals)
    }
  }

  // Nobody is asked to give up minutes, or to work hours that their employer hasn't allowed.
  claim every advice in result { keeps_terms(advice, household, month, timetable.clock) } by {
    permitted_advice_keeps_terms(advice, household, date, month, timetable.clock)
  }

  if not month.has(date) { return [] }
  fast = timetable.fast_on(date) else return [:no_times]
  schedules = schedules_around(household, date, month, timetable.clock)
  iftar = meals.iftar(fast, household.meals)
  shared = meals.shared_suhoor(date, fast, household.meals, schedules)
  warnings(date, month, timetable)
    + family_suhoor_advice(date, fast, shared, household.meals, schedules)
    + family_iftar_advice(date, fast, iftar, household.meals, schedules)
    + family_sleep_advice(date, month, timetable, household.meals, schedules)
}

fn warnings(date: time.Date, month: Month, timetable: Timetable) -> List<Advice> {
  proved require month.has(date) and timetable.fast_on(date) is not none
  claim every advice in result { advice.is_warning() }
  claim not result.has(:no_times)
  claim result.has(:no_times_before) == is_beside_a_gap(date, -1, month, timetable)
  claim result.has(:no_times_after) == is_beside_a_gap(date, 1, month, timetable)

  var advice = List<Advice>()
  if lacks_row(days_after(date, -1), month, timetable) { advice.push(:no_times_before) }
  if lacks_row(days_after(date, 1), month, timetable) { advice.push(:no_times_after) }
  advice
}

fn lacks_row(date: time.Date, month: Month, timetable: Timetable) -> Bool {
  month.has(date) and timetable.fast_on(date) is none
}

fn family_suhoor_advice(
  date: time.Date,
  fast: Fast,
  shared: Span,
  lengths: MealLengths,
  schedules: [Schedule],
) -> List<Advice> {
  proved require fast.allows_eating(shared)
  claim every advice in result { keeps_the_fast(advice, fast) and not advice.is_warning() }
  claim not result.has(:no_times)
  claim every advice in result { has_the_right_goal(advice, schedules, fast) }
  claim every advice in result { is_right_about_home(advice, schedules) }
  claim every advice in result { advice is not :move(_, _, _) | :no_move(_, _) }
  claim every advice in result { is_right_about_breaks(advice, schedules, date) }
  claim every advice in result { is_right_about_food(advice, schedules, fast, lengths) }
  claim feeds_at_suhoor(result, schedules, date, shared)

  var advice: List<Advice> = [:sitting(seat(:suhoor, shared, schedules))]
  for schedule in schedules {
    if not schedule.person.fasts_on(date) { continue }
    name = schedule.person.name
    match breaks.for_suhoor(schedule, fast, lengths, shared) {
      :at_home(span) => if span != shared { advice.push(:own_suhoor(name, span)) }
      :work_break(span) => advice.push(:work_break(name, :suhoor, span))
      :take_food => advice.push(:take_food(name, :suhoor))
    }
  }

  advice
}

fn family_iftar_advice(
  date: time.Date,
  fast: Fast,
  iftar: Span,
  lengths: MealLengths,
  schedules: [Schedule],
) -> List<Advice> {
  require fast.sunset == iftar.start < iftar.end <= (fast.next_dawn else iftar.end)
  claim every advice in result { keeps_the_fast(advice, fast) and not advice.is_warning() }
  claim not result.has(:no_times)
  claim every advice in result { has_the_right_goal(advice, schedules, fast) }
  claim every advice in result { is_right_about_home(advice, schedules) }
  claim covers_iftar(result, schedules, iftar)
  claim every advice in result { is_right_about_moves(advice, schedules, iftar) }
  claim every advice in result { is_permitted(advice, schedules) }
  claim every schedule in schedules { covers_moves(result, schedule, iftar) }
  claim every advice in result { is_right_about_breaks(advice, schedules, date) }
  claim every advice in result { is_right_about_food(advice, schedules, fast, lengths) }
  claim every schedule in schedules {
    not schedule.person.fasts_on(date) or covers_sunset(result, schedule, fast, lengths)
  }

  var advice: List<Advice> = [:sitting(seat(:iftar, iftar, schedules))]
  for schedule in schedules {
    advice += person_iftar_advice(date, fast, iftar, lengths, schedule)
  }

  advice
}

fn person_iftar_advice(
  date: time.Date,
  fast: Fast,
  iftar: Span,
  lengths: MealLengths,
  schedule: Schedule,
) -> List<Advice> {
  require fast.sunset == iftar.start < iftar.end <= (fast.next_dawn else iftar.end)
  claim every advice in result { keeps_the_fast(advice, fast) and not advice.is_warning() }
  claim not result.has(:no_times)
  claim every advice in result { has_the_right_goal(advice, [schedule], fast) }
  claim every advice in result {
    advice is not :sitting(_) and is_right_about_home(advice, [schedule])
  }

  claim covers_stays(result, schedule, iftar)
  claim every advice in result { is_right_about_moves(advice, [schedule], iftar) }
  claim every advice in result { is_permitted(advice, [schedule]) }
  claim covers_moves(result, schedule, iftar)
  claim every advice in result { is_right_about_breaks(advice, [schedule], date) }
  claim every advice in result { is_right_about_food(advice, [schedule], fast, lengths) }
  claim not schedule.person.fasts_on(date) or covers_sunset(result, schedule, fast, lengths)

  name = schedule.person.name
  var advice = List<Advice>()
  if schedule.person.fasts_on(date) {
    match breaks.for_iftar(schedule, fast, lengths) {
      :at_home(_) => {}
      :work_break(span) => {
        advice.push(:work_break(name, :iftar, span))
        if breaks.needs_food_after(span, schedule, fast, lengths) {
          advice.push(:take_food(name, :iftar))
        }
      }
      :take_food => advice.push(:take_food(name, :iftar))
    }
  }

  if schedule.is_home_for(iftar) { return advice }
  stays = schedule.home_during(iftar)
  for at, stay in stays {
    invariant every done in stays[..at] { advice.has(:part_of_iftar(name, done)) }

    advice.push(:part_of_iftar(name, stay))
  }

  prove covers_stays(advice, schedule, iftar)
  match moves.suggest(schedule, iftar) {
    :nothing_to_move => {}
    :none_helps(goal) => advice.push(:no_move(name, goal))
    :found(goal, move) => advice.push(:move(name, goal, move))
  }

  advice
}

fn family_sleep_advice(
  date: time.Date,
  month: Month,
  timetable: Timetable,
  lengths: MealLengths,
  schedules: [Schedule],
) -> List<Advice> {
  claim every advice in result {
    advice is :short_sleep(_, minutes, needs_minutes) and minutes < needs_minutes
  }

  eating = shortfalls.waking_meals(date, month, timetable, lengths, schedules)
  var advice = List<Advice>()
  for at, schedule in schedules {
    if person_sleep_advice(schedule, date, eating[at], timetable.clock) is some(short) {
      advice.push(short)
    }
  }

  advice
}

fn person_sleep_advice(
  schedule: Schedule,
  date: time.Date,
  eating: [Span],
  clock: WallClock,
) -> Advice? {
  // They're told just if they can't get what they need, and are told the true total.
  claim if sleep.total(schedule, date, eating, clock) returns total {
    needs = schedule.person.sleep.needs_minutes
    if total < needs {
      result == :short_sleep(schedule.person.name, total, needs)
    } else {
      result is none
    }
  }

  short = shortfalls.minutes_short(schedule, date, eating, clock)
  if short == 0 { return none }
  needs_minutes = schedule.person.sleep.needs_minutes
  :short_sleep(schedule.person.name, needs_minutes - short, needs_minutes)
}

fn seat(meal: Meal, span: Span, schedules: [Schedule]) -> Sitting {
  claim result.span == span and result.home.size + result.away.size == schedules.size
  claim result.meal == meal and result.lists_everyone(schedules)

  var home = List<Name>(), away = List<Name>()
  for schedule in schedules {
    if schedule.is_home_for(span) {
      home.push(schedule.person.name)
    } else {
      away.push(schedule.person.name)
    }
  }

  Sitting { meal, span, home, away }
}
