// What to tell the family about one date, supposing that Ramadan falls in one particular way.
import time
import ./breaks
import ./household { Household, MealLengths, Name }
import ./meals { Meal }
import ./months { Month }
import ./moves { Goal, Move }
import ./schedules { Schedule, is_entered }
import ./sleep
import ./spans { Span }
import ./timetable { Fast, Timetable }
import ./wall_clock { WallClock, days_after }

// A meal at home, with who can be there for all of it and who can't.
pub data Sitting { meal: Meal, span: Span, home: List<Name>, away: List<Name> }

pub type Advice =
  | no_times  // The timetable has no row for this date.
  | sitting(Sitting)
  | part_of_iftar(name: Name, home: Span)
  | own_suhoor(name: Name, span: Span)  // At home, at another time than the shared one.
  | work_break(name: Name, meal: Meal, span: Span)
  | take_food(name: Name, meal: Meal)
  | move(name: Name, goal: Goal, move: Move)
  | no_move(name: Name, goal: Goal)  // The shift may move, but no permitted move would help.
  | short_sleep(name: Name, minutes: Int, needs_minutes: Int)

// When this advice has someone eat.
pub spec fn Advice.meal_time(self) -> Span? {
  match self {
    :sitting(sitting) => sitting.span
    :part_of_iftar(_, span) | :own_suhoor(_, span) | :work_break(_, _, span) => span
    :no_times | :take_food(_, _) | :move(_, _, _) | :no_move(_, _) | :short_sleep(_, _, _) => none
  }
}

spec fn keeps_the_fast(advice: Advice, fast: Fast) -> Bool {
  span = advice.meal_time() else return true
  fast.allows_eating(span)
}

// A meal lists as home just those who have no outing during it, and lists the rest as away.
spec fn Sitting.lists_everyone(self, schedules: [Schedule]) -> Bool {
  @home == schedules.filter(each => each.has_no_outing_in(@span)).map(each => each.person.name)
    and @away
      == schedules.filter(each => not each.has_no_outing_in(@span)).map(each => each.person.name)
}

spec fn is_right_about_home(advice: Advice, schedules: [Schedule]) -> Bool {
  match advice {
    :sitting(sitting) => sitting.lists_everyone(schedules)
    :part_of_iftar(name, span) | :own_suhoor(name, span) =>
      schedules.any(schedule => schedule.person.name == name and schedule.has_no_outing_in(span))
    else => true
  }
}

// Iftar is listed, and so is each part of it for which someone who misses the rest is home.
spec fn covers_iftar(given: [Advice], schedules: [Schedule], iftar: Span) -> Bool {
  given.any(
    advice => advice is :sitting(sitting) and sitting.meal == :iftar and sitting.span == iftar
  ) and every schedule in schedules { covers_stays(given, schedule, iftar) }
}

spec fn covers_stays(given: [Advice], schedule: Schedule, iftar: Span) -> Bool {
  schedule.has_no_outing_in(iftar) or every stay: Span {
    if stay.start < stay.end and iftar.contains(stay) and schedule.has_no_outing_in(stay) {
      given.any(
        advice => advice is :part_of_iftar(name, part)
          and name == schedule.person.name
          and part.contains(stay)
      )
    }
  }
}

// Only someone who is fasting is given a break, and it's during one of their shifts.
spec fn is_right_about_breaks(advice: Advice, schedules: [Schedule], date: time.Date) -> Bool {
  :work_break(name, _, span) = advice else return true
  schedules.any(schedule => {
    schedule.person.name == name
      and schedule.person.fasts_on(date)
      and schedule.is_at_work_for(span)
  })
}

// If they miss the shared suhoor, they're told where else to eat.
spec fn covers_suhoor(given: [Advice], schedule: Schedule, shared: Span) -> Bool {
  schedule.has_no_outing_in(shared) or given.any(advice => match advice {
    :own_suhoor(name, _) | :work_break(name, :suhoor, _) | :take_food(name, :suhoor) =>
      name == schedule.person.name
    else => false
  })
}

// If they're at work at sunset they get a break from that minute, and if they're on the road
// they're told to take food.
spec fn covers_sunset(given: [Advice], schedule: Schedule, sunset: Int) -> Bool {
  if schedule.is_at_work_at(sunset) {
    given.any(
      advice => advice is :work_break(name, :iftar, span)
        and name == schedule.person.name
        and span.start == sunset < span.end
    )
  } else {
    schedule.is_home_at(sunset)
      or given.any(advice => advice is :take_food(name, :iftar) and name == schedule.person.name)
  }
}

spec fn feeds_at_suhoor(
  given: [Advice],
  schedules: [Schedule],
  date: time.Date,
  shared: Span,
) -> Bool {
  given.any(
    advice => advice is :sitting(sitting) and sitting.meal == :suhoor and sitting.span == shared
  )
    and every schedule in schedules {
      not schedule.person.fasts_on(date) or covers_suhoor(given, schedule, shared)
    }
}

// Advice about a move is for sunset if the person is out at sunset, and for all of iftar if not.
spec fn has_the_right_goal(advice: Advice, schedules: [Schedule], fast: Fast) -> Bool {
  match advice {
    :move(name, goal, _) | :no_move(name, goal) => schedules.any(schedule => {
      schedule.person.name == name and schedule.is_home_at(fast.sunset) == (goal == :all_of_iftar)
    })
    else => true
  }
}

// A move is the best one that the person can make, and they're told that none helps only if so.
spec fn is_right_about_moves(advice: Advice, schedules: [Schedule], iftar: Span) -> Bool {
  match advice {
    :move(name, goal, move) => schedules.any(schedule => {
      schedule.person.name == name and moves.is_best_move(schedule, iftar, goal, move)
    })
    :no_move(name, goal) => schedules.any(schedule => {
      schedule.person.name == name and moves.no_move_helps(schedule, iftar, goal)
    })
    else => true
  }
}

// If a move would give them what they lack, they're told of one, and if they're owed an answer
// about moves, they get one.
spec fn covers_moves(given: [Advice], schedule: Schedule, iftar: Span) -> Bool {
  has_move = given.any(advice => advice is :move(name, _, _) and name == schedule.person.name)
  has_no = given.any(advice => advice is :no_move(name, _) and name == schedule.person.name)
  is_beyond_help = every goal: Goal {
    if moves.is_lacking(schedule, iftar, goal) { moves.no_move_helps(schedule, iftar, goal) }
  }

  has_move or (is_beyond_help and (has_no or not moves.is_owed_an_answer(schedule, iftar)))
}

spec fn is_permitted(advice: Advice, schedules: [Schedule]) -> Bool {
  :move(name, _, move) = advice else return true
  schedules.any(schedule => schedule.person.name == name and moves.is_permitted(schedule, move))
}

pub spec fn keeps_terms(
  advice: Advice,
  household: Household,
  month: Month,
  clock: WallClock,
) -> Bool {
  opaque

  :move(name, _, move) = advice else return true
  household.people.any(
    person => person.name == name and moves.keeps_terms(move, person, month, clock)
  )
}

proof fn permitted_advice_keeps_terms(
  advice: Advice,
  schedules: [Schedule],
  household: Household,
  month: Month,
  clock: WallClock,
) {
  require is_permitted(advice, schedules), schedules.size == household.people.size
  require every at, schedule in schedules {
    identical(schedule.person, household.people[at])
      and every outing in schedule.outings { is_entered(outing, schedule.person, month, clock) }
  }

  claim keeps_terms(advice, household, month, clock)

  if advice is :move(_, _, move) {
    prove every schedule in schedules {
      if moves.is_permitted(schedule, move) {
        moves.keeps_terms(move, schedule.person, month, clock)
      }
    } by {
      moves.permitted_move_keeps_terms(schedule, move, month, clock)
    }
  }
}

// Returns nothing for a date outside the month.
pub fn advise(
  household: Household,
  timetable: Timetable,
  month: Month,
  date: time.Date,
) -> List<Advice> {
  claim if timetable.fast_on(date) is some(fast) {
    every advice in result { keeps_the_fast(advice, fast) }
  }

  // Nobody is told to eat during any other date's fast, either.
  claim every advice in result {
    if advice.meal_time() is some(span) { timetable.has_no_fast_in(span) }
  }

  claim if timetable.fast_on(date) is some(fast) {
    schedules = schedules_around(household, date, month, timetable.clock)
    every advice in result { has_the_right_goal(advice, schedules, fast) }
  }

  claim if month.has(date) and timetable.fast_on(date) is some(fast) {
    schedules = schedules_around(household, date, month, timetable.clock)
    covers_iftar(result, schedules, meals.iftar(fast, household.meals))
      and every advice in result { is_right_about_home(advice, schedules) }
  }

  claim if month.has(date) and timetable.fast_on(date) is some(fast) {
    schedules = schedules_around(household, date, month, timetable.clock)
    iftar = meals.iftar(fast, household.meals)
    (every advice in result { is_right_about_moves(advice, schedules, iftar) })
      and every schedule in schedules { covers_moves(result, schedule, iftar) }
  }

  // Everyone who is fasting is told how to get both meals.
  claim if month.has(date) and timetable.fast_on(date) is some(fast) {
    schedules = schedules_around(household, date, month, timetable.clock)
    feeds_at_suhoor(
      result,
      schedules,
      date,
      meals.shared_suhoor(date, fast, household.meals, schedules),
    )
      and (every schedule in schedules {
        not schedule.person.fasts_on(date) or covers_sunset(result, schedule, fast.sunset)
      })
      and every advice in result { is_right_about_breaks(advice, schedules, date) }
  }

  // Nobody is asked to give up minutes, or to work hours that their employer hasn't allowed.
  claim every advice in result { keeps_terms(advice, household, month, timetable.clock) }

  if not month.has(date) { return [] }
  fast = timetable.fast_on(date) else return [:no_times]
  schedules = schedules_around(household, date, month, timetable.clock)
  iftar = meals.iftar(fast, household.meals)
  shared = meals.shared_suhoor(date, fast, household.meals, schedules)
  suhoor_advice(date, fast, shared, household.meals, schedules)
    + iftar_advice(date, fast, iftar, household.meals, schedules)
    + sleep_advice(date, month, timetable, household.meals, schedules)
}

fn schedules_around(
  household: Household,
  date: time.Date,
  month: Month,
  clock: WallClock,
) -> List<Schedule> {
  from household
  claim result.size == household.people.size
  claim every at, person in household.people {
    identical(result[at], Schedule.around(person, date, month, clock))
  }

  claim every advice: Advice {
    if is_permitted(advice, result) { keeps_terms(advice, household, month, clock) }
  } by {
    permitted_advice_keeps_terms(advice, result, household, month, clock)
  }

  household.people.map(person => Schedule.around(person, date, month, clock))
}

fn suhoor_advice(
  date: time.Date,
  fast: Fast,
  shared: Span,
  lengths: MealLengths,
  schedules: [Schedule],
) -> List<Advice> {
  proved require fast.allows_eating(shared)
  claim every advice in result { keeps_the_fast(advice, fast) }
  claim every advice in result { has_the_right_goal(advice, schedules, fast) }
  claim every advice in result { is_right_about_home(advice, schedules) }
  claim every advice in result { advice is not :move(_, _, _) | :no_move(_, _) }
  claim every advice in result { is_right_about_breaks(advice, schedules, date) }
  claim feeds_at_suhoor(result, schedules, date, shared)

  var advice: List<Advice> = [:sitting(seat(:suhoor, shared, schedules))]
  for at, schedule in schedules {
    invariant every done in schedules[..at] {
      not done.person.fasts_on(date) or covers_suhoor(advice, done, shared)
    }

    if not schedule.person.fasts_on(date) { continue }
    name = schedule.person.name
    match breaks.for_suhoor(schedule, fast, lengths, shared) {
      :at_home(span) => if span != shared { advice.push(:own_suhoor(name, span)) }
      :work_break(span) => advice.push(:work_break(name, :suhoor, span))
      :take_food => advice.push(:take_food(name, :suhoor))
    }
  }

  advice
}

fn iftar_advice(
  date: time.Date,
  fast: Fast,
  iftar: Span,
  lengths: MealLengths,
  schedules: [Schedule],
) -> List<Advice> {
  require fast.sunset == iftar.start < iftar.end <= (fast.next_dawn else iftar.end)
  claim every advice in result { keeps_the_fast(advice, fast) }
  claim every advice in result { has_the_right_goal(advice, schedules, fast) }
  claim every advice in result { is_right_about_home(advice, schedules) }
  claim covers_iftar(result, schedules, iftar)
  claim every advice in result { is_right_about_moves(advice, schedules, iftar) }

  claim every advice in result { is_permitted(advice, schedules) }
  claim every schedule in schedules { covers_moves(result, schedule, iftar) }
  claim every advice in result { is_right_about_breaks(advice, schedules, date) }
  claim every schedule in schedules {
    not schedule.person.fasts_on(date) or covers_sunset(result, schedule, fast.sunset)
  }

  var advice: List<Advice> = [:sitting(seat(:iftar, iftar, schedules))]
  for at, schedule in schedules {
    invariant every done in schedules[..at] { covers_moves(advice, done, iftar) }
    invariant every done in schedules[..at] { covers_stays(advice, done, iftar) }
    invariant every done in schedules[..at] {
      not done.person.fasts_on(date) or covers_sunset(advice, done, fast.sunset)
    }

    advice += evening_advice(date, fast, iftar, lengths, schedule)
  }

  advice
}

fn evening_advice(
  date: time.Date,
  fast: Fast,
  iftar: Span,
  lengths: MealLengths,
  schedule: Schedule,
) -> List<Advice> {
  require fast.sunset == iftar.start < iftar.end <= (fast.next_dawn else iftar.end)
  claim every advice in result { keeps_the_fast(advice, fast) }
  claim every advice in result { has_the_right_goal(advice, [schedule], fast) }
  claim every advice in result {
    advice is not :sitting(_) and is_right_about_home(advice, [schedule])
  }

  claim covers_stays(result, schedule, iftar)
  claim every advice in result { is_right_about_moves(advice, [schedule], iftar) }

  claim every advice in result { is_permitted(advice, [schedule]) }
  claim covers_moves(result, schedule, iftar)
  claim every advice in result { is_right_about_breaks(advice, [schedule], date) }
  claim not schedule.person.fasts_on(date) or covers_sunset(result, schedule, fast.sunset)

  name = schedule.person.name
  var advice = List<Advice>()
  if schedule.person.fasts_on(date) {
    match breaks.for_iftar(schedule, fast, lengths) {
      :at_home(_) => {}
      :work_break(span) => advice.push(:work_break(name, :iftar, span))
      :take_food => advice.push(:take_food(name, :iftar))
    }
  }

  if schedule.is_home_for(iftar) { return advice }
  stays = schedule.home_during(iftar)
  for at, stay in stays {
    invariant every done in stays[..at] { advice.has(:part_of_iftar(name, done)) }

    advice.push(:part_of_iftar(name, stay))
  }

  prove covers_stays(advice, schedule, iftar)
  match moves.suggest(schedule, iftar) {
    :nothing_to_move => {}
    :none_helps(goal) => advice.push(:no_move(name, goal))
    :found(goal, move) => advice.push(:move(name, goal, move))
  }

  advice
}

fn sleep_advice(
  date: time.Date,
  month: Month,
  timetable: Timetable,
  lengths: MealLengths,
  schedules: [Schedule],
) -> List<Advice> {
  claim every advice in result {
    advice is :short_sleep(_, minutes, needs_minutes) and minutes < needs_minutes
  }

  // A date's sleep can be broken by the meals of other dates too, since each can last a day.
  sleep_days = schedules.map(schedule => sleep.day_of(schedule.person.sleep, date, timetable.clock))
  var meal_times = List.filled(schedules.size, List<Span>())
  for day in days_after(date, -3).through(days_after(date, 3)) {
    if not month.has(day) { continue }
    fast = timetable.fast_on(day) else continue
    iftar = meals.iftar(fast, lengths)
    both_meals = Span { start: meals.suhoor_window(fast, lengths).start, end: iftar.end }
    if not sleep_days.any(sleep_day => sleep_day.overlaps(both_meals)) { continue }

    shared = meals.shared_suhoor(day, fast, lengths, schedules)
    for at, schedule in schedules {
      if not schedule.person.fasts_on(day) { continue }
      if breaks.for_suhoor(schedule, fast, lengths, shared) is :at_home(span) {
        meal_times[at].push(span)
      }

      meal_times[at].push(iftar)
    }
  }

  var advice = List<Advice>()
  for at, schedule in schedules {
    minutes = sleep.total(schedule, date, meal_times[at], timetable.clock)
    needs_minutes = schedule.person.sleep.needs_minutes
    if minutes < needs_minutes {
      advice.push(:short_sleep(schedule.person.name, minutes, needs_minutes))
    }
  }

  advice
}

fn seat(meal: Meal, span: Span, schedules: [Schedule]) -> Sitting {
  // Everyone is listed, and whoever is listed as home has no outing during the meal.
  claim result.span == span and result.home.size + result.away.size == schedules.size
  claim every name in result.home {
    schedules.any(schedule => schedule.person.name == name and schedule.has_no_outing_in(span))
  }

  claim result.meal == meal and result.lists_everyone(schedules)

  var home = List<Name>(), away = List<Name>()
  for schedule in schedules {
    if schedule.is_home_for(span) {
      home.push(schedule.person.name)
    } else {
      away.push(schedule.person.name)
    }
  }

  Sitting { meal, span, home, away }
}
