// The terms in which advice.stet's claims are written.
part of advice

// When this advice has someone eat.
pub spec fn Advice.meal_time(self) -> Span? {
  match self {
    :sitting(sitting) => sitting.span
    :part_of_iftar(_, span) | :own_suhoor(_, span) | :work_break(_, _, span) => span
    :no_times | :no_times_before | :no_times_after => none
    :take_food(_, _) | :move(_, _, _) | :no_move(_, _) | :short_sleep(_, _, _) => none
  }
}

spec fn keeps_the_fast(advice: Advice, fast: Fast) -> Bool {
  span = advice.meal_time() else return true
  fast.allows_eating(span)
}

spec fn Advice.is_warning(self) -> Bool { self is :no_times_before | :no_times_after }

// This date and the one `days` later are both in the month, and only this one has a row.
spec fn is_beside_a_gap(date: time.Date, days: Int, month: Month, timetable: Timetable) -> Bool {
  month.has(date) and timetable.fast_on(date) is not none and any other: time.Date {
    time.days_between(date, other) == days and month.has(other) and timetable.fast_on(other) is none
  }
}

// A meal lists as home just those who have no outing during it, and lists the rest as away.
spec fn Sitting.lists_everyone(self, schedules: [Schedule]) -> Bool {
  @home == schedules.filter(each => each.has_no_outing_in(@span)).map(each => each.person.name)
    and @away
      == schedules.filter(each => not each.has_no_outing_in(@span)).map(each => each.person.name)
}

spec fn is_right_about_home(advice: Advice, schedules: [Schedule]) -> Bool {
  match advice {
    :sitting(sitting) => sitting.lists_everyone(schedules)
    :part_of_iftar(name, span) | :own_suhoor(name, span) =>
      schedules.any(schedule => schedule.person.name == name and schedule.has_no_outing_in(span))
    else => true
  }
}

// Iftar is listed, and so is each part of it for which someone who misses the rest is home.
spec fn covers_iftar(given: [Advice], schedules: [Schedule], iftar: Span) -> Bool {
  given.any(
    advice => advice is :sitting(sitting) and sitting.meal == :iftar and sitting.span == iftar
  ) and every schedule in schedules { covers_stays(given, schedule, iftar) }
}

spec fn covers_stays(given: [Advice], schedule: Schedule, iftar: Span) -> Bool {
  schedule.has_no_outing_in(iftar) or every stay: Span {
    if stay.start < stay.end and iftar.contains(stay) and schedule.has_no_outing_in(stay) {
      given.any(
        advice => advice is :part_of_iftar(name, part)
          and name == schedule.person.name
          and part.contains(stay)
      )
    }
  }
}

// Only someone who is fasting is given a break, and they're at work for all of it.
spec fn is_right_about_breaks(advice: Advice, schedules: [Schedule], date: time.Date) -> Bool {
  :work_break(name, _, span) = advice else return true
  schedules.any(schedule => {
    schedule.person.name == name
      and schedule.person.fasts_on(date)
      and schedule.is_at_work_for(span)
  })
}

// If they miss the shared suhoor, they're told where else to eat.
spec fn covers_suhoor(given: [Advice], schedule: Schedule, shared: Span) -> Bool {
  schedule.has_no_outing_in(shared) or given.any(advice => match advice {
    :own_suhoor(name, _) | :work_break(name, :suhoor, _) | :take_food(name, :suhoor) =>
      name == schedule.person.name
    else => false
  })
}

// If they're at work at sunset they get a break from that minute. They're told to take food if that
// leaves them short, or if they're on the road at sunset.
spec fn covers_sunset(
  given: [Advice],
  schedule: Schedule,
  fast: Fast,
  lengths: MealLengths,
) -> Bool {
  has_food =
    given.any(advice => advice is :take_food(name, :iftar) and name == schedule.person.name)
  if not schedule.is_at_work_at(fast.sunset) { return schedule.is_home_at(fast.sunset) or has_food }
  (has_food or not breaks.is_left_short(schedule, fast, lengths))
    and given.any(
      advice => advice is :work_break(name, :iftar, span)
        and name == schedule.person.name
        and breaks.is_full_length(span, schedule, fast, lengths)
    )
}

// Someone who is at work at sunset is told to take food only if their break leaves them short.
spec fn is_right_about_food(
  advice: Advice,
  schedules: [Schedule],
  fast: Fast,
  lengths: MealLengths,
) -> Bool {
  :take_food(name, :iftar) = advice else return true
  schedules.any(schedule => {
    schedule.person.name == name
      and (not schedule.is_at_work_at(fast.sunset) or breaks.is_left_short(schedule, fast, lengths))
  })
}

spec fn feeds_at_suhoor(
  given: [Advice],
  schedules: [Schedule],
  date: time.Date,
  shared: Span,
) -> Bool {
  given.any(
    advice => advice is :sitting(sitting) and sitting.meal == :suhoor and sitting.span == shared
  )
    and every schedule in schedules {
      not schedule.person.fasts_on(date) or covers_suhoor(given, schedule, shared)
    }
}

// Advice about a move is for sunset if the person is out at sunset, and for all of iftar if not.
spec fn has_the_right_goal(advice: Advice, schedules: [Schedule], fast: Fast) -> Bool {
  match advice {
    :move(name, goal, _) | :no_move(name, goal) => schedules.any(schedule => {
      schedule.person.name == name and schedule.is_home_at(fast.sunset) == (goal == :all_of_iftar)
    })
    else => true
  }
}

// A move is the best one that the person can make. They're told that none helps only if that's so,
// and they're owed an answer.
spec fn is_right_about_moves(advice: Advice, schedules: [Schedule], iftar: Span) -> Bool {
  match advice {
    :move(name, goal, move) => schedules.any(schedule => {
      schedule.person.name == name and moves.is_best_move(schedule, iftar, goal, move)
    })
    :no_move(name, goal) => schedules.any(schedule => {
      schedule.person.name == name
        and moves.no_move_helps(schedule, iftar, goal)
        and moves.is_owed_an_answer(schedule, iftar)
    })
    else => true
  }
}

// If a move would give them what they lack, they're told of one, and if they're owed an answer
// about moves, they get one.
spec fn covers_moves(given: [Advice], schedule: Schedule, iftar: Span) -> Bool {
  has_move = given.any(advice => advice is :move(name, _, _) and name == schedule.person.name)
  has_no = given.any(advice => advice is :no_move(name, _) and name == schedule.person.name)
  is_beyond_help = every goal: Goal {
    if moves.is_lacking(schedule, iftar, goal) { moves.no_move_helps(schedule, iftar, goal) }
  }

  has_move or (is_beyond_help and (has_no or not moves.is_owed_an_answer(schedule, iftar)))
}

spec fn is_permitted(advice: Advice, schedules: [Schedule]) -> Bool {
  :move(name, _, move) = advice else return true
  schedules.any(schedule => schedule.person.name == name and moves.is_permitted(schedule, move))
}

pub spec fn keeps_terms(
  advice: Advice,
  household: Household,
  month: Month,
  clock: WallClock,
) -> Bool {
  opaque

  :move(name, _, move) = advice else return true
  household.people.any(
    person => person.name == name and moves.keeps_terms(move, person, month, clock)
  )
}

proof fn permitted_advice_keeps_terms(
  advice: Advice,
  household: Household,
  date: time.Date,
  month: Month,
  clock: WallClock,
) {
  claim if schedules_around(household, date, month, clock) returns schedules {
    if is_permitted(advice, schedules) { keeps_terms(advice, household, month, clock) }
  }
}
