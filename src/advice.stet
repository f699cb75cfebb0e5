// What to tell the family about one date, supposing that Ramadan falls in one particular way.
import time
import ./household { Household, Name }
import ./meals { Meal }
import ./months { Month }
import ./schedules { Schedule }
import ./spans { Span }
import ./timetable { Timetable }

// A meal at home, with who can be there for all of it and who can't.
pub data Sitting { meal: Meal, span: Span, home: List<Name>, away: List<Name> }

pub type Advice =
  | no_times  // The timetable has no row for this date.
  | sitting(Sitting)
  | part_of_iftar(name: Name, home: Span)

// Returns nothing for a date outside the month.
pub fn advise(
  household: Household,
  timetable: Timetable,
  month: Month,
  date: time.Date,
) -> List<Advice> {
  if not month.has(date) { return [] }
  fast = timetable.fast_on(date) else return [:no_times]
  schedules = household.people.map(person => Schedule.around(person, date, month, timetable.clock))
  suhoor = meals.shared_suhoor(date, fast, household.meals, schedules)
  iftar = meals.iftar(fast, household.meals)

  var advice: List<Advice> = [:sitting(seat(:suhoor, suhoor, schedules))]
  advice.push(:sitting(seat(:iftar, iftar, schedules)))
  for schedule in schedules {
    if schedule.is_home_for(iftar) { continue }
    for stay in schedule.home_during(iftar) {
      advice.push(:part_of_iftar(schedule.person.name, stay))
    }
  }

  advice
}

fn seat(meal: Meal, span: Span, schedules: [Schedule]) -> Sitting {
  // Everyone is listed, and whoever is listed as home has no outing during the meal.
  claim result.span == span and result.home.size + result.away.size == schedules.size
  claim every name in result.home {
    schedules.any(schedule => schedule.person.name == name and schedule.is_home_for(span))
  }

  var home = List<Name>(), away = List<Name>()
  for schedule in schedules {
    if schedule.is_home_for(span) {
      home.push(schedule.person.name)
    } else {
      away.push(schedule.person.name)
    }
  }

  Sitting { meal, span, home, away }
}
