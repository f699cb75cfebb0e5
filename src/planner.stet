// The library's main call, which plans each date for every way that Ramadan could fall.
import time
import ./advice { Advice, advise, keeps_terms }
import ./household { Household }
import ./months { Month, could_be_in_ramadan, is_certain, possible_months }
import ./timetable { Fast, Timetable }

pub data AdviceNote {
  advice: Advice,
  holds_for: List<Month>,  // The possible months that give this advice.
  is_certain: Bool,
}

pub data DayPlan {
  date: time.Date,
  fast: Fast?,  // None if the timetable has no row for this date.
  notes: List<AdviceNote>,
}

// Plans every date that could be in Ramadan, in order.
pub fn plan(household: Household, timetable: Timetable) -> List<DayPlan> {
  require timetable.clock.is_same_zone(household.time_zone), "the timetable is in another zone"
  claim every date: time.Date {
    result.any(day => day.date == date) == could_be_in_ramadan(date, household)
  }

  claim every at in 1..result.size { result[at - 1].date < result[at].date }
  claim every day in result { identical(day, plan_day(household, timetable, day.date)) }

  possible_dates(household).map(date => plan_day(household, timetable, date))
}

pub fn possible_dates(household: Household) -> List<time.Date> {
  claim every date: time.Date { result.has(date) == could_be_in_ramadan(date, household) }

  claim every at in 1..result.size { result[at - 1] < result[at] }

  dates = possible_months(household).flat_map(month => month.dates())
  prove every date in dates { could_be_in_ramadan(date, household) }
  distinct = Set.of(dates).keys()
  prove every date in distinct { dates.has(date) }
  prove every month in possible_months(household) {
    every date in month.dates() { dates.has(date) }
  }

  prove every date in dates { distinct.has(date) }
  distinct.sorted()
}

pub fn plan_day(household: Household, timetable: Timetable, date: time.Date) -> DayPlan {
  require timetable.clock.is_same_zone(household.time_zone), "the timetable is in another zone"
  claim result.date == date and result.fast == timetable.fast_on(date)

  // Nobody is told to eat between dawn and sunset, on this date or any other.
  claim every note in result.notes {
    if note.advice.meal_time() is some(span) { timetable.has_no_fast_in(span) }
  }

  // Nobody is asked to give up minutes, or to work hours that their employer hasn't allowed.
  claim every note in result.notes {
    every month in note.holds_for { keeps_terms(note.advice, household, month, timetable.clock) }
  } by {
    given_advice_keeps_terms(note.advice, household, timetable, month, date)
  }

  // Whichever way the moon is sighted, certain advice is what the family would have been told.
  claim every note in result.notes {
    every first_day in household.first_days {
      every length in household.month_lengths {
        if note.is_certain {
          advise(household, timetable, Month { first_day, length }, date).has(note.advice)
        }
      }
    }
  }

  // Nor does the family miss anything that it would have been told.
  claim every first_day in household.first_days {
    every length in household.month_lengths {
      every advice in advise(household, timetable, Month { first_day, length }, date) {
        result.notes.any(note => note.advice == advice)
      }
    }
  }

  // A note holds for just those possible months that give its advice, and there's at least one.
  claim every note in result.notes {
    not note.holds_for.is_empty() and every month in note.holds_for {
      possible_months(household).has(month)
        and advise(household, timetable, month, date).has(note.advice)
    }
  }

  claim every note in result.notes {
    every month in possible_months(household) {
      if advise(household, timetable, month, date).has(note.advice) { note.holds_for.has(month) }
    }
  }

  // Advice that holds for every possible month isn't made to look doubtful.
  claim every note in result.notes {
    note.is_certain == possible_months(household).all(month => note.holds_for.has(month))
  }

  // A date that could be in Ramadan and has no row is reported, and gets no other advice.
  claim result.notes.any(note => note.advice is :no_times)
    == (could_be_in_ramadan(date, household) and timetable.fast_on(date) is none)
  claim if timetable.fast_on(date) is none {
    every note in result.notes { note.advice is :no_times }
  }

  outcomes = possible_months(household).map(month => {
    Outcome { month, advice: advise(household, timetable, month, date) }
  })

  prove every outcome in outcomes {
    identical(outcome.advice, advise(household, timetable, outcome.month, date))
  }

  prove every outcome in outcomes {
    every advice in outcome.advice {
      if advice.meal_time() is some(span) { timetable.has_no_fast_in(span) }
    }
  }

  prove every month in possible_months(household) {
    outcomes.any(outcome => outcome.month == month)
  }

  prove every first_day in household.first_days {
    every length in household.month_lengths {
      outcomes.any(outcome => outcome.month == Month { first_day, length })
    }
  }

  notes = advice_notes(outcomes)

  // Without this step, the claim about a date with no row needs a long search.
  prove notes.any(note => note.advice is :no_times)
    == outcomes.any(outcome => outcome.advice.has(:no_times))

  DayPlan { date, fast: timetable.fast_on(date), notes }
}

// Picks out this one of `advise`'s many claims, which keeps the search in `plan_day` short.
proof fn given_advice_keeps_terms(
  advice: Advice,
  household: Household,
  timetable: Timetable,
  month: Month,
  date: time.Date,
) {
  require timetable.clock.is_same_zone(household.time_zone)
  claim if advise(household, timetable, month, date).has(advice) {
    keeps_terms(advice, household, month, timetable.clock)
  }
}

data Outcome { month: Month, advice: List<Advice> }

// Returns one note for each piece of advice, however many months give it.
fn advice_notes(outcomes: [Outcome]) -> List<AdviceNote> {
  claim every note in result {
    note.is_certain == outcomes.all(outcome => outcome.advice.has(note.advice))
  }

  // Nothing is made up.
  claim every note in result {
    not note.holds_for.is_empty() and every month in note.holds_for {
      outcomes.any(outcome => outcome.month == month and outcome.advice.has(note.advice))
    }
  }

  claim every note in result {
    every outcome in outcomes {
      if outcome.advice.has(note.advice) { note.holds_for.has(outcome.month) }
    }
  }

  // No month's advice is dropped.
  claim every outcome in outcomes {
    every advice in outcome.advice { result.any(note => note.advice == advice) }
  }

  months = outcomes.map(outcome => outcome.month)
  Set.of(outcomes.flat_map(outcome => outcome.advice)).keys().map(advice => {
    holds_for = outcomes.filter(outcome => outcome.advice.has(advice)).map(outcome => outcome.month)
    AdviceNote { advice, holds_for, is_certain: is_certain(holds_for, months) }
  })
}
