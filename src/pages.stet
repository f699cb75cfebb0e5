// The library's call for one person's part of the family's plan.
import time
import ./advice { Advice }
import ./household { Household }
import ./months { could_be_in_ramadan }
import ./planner { DayPlan, AdviceNote }
import ./timetable { Timetable }

pub data UnknownName { name: Text }

// Returns the dates that have advice for them alone, with that advice, the family's meals and any
// warnings, and the dates that the timetable lacks. If `only` is given, no other date is looked at.
pub fn for_person(
  household: Household,
  timetable: Timetable,
  name: Str,
  only: time.Date? = none,
) -> List<DayPlan> {
  require timetable.clock.is_same_zone(household.time_zone), "the timetable is in another zone"
  claim fails == not household.people.any(person => person.name == name)

  // Each date on the page was asked for, and is their part of the family's plan for that date.
  claim if succeeds {
    every day in result {
      is_asked_for(day.date, only, household)
        and is_their_part(day, planner.plan_day(household, timetable, day.date), name)
    }
  }

  // None of their own lines is left out.
  claim if succeeds {
    every date: time.Date {
      if is_asked_for(date, only, household) {
        every note in planner.plan_day(household, timetable, date).notes {
          if is_own(note.advice, name) {
            result.any(day => day.date == date and day.notes.has(note))
          }
        }
      }
    }
  }

  // Nor is a date that they asked about and that couldn't be planned, whoever they are.
  claim if succeeds {
    every date: time.Date {
      if is_asked_for(date, only, household)
          and could_be_in_ramadan(date, household)
          and timetable.fast_on(date) is none {
        result.any(day => day.date == date and reports_no_row(day))
      }
    }
  }

  if not household.people.any(person => person.name == name) { fail UnknownName { name } }
  parts_for(name, family_plan(household, timetable, only))
}

fn family_plan(household: Household, timetable: Timetable, only: time.Date?) -> List<DayPlan> {
  proved require timetable.clock.is_same_zone(household.time_zone)
  claim every date: time.Date {
    result.any(day => day.date == date) == is_asked_for(date, only, household)
  }

  claim every day in result {
    identical(day, planner.plan_day(household, timetable, day.date))
  }

  claim every day in result {
    if could_be_in_ramadan(day.date, household) and timetable.fast_on(day.date) is none {
      reports_no_row(day)
    }
  }

  date = only else return planner.plan(household, timetable)
  [planner.plan_day(household, timetable, date)]
}

fn parts_for(name: Str, days: [DayPlan]) -> List<DayPlan> {
  claim every kept in result {
    any day in days { is_their_part(kept, day, name) }
  }

  claim every day in days {
    if concerns(day, name) {
      any kept in result { is_their_part(kept, day, name) }
    }
  }

  days.filter_map(day => part_for(name, day))
}

// Returns none if the date was planned, and has no line of their own.
fn part_for(name: Str, day: DayPlan) -> DayPlan? {
  claim (result is not none) == concerns(day, name)
  claim if result is some(kept) { is_their_part(kept, day, name) }

  if not day.notes.any(note => calls_for_date(name, note.advice)) { return none }
  DayPlan { ..day, notes: by_label(day.notes).filter(note => is_shown_to(name, note.advice)) }
}

// Labels are printed in the order of their first notes. Grouping the notes before any are taken out
// keeps that order, even where a label's first note is someone else's.
fn by_label(notes: [AdviceNote]) -> List<AdviceNote> {
  claim every note in result { notes.has(note) }
  claim every note in notes { result.has(note) }

  notes.group_by(note => note.holds_for).values().flat_map(group => group)
}

// Anyone could have something to arrange on a date that couldn't be planned.
fn calls_for_date(name: Str, advice: Advice) -> Bool {
  advice.owner() == name or advice is :no_times
}

// Warnings stay with the meals, which could fall in a fast that the timetable lacks.
fn is_shown_to(name: Str, advice: Advice) -> Bool {
  calls_for_date(name, advice) or advice is :sitting(_) | :no_times_before | :no_times_after
}

// The terms in which the claims are written.

spec fn is_asked_for(date: time.Date, only: time.Date?, household: Household) -> Bool {
  match only {
    some(asked) => date == asked
    none => could_be_in_ramadan(date, household)
  }
}

spec fn reports_no_row(day: DayPlan) -> Bool {
  any note in day.notes { note.advice is :no_times }
}

spec fn is_own(advice: Advice, name: Str) -> Bool {
  match advice {
    :work_break(whose, _, _) | :take_food(whose, _) | :own_suhoor(whose, _) => whose == name
    :part_of_iftar(whose, _) | :move(whose, _, _) | :no_move(whose, _) => whose == name
    :short_sleep(whose, _, _) => whose == name
    :sitting(_) | :no_times | :no_times_before | :no_times_after => false
  }
}

spec fn concerns(day: DayPlan, name: Str) -> Bool {
  reports_no_row(day) or any note in day.notes { is_own(note.advice, name) }
}

// `whole` concerns them, and `kept` has their own lines from it, the meals, what's said of missing
// rows, and nothing else. Each note keeps its months and its certainty, and so its label.
spec fn is_their_part(kept: DayPlan, whole: DayPlan, name: Str) -> Bool {
  kept.date == whole.date
    and kept.fast == whole.fast
    and concerns(whole, name)
    and (every note in kept.notes { whole.notes.has(note) and belongs_on_page(note.advice, name) })
    and every note in whole.notes {
      if belongs_on_page(note.advice, name) { kept.notes.has(note) }
    }
}

spec fn belongs_on_page(advice: Advice, name: Str) -> Bool {
  is_own(advice, name) or advice is :sitting(_) | :no_times | :no_times_before | :no_times_after
}
