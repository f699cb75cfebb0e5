// The library's call for one person's part of the family's plan.
import time
import ./advice { Advice }
import ./household { Household }
import ./planner { DayPlan, Note }
import ./timetable { Timetable }

pub data UnknownName { name: Text }

// Returns the dates that have advice for them alone, with that advice, the family's meals and any
// warnings. If `only` is given, no other date is looked at.
pub fn for_person(
  household: Household,
  timetable: Timetable,
  name: Str,
  only: time.Date? = none,
) -> List<DayPlan> {
  require timetable.clock.is_same_zone(household.time_zone), "the timetable is in another zone"

  if not household.people.any(person => person.name == name) { fail UnknownName { name } }
  days: List<DayPlan> = match only {
    some(date) => [planner.plan_day(household, timetable, date)]
    none => planner.plan(household, timetable)
  }

  days
    .filter(day => day.notes.any(note => note.advice.owner() == name))
    .map(day => DayPlan { ..day, notes: notes_for(name, day.notes) })
}

fn notes_for(name: Str, notes: [Note]) -> List<Note> {
  // Labels are printed in the order of their first notes. Grouping the notes before any are taken
  // out keeps that order, even where a label's first note is someone else's.
  groups = notes.group_by(note => note.holds_for).values()
  groups.flat_map(group => group.filter(note => is_shown_to(name, note.advice)))
}

// Warnings stay with the meals, which could fall in a fast that the timetable lacks.
fn is_shown_to(name: Str, advice: Advice) -> Bool {
  advice.owner() == name or advice is :sitting(_) | :no_times_before | :no_times_after
}
