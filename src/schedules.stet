// When each person is away from home, in real time.
import time
import ./days { Days }
import ./household { Household, Minutes, Person, PositiveMinutes, Shift }
import ./months { Month }
import ./spans { Span, are_apart, is_covered }
import ./wall_clock { WallClock, days_after }

// A date's advice looks at the meals on either side, and a meal, a shift, a commute and a move can
// each last up to a day. So nothing further off than this can affect it.
const reach_days = 8

pub fn days_around(date: time.Date) -> List<time.Date> {
  days_after(date, -reach_days).through(days_after(date, reach_days))
}

// The employer lets a shift move by whole steps, as long as it stays inside the window.
pub data Limits { window: Span, step: PositiveMinutes }

// A shift on one date. One that has no limits can't be moved.
pub data Duty { work: Span, commute_out: Minutes, commute_home: Minutes, limits: Limits? }

pub type Outing = shift(Duty) | school_run(Span)

pub data Schedule { person: read Person, outings: List<Outing> }

// From leaving home to getting back.
pub fn Duty.away(self) -> Span {
  Span { start: @work.start - @commute_out, end: @work.end + @commute_home }
}

pub fn Duty.moved_by(self, offset: Int) -> Duty {
  Duty { ..self, work: Span { start: @work.start + offset, end: @work.end + offset } }
}

// It starts `offset` minutes after `before`, lasts as long, and has the same commutes.
pub spec fn Duty.is_moved_from(self, before: Duty, offset: Int) -> Bool {
  @work.start == before.work.start + offset
    and @work.end == before.work.end + offset
    and @commute_out == before.commute_out
    and @commute_home == before.commute_home
}

pub fn Outing.away(self) -> Span {
  match self {
    :shift(duty) => duty.away()
    :school_run(span) => span
  }
}

// It's on one of these days, and on none of the exceptions.
pub spec fn is_chosen(day: time.Date, days: [Days], exceptions: [Days]) -> Bool {
  (any chosen in days { chosen.has(day) })
    and every exception in exceptions { not exception.has(day) }
}

// The hours, commutes, limits and step are the ones that the family entered for this shift.
pub spec fn Duty.is_as_entered(
  self,
  shift: Shift,
  day: time.Date,
  month: Month,
  clock: WallClock,
) -> Bool {
  opaque

  has_its_limits = match @limits {
    some(limits) => shift.move_limits() is some(hours)
      and limits.window == clock.span(day, hours)
      and limits.step == shift.step_minutes
    none => shift.may_move_within is none
  }

  is_chosen(day, shift.days, shift.except)
    and @work == clock.span(day, if month.has(day) { shift.ramadan_hours() } else { shift.hours })
    and @commute_out == shift.commute_minutes
    and @commute_home == (shift.commute_home_minutes else shift.commute_minutes)
    and has_its_limits
}

spec fn is_entered_on(
  outing: Outing,
  day: time.Date,
  person: Person,
  month: Month,
  clock: WallClock,
) -> Bool {
  match outing {
    :shift(duty) => any shift in person.shifts { duty.is_as_entered(shift, day, month, clock) }
    :school_run(span) => any run in person.school_runs {
      is_chosen(day, run.days, run.except) and span == clock.span(day, run.hours)
    }
  }
}

pub spec fn is_entered(outing: Outing, person: Person, month: Month, clock: WallClock) -> Bool {
  opaque

  any day: time.Date { is_entered_on(outing, day, person, month, clock) }
}

spec fn has_all_on(
  outings: [Outing],
  day: time.Date,
  person: Person,
  month: Month,
  clock: WallClock,
) -> Bool {
  has_shifts = every shift in person.shifts {
    if is_chosen(day, shift.days, shift.except) {
      any outing in outings {
        outing is :shift(duty) and duty.is_as_entered(shift, day, month, clock)
      }
    }
  }

  has_shifts and every run in person.school_runs {
    if is_chosen(day, run.days, run.except) { outings.has(:school_run(clock.span(day, run.hours))) }
  }
}

// Returns everyone's schedule, in the order of the family's people.
pub fn schedules_around(
  household: Household,
  date: time.Date,
  month: Month,
  clock: WallClock,
) -> List<Schedule> {
  from household
  claim result.size == household.people.size
  claim every at, person in household.people {
    identical(result[at], Schedule.around(person, date, month, clock))
  }

  household.people.map(person => Schedule.around(person, date, month, clock))
}

// Returns the person's outings on the days around `date`, if Ramadan is this month.
pub fn Schedule.around(
  person: Person,
  date: time.Date,
  month: Month,
  clock: WallClock,
) -> Schedule {
  from person
  claim identical(result.person, person)

  // No shift or school run is made up.
  claim every outing in result.outings { is_entered(outing, person, month, clock) }

  // Nor is one left out, if it starts within eight days of the date.
  claim every day: time.Date {
    if time.days_between(date, day).abs() <= 8 {
      has_all_on(result.outings, day, person, month, clock)
    }
  }

  days = days_around(date)
  var outings = List<Outing>()
  for at, day in days {
    invariant every done in days[..at] { has_all_on(outings, done, person, month, clock) }

    outings += outings_on(day, person, month, clock)
  }

  Schedule { person, outings }
}

fn outings_on(day: time.Date, person: Person, month: Month, clock: WallClock) -> List<Outing> {
  claim every outing in result { is_entered_on(outing, day, person, month, clock) }
  claim has_all_on(result, day, person, month, clock)

  var outings = List<Outing>()
  for shift in person.shifts {
    if shift.starts_on(day) { outings.push(:shift(duty_on(day, shift, month, clock))) }
  }

  for run in person.school_runs {
    if run.falls_on(day) { outings.push(:school_run(clock.span(day, run.hours))) }
  }

  outings
}

pub fn duty_on(date: time.Date, shift: Shift, month: Month, clock: WallClock) -> Duty {
  claim if shift.starts_on(date) { result.is_as_entered(shift, date, month, clock) }

  hours = if month.has(date) { shift.ramadan_hours() } else { shift.hours }
  Duty {
    work: clock.span(date, hours),
    commute_out: shift.commute_minutes,
    commute_home: shift.commute_home_minutes else shift.commute_minutes,
    limits: shift.move_limits()
      .map(limits => Limits { window: clock.span(date, limits), step: shift.step_minutes }),
  }
}

// Returns their outings once each of the `moved` shifts has moved by `offset`.
pub fn Schedule.with_moved(self, moved: [Duty], offset: Int) -> Schedule {
  from self
  claim identical(result.person, @person) and result.outings.size == @outings.size
  claim every at, outing in @outings {
    if outing is :shift(duty) and moved.has(duty) {
      result.outings[at] is :shift(after) and after.is_moved_from(duty, offset)
    } else {
      result.outings[at] == outing
    }
  }

  outings = @outings.map(outing => {
    if outing is :shift(duty) and moved.has(duty) {
      Outing.shift(duty.moved_by(offset))
    } else {
      outing
    }
  })

  Schedule { person: @person, outings }
}

pub fn Schedule.duties(self) -> List<Duty> {
  @outings.filter_map(outing => if outing is :shift(duty) { duty } else { none })
}

// No minute from `start` up to `end` is spent on this outing, or on getting there and back.
pub spec fn Outing.misses(self, start: Int, end: Int) -> Bool {
  (leaves, back) = match self {
    :shift(duty) => (duty.work.start - duty.commute_out, duty.work.end + duty.commute_home)
    :school_run(run) => (run.start, run.end)
  }

  min(back, end) <= max(leaves, start)
}

pub spec fn Schedule.has_no_outing_in(self, span: Span) -> Bool {
  every outing in @outings { outing.misses(span.start, span.end) }
}

// Someone who arrives on this minute is home at it, and someone who leaves on it isn't.
pub spec fn Schedule.is_home_at(self, minute: Int) -> Bool {
  every outing in @outings { outing.misses(minute, minute + 1) }
}

pub spec fn Schedule.is_at_work_at(self, minute: Int) -> Bool {
  any outing in @outings {
    outing is :shift(duty) and duty.work.start <= minute < duty.work.end
  }
}

// Each minute is in one of their shifts, though not always the same one.
pub spec fn Schedule.is_at_work_for(self, span: Span) -> Bool {
  every minute in span.start..span.end { @is_at_work_at(minute) }
}

pub fn Schedule.is_home_for(self, span: Span) -> Bool {
  claim result == @has_no_outing_in(span)

  @outings.all(outing => not outing.away().overlaps(span))
}

// Returns the stretches of `span` that they spend at home, in order.
pub fn Schedule.home_during(self, span: Span) -> List<Span> {
  claim every stretch in result { span.contains(stretch) and @has_no_outing_in(stretch) }

  // No time at home is dropped, or split between two stretches.
  claim every stay: Span {
    if stay.start < stay.end and span.contains(stay) and @has_no_outing_in(stay) {
      result.any(stretch => stretch.contains(stay))
    }
  }

  claim are_apart(result)

  span.without(@outings.map(outing => outing.away()))
}

// Returns the stretches of `span` that they spend at work, in order. Shifts that touch or overlap
// make one stretch, and a commute isn't part of it.
pub fn Schedule.at_work_during(self, span: Span) -> List<Span> {
  claim every stretch in result { span.contains(stretch) and @is_at_work_for(stretch) }

  // No time at work is dropped, or split between two stretches.
  claim every stint: Span {
    if stint.start < stint.end and span.contains(stint) and @is_at_work_for(stint) {
      result.any(stretch => stretch.contains(stint))
    }
  }

  shifts = @duties().map(duty => duty.work)
  prove every minute: Int { is_covered(shifts, minute) == @is_at_work_at(minute) }
  span.covered_by(shifts)
}
