// When each person is away from home, in real time.
import time
import ./household { Minutes, Person, PositiveMinutes, Shift }
import ./months { Month }
import ./spans { Span, are_apart }
import ./wall_clock { WallClock, days_after }

// A date's advice looks at the meals on either side, and a meal, a shift, a commute and a move can
// each last up to a day. So nothing further off than this can affect it.
const reach_days = 8

// The employer lets a shift move by whole steps, as long as it stays inside the window.
pub data Limits { window: Span, step: PositiveMinutes }

// A shift on one date. One that has no limits can't be moved.
pub data Duty { work: Span, commute_out: Minutes, commute_home: Minutes, limits: Limits? }

pub type Outing = shift(Duty) | school_run(Span)

pub data Schedule { person: read Person, outings: List<Outing> }

// From leaving home to getting back.
pub fn Duty.away(self) -> Span {
  Span { start: @work.start - @commute_out, end: @work.end + @commute_home }
}

pub fn Outing.away(self) -> Span {
  match self {
    :shift(duty) => duty.away()
    :school_run(span) => span
  }
}

// Returns the person's outings on the days around `date`, if Ramadan is this month.
pub fn Schedule.around(
  person: Person,
  date: time.Date,
  month: Month,
  clock: WallClock,
) -> Schedule {
  from person

  var outings = List<Outing>()
  for day in days_after(date, -reach_days).through(days_after(date, reach_days)) {
    for shift in person.shifts {
      if shift.starts_on(day) { outings.push(:shift(duty_on(day, shift, month, clock))) }
    }

    for run in person.school_runs {
      if run.falls_on(day) { outings.push(:school_run(clock.span(day, run.hours))) }
    }
  }

  Schedule { person, outings }
}

fn duty_on(date: time.Date, shift: Shift, month: Month, clock: WallClock) -> Duty {
  hours = if month.has(date) { shift.ramadan_hours() } else { shift.hours }
  Duty {
    work: clock.span(date, hours),
    commute_out: shift.commute_minutes,
    commute_home: shift.commute_home_minutes else shift.commute_minutes,
    limits: shift.move_limits()
      .map(limits => Limits { window: clock.span(date, limits), step: shift.step_minutes }),
  }
}

pub fn Schedule.duties(self) -> List<Duty> {
  @outings.filter_map(outing => if outing is :shift(duty) { duty } else { none })
}

// No minute from `start` up to `end` is spent on this outing, or on getting there and back.
pub spec fn Outing.misses(self, start: Int, end: Int) -> Bool {
  (leaves, back) = match self {
    :shift(duty) => (duty.work.start - duty.commute_out, duty.work.end + duty.commute_home)
    :school_run(run) => (run.start, run.end)
  }

  min(back, end) <= max(leaves, start)
}

pub spec fn Schedule.has_no_outing_in(self, span: Span) -> Bool {
  every outing in @outings { outing.misses(span.start, span.end) }
}

// Someone who arrives on this minute is home at it, and someone who leaves on it isn't.
pub spec fn Schedule.is_home_at(self, minute: Int) -> Bool {
  every outing in @outings { outing.misses(minute, minute + 1) }
}

pub fn Schedule.is_home_for(self, span: Span) -> Bool {
  claim result == @has_no_outing_in(span)

  @outings.all(outing => not outing.away().overlaps(span))
}

// Returns the stretches of `span` that they spend at home, in order.
pub fn Schedule.home_during(self, span: Span) -> List<Span> {
  claim every stretch in result { span.contains(stretch) and @has_no_outing_in(stretch) }

  // No time at home is dropped, or split between two stretches.
  claim every stay: Span {
    if stay.start < stay.end and span.contains(stay) and @has_no_outing_in(stay) {
      result.any(stretch => stretch.contains(stay))
    }
  }

  claim are_apart(result)

  span.without(@outings.map(outing => outing.away()))
}
