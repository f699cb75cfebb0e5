// The days on which a movable shift keeps someone from iftar, and the one move that suits the most.
part late_day_rules

import time
import ./household { Household, Person, Shift }
import ./meals
import ./months { Month }
import ./moves
import ./schedules { Duty, Limits, Outing, Schedule, duty_on, is_chosen }
import ./spans { Span }
import ./timetable { Timetable }

// A date in one possible month, on which a shift overlaps that date's iftar.
pub data LateDay {
  month: Month,
  date: time.Date,
  duty: Duty,
  limits: Limits,
  iftar: Span,
  iftars: List<Span>,  // All of the month's.
  others: List<Span>,  // When their other outings, as entered, take them from home.
}

// Returns the shift's late days in each of these months, or just those in the week of `week_of`.
pub fn find_all(
  months: [Month],
  week_of: time.Date?,
  household: Household,
  timetable: Timetable,
  person: Person,
  shift: Shift,
) -> List<LateDay> {
  claim every day in result {
    months.has(day.month)
      and is_in_week(day.date, week_of)
      and identical(LateDay.find(household, timetable, person, shift, day.month, day.date), day)
  }

  claim every day in result {
    day.is_as_entered(household, timetable, shift)
      and day.is_among(Schedule.around(person, day.date, day.month, timetable.clock).outings)
  }

  claim every month in months {
    every date in month.dates() {
      if is_in_week(date, week_of)
          and LateDay.find(household, timetable, person, shift, month, date) is some(day) {
        result.has(day)
      }
    }
  }

  var days = List<LateDay>()
  for month in months {
    days += find_in(month, week_of, household, timetable, person, shift)
  }

  days
}

fn find_in(
  month: Month,
  week_of: time.Date?,
  household: Household,
  timetable: Timetable,
  person: Person,
  shift: Shift,
) -> List<LateDay> {
  claim every day in result {
    day.month == month
      and is_in_week(day.date, week_of)
      and identical(LateDay.find(household, timetable, person, shift, day.month, day.date), day)
  }

  claim every date in month.dates() {
    if is_in_week(date, week_of)
        and LateDay.find(household, timetable, person, shift, month, date) is some(day) {
      result.has(day)
    }
  }

  month.dates()
    .filter(date => is_in_week(date, week_of))
    .filter_map(date => LateDay.find(household, timetable, person, shift, month, date))
}

// Weeks run from Monday to Sunday. Every date counts if no week is given.
fn is_in_week(date: time.Date, week_of: time.Date?) -> Bool {
  other = week_of else return true
  time.days_between(other, date) == date.weekday() - other.weekday()
}

// Returns none unless this is a late day for `shift`, which is one of the person's.
pub fn LateDay.find(
  household: Household,
  timetable: Timetable,
  person: Person,
  shift: Shift,
  month: Month,
  date: time.Date,
) -> LateDay? {
  claim (result is not none)
    == (month.has(date)
      and is_chosen(date, shift.days, shift.except)
      and shift.may_move_within is not none
      and duty_on(date, shift, month, timetable.clock)
        .away()
        .overlaps(iftar_on(date, household, timetable)))
  claim if result is some(day) {
    day.month == month and day.date == date and day.is_as_entered(household, timetable, shift)
  }

  claim if result is some(day) {
    day.is_among(Schedule.around(person, date, month, timetable.clock).outings)
  }

  if not month.has(date) or not shift.starts_on(date) { return none }
  duty = duty_on(date, shift, month, timetable.clock)
  limits = try duty.limits
  iftar = iftar_on(date, household, timetable)
  if not duty.away().overlaps(iftar) { return none }

  outings = Schedule.around(person, date, month, timetable.clock).outings
  var others = outings.map(outing => outing.away())
  _ = others.remove(outings.find(:shift(duty)) else panic("the shift is one of the person's"))
  iftars = iftars_of(month, household, timetable)
  LateDay { month, date, duty, limits, iftar, iftars, others }
}

fn iftars_of(month: Month, household: Household, timetable: Timetable) -> List<Span> {
  claim are_iftars_of(result, month, household, timetable)

  month.dates().map(date => iftar_on(date, household, timetable))
}

fn iftar_on(date: time.Date, household: Household, timetable: Timetable) -> Span {
  claim is_iftar_on(result, date, household, timetable)

  fast = timetable.fast_on(date) else panic("the timetable has each date of the month")
  meals.iftar(fast, household.meals)
}

// The move is permitted, has them home for all of this iftar, and overlaps no other.
pub fn LateDay.suits(self, offset: Int) -> Bool {
  claim result == @would_suit(offset)

  @suits_among(@others, offset)
}

// Says whether this move would suit the day if they had no other outings.
pub fn LateDay.suits_alone(self, offset: Int) -> Bool {
  claim result == @would_suit_alone(offset)

  @suits_among([], offset)
}

pub fn LateDay.any_move_suits_alone(self) -> Bool {
  claim result == any offset: Int { @would_suit_alone(offset) }

  @offsets().any(offset => @suits_alone(offset))
}

fn LateDay.suits_among(self, others: [Span], offset: Int) -> Bool {
  claim result == (@would_suit_alone(offset) and @is_clear_of(others, offset))

  moves.try_move(offset, @duty, @limits, others, @iftar, :all_of_iftar) is not none
    and not @iftars.any(iftar => iftar.overlaps(@duty.moved_by(offset).away()))
}

// Returns each move that stays inside the employer's hours.
fn LateDay.offsets(self) -> List<Int> {
  claim every offset: Int {
    if @would_suit_alone(offset) { result.has(offset) }
  }

  earliest = @limits.window.start - @duty.work.start
  latest = @limits.window.end - @duty.work.end
  List.filled_by(latest - earliest + 1, at => earliest + at)
}

fn LateDay.suiting_offsets(self) -> List<Int> {
  claim every offset: Int { result.has(offset) == @would_suit(offset) }

  // This only saves time, for someone who has many shifts in one iftar.
  if @others.any(other => other.overlaps(@iftar)) { return [] }
  @offsets().filter(offset => @suits(offset))
}

// Returns the move that suits the most days, or none if no move suits any. Of equals, the smaller
// wins, and then the earlier.
pub fn best_offset(days: [LateDay]) -> Int? {
  claim is_best_offset(result, days)

  candidates = Set.of(days.flat_map(day => day.suiting_offsets())).keys()
  prove every offset in candidates {
    any day in days { day.would_suit(offset) }
  }

  prove every day in days {
    every offset: Int {
      if day.would_suit(offset) { candidates.has(offset) }
    }
  }

  prove every offset: Int { (suited(days, offset) > 0) == candidates.has(offset) }

  candidates.min_by(offset => rank(offset, days))
}

fn rank(offset: Int, days: [LateDay]) -> (Int, Int, Int) {
  claim result.0 == -suited(days, offset) and result.1 == offset.abs() and result.2 == offset

  (-days.count(day => day.suits(offset)), offset.abs(), offset)
}

// Returns their outings once each of this month's days that the move suits has been moved.
pub fn granted(entered: Schedule, days: [LateDay], month: Month, offset: Int) -> Schedule {
  from entered
  claim identical(result.person, entered.person) and result.outings.size == entered.outings.size
  claim every at, outing in entered.outings {
    if outing is :shift(duty) and any day in days {
      day.month == month and day.would_suit(offset) and day.duty == duty
    } {
      result.outings[at] is :shift(after) and after.is_moved_from(duty, offset)
    } else {
      result.outings[at] == outing
    }
  }

  // They're home for one of the month's iftars if they were before, or if its day is moved.
  claim every iftar: Span {
    if (every day in days { day.month != month or day.iftars.has(iftar) })
        and (entered.has_no_outing_in(iftar) or any day in days {
          day.month == month
            and day.would_suit(offset)
            and day.iftar == iftar
            and day.is_among(entered.outings)
        }) {
      result.has_no_outing_in(iftar)
    }
  }

  entered.with_moved(moved_duties(days, month, offset), offset)
}

fn moved_duties(days: [LateDay], month: Month, offset: Int) -> List<Duty> {
  claim every duty: Duty {
    result.has(duty) == any day in days {
      day.month == month and day.would_suit(offset) and day.duty == duty
    }
  }

  days.filter(day => day.month == month and day.suits(offset)).map(day => day.duty)
}
