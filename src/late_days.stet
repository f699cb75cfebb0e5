// The days on which a movable shift keeps someone from iftar, and the one move that suits the most.
import time
import ./household { Household, Person, Shift }
import ./meals
import ./months { Month }
import ./moves
import ./schedules { Duty, Limits, Schedule, duty_on }
import ./spans { Span }
import ./timetable { Timetable }

// A date in one possible month, on which a shift overlaps that date's iftar.
pub data LateDay {
  month: Month,
  date: time.Date,
  duty: Duty,
  limits: Limits,
  iftar: Span,
  iftars: List<Span>,  // All of the month's.
  others: List<Span>,  // When their other outings, as entered, take them from home.
}

// Returns none unless this is a late day for `shift`, which is one of the person's.
pub fn LateDay.find(
  household: Household,
  timetable: Timetable,
  person: Person,
  shift: Shift,
  month: Month,
  date: time.Date,
) -> LateDay? {
  if not month.has(date) or not shift.starts_on(date) { return none }
  duty = duty_on(date, shift, month, timetable.clock)
  limits = try duty.limits
  iftar = iftar_on(date, household, timetable)
  if not duty.away().overlaps(iftar) { return none }

  outings = Schedule.around(person, date, month, timetable.clock).outings
  var others = outings.map(outing => outing.away())
  _ = others.remove(outings.find(:shift(duty)) else panic("the shift is one of the person's"))
  iftars = month.dates().map(day => iftar_on(day, household, timetable))
  LateDay { month, date, duty, limits, iftar, iftars, others }
}

fn iftar_on(date: time.Date, household: Household, timetable: Timetable) -> Span {
  fast = timetable.fast_on(date) else panic("the timetable has each date of the month")
  meals.iftar(fast, household.meals)
}

// The move is permitted, has them home for all of this iftar, and overlaps no other.
pub fn LateDay.suits(self, offset: Int) -> Bool { @suits_among(@others, offset) }

// Says whether this move, or any move if it's none, would suit the day with no other outings.
pub fn LateDay.suits_alone(self, offset: Int?) -> Bool {
  if offset is some(asked) { return @suits_among([], asked) }
  @offsets().any(other => @suits_among([], other))
}

fn LateDay.suits_among(self, others: [Span], offset: Int) -> Bool {
  moves.try_move(offset, @duty, @limits, others, @iftar, :all_of_iftar) is not none
    and not @iftars.any(iftar => iftar.overlaps(@duty.moved_by(offset).away()))
}

// Returns each move that stays inside the employer's hours.
fn LateDay.offsets(self) -> List<Int> {
  earliest = @limits.window.start - @duty.work.start
  latest = @limits.window.end - @duty.work.end
  List.filled_by(latest - earliest + 1, at => earliest + at)
}

fn LateDay.suiting_offsets(self) -> List<Int> {
  // This only saves time, for someone who has many shifts in one iftar.
  if @others.any(other => other.overlaps(@iftar)) { return [] }
  @offsets().filter(offset => @suits(offset))
}

// Returns the move that suits the most days, or none if no move suits any. Of equals, the smaller
// wins, and then the earlier.
pub fn best_offset(days: [LateDay]) -> Int? {
  suiting = days.flat_map(day => day.suiting_offsets())
  Set.of(suiting)
    .keys()
    .min_by(offset => (-days.count(day => day.suits(offset)), offset.abs(), offset))
}
