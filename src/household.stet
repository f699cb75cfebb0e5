// What the family enters, apart from its timetable. README.md describes each field.
import json { Json }
import time
import ./days { Days, selects }
import ./wall_clock { Date, EnteredHours, Hours, WallClock, minutes_per_day }

pub type Minutes = Int where 0 <= it <= minutes_per_day
pub type PositiveMinutes = Int where 1 <= it <= minutes_per_day
pub type Name = Text where not it.is_blank(), "can't be blank"
pub type SomeDays = List<Days> where not it.is_empty(), "can't be empty"
pub type MonthLength = Int where 29 <= it <= 30

pub data Household {
  time_zone: WallClock,
  first_days: List<Date>,
  month_lengths: List<MonthLength> = [29, 30],
  meals: MealLengths = MealLengths {},
  people: List<Person>,
}
  where not first_days.is_empty(), "first_days needs at least one date",
    not month_lengths.is_empty(), "month_lengths needs 29, 30 or both",
    not people.is_empty(), "people needs at least one person",
    has_distinct_names(people), "two people have the same name"

pub Household is Json

pub data MealLengths {
  suhoor_minutes: PositiveMinutes = 30,
  suhoor_window_minutes: PositiveMinutes = 120,  // How long before dawn suhoor may begin.
  iftar_minutes: PositiveMinutes = 45,
  break_minutes: PositiveMinutes = 15,  // A break to eat at work.
}
  where suhoor_minutes <= suhoor_window_minutes,
    "suhoor_minutes is longer than suhoor_window_minutes"

pub data Person {
  name: Name,
  fasting: Bool,
  not_fasting_on: List<Days> = [],
  shifts: List<Shift> = [],
  school_runs: List<Routine> = [],
  sleep: Sleep = Sleep {},
}

pub data Sleep {
  needs_minutes: Minutes = 7 * 60,
  night: EnteredHours = Hours { start: 22 * 60, end: (24 + 8) * 60 },  // When they could be in bed.
  naps: List<Routine> = [],
  shortest_minutes: Minutes = 30,  // A shorter stretch doesn't count as sleep.
}

pub data Shift {
  days: SomeDays,
  except: List<Days> = [],
  hours: EnteredHours,
  shorter_hours: EnteredHours? = none,
  commute_minutes: Minutes = 0,
  commute_home_minutes: Minutes? = none,
  may_move_within: EnteredHours? = none,  // The employer's earliest start and latest end.
  step_minutes: PositiveMinutes = 1,      // A move has to be a multiple of this.
}
  where (shorter_hours else hours).minutes() <= hours.minutes(),
    "shorter_hours is longer than hours",
    fits_within(shorter_hours else hours, may_move_within),
    "the shift doesn't fit in may_move_within"

// Something that happens at fixed hours.
pub data Routine { days: SomeDays, except: List<Days> = [], hours: EnteredHours }

// Reads JSON. A misspelled field is refused, since skipping it could hide a whole shift.
pub fn Household.read(text: Str) -> Household { json.decode_strict<Household>(text) }

fn has_distinct_names(people: [Person]) -> Bool {
  Set.of(people.map(person => person.name)).size == people.size
}

// Says whether they fast on this date, if it turns out to be in Ramadan.
pub fn Person.fasts_on(self, date: time.Date) -> Bool {
  claim result == (@fasting and every excused in @not_fasting_on { not excused.has(date) })

  @fasting and not @not_fasting_on.any(days => days.has(date))
}

pub fn Routine.falls_on(self, date: time.Date) -> Bool { selects(@days, @except, date) }

pub fn Shift.starts_on(self, date: time.Date) -> Bool { selects(@days, @except, date) }

// Shorter hours start on the shift's own day, unless they'd share more time with the usual hours
// across midnight. So 00:00-06:00 shortens the same night as 22:00-06:00.
pub fn Shift.ramadan_hours(self) -> Hours {
  claim result.is_same_daily(@shorter_hours else @hours)
  claim if @shorter_hours is none { result == @hours }

  // Nobody's shift is put on a day that they didn't list, unless that keeps more of it as usual.
  claim if @shorter_hours is some(entered) {
    result == entered or @hours.shared_minutes(result) > @hours.shared_minutes(entered)
  }

  // Hours that trim the usual ones aren't put a day away from them.
  claim if @shorter_hours is some(entered) {
    every days in -1..=1 {
      @hours.shared_minutes(result) >= @hours.shared_minutes(entered.days_later(days))
    }
  }

  shorter = @shorter_hours else return @hours
  var best: Hours = shorter
  for other in [shorter.days_later(-1), shorter.days_later(1)] {
    if @hours.shared_minutes(other) > @hours.shared_minutes(best) { best = other }
  }

  best
}

// Returns the employer's limits, on the day that puts them around the shift.
pub fn Shift.move_limits(self) -> Hours? {
  claim (result is none) == (@may_move_within is none)
  claim if result is some(limits) and @may_move_within is some(entered) {
    worked = @ramadan_hours()
    limits.is_same_daily(entered)
      and limits.start <= worked.start < limits.start + minutes_per_day
      and worked.end <= limits.end
  }

  opening_before(try @may_move_within, @ramadan_hours())
}

fn opening_before(limits: Hours, worked: Hours) -> Hours {
  limits.days_later((worked.start - limits.start).floor_div(minutes_per_day))
}

fn fits_within(worked: Hours, limits: Hours?) -> Bool {
  worked.end <= opening_before(limits else return true, worked).end
}
