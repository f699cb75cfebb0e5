// Times as a family writes them, and their conversion to real time.
import time
import tzdata
import zone
import ./spans { Minute, Span }

pub const minutes_per_day = 1440

// Leaves a year at each end of the calendar, so that the days around a month can be named too.
pub type Date = time.Date where 1 <= it.year <= 9998, "must be in the years 0001 to 9998"

pub fn days_after(date: time.Date, days: Int) -> time.Date {
  date.plus_days(days) else panic("a plan stays within a year of the dates that it was given")
}

// A reading of the clock, in minutes from the midnight that begins some date. From 24:00 on, it's
// in the early hours of the next date.
pub data ClockTime { minutes: Int } where 0 <= minutes < 2 * minutes_per_day

ClockTime is Shown {
  fn text(self) -> Text {
    "{(@minutes / 60).zero_pad(2)}:{(@minutes % 60).zero_pad(2)}"
  }
}

pub ClockTime is FromText {
  misfit = "must be a time such as 05:40 or 17:05"

  fn read(text: Str) -> ClockTime? {
    (hour_digits, some(minute_digits)) = text.cut(':') else return none
    if hour_digits.size > 2 or minute_digits.size != 2 { return none }
    hour = try hour_digits.parse_digits(10)
    minute = try minute_digits.parse_digits(10)
    if hour >= 48 or minute >= 60 { return none }
    ClockTime { minutes: Int(hour) * 60 + Int(minute) }
  }
}

// A daily period, such as 09:00-17:30 or 22:00-06:00, in minutes from the midnight that begins its
// date.
pub data Hours { start: Int, end: Int } where start < end <= start + minutes_per_day

// Hours as a family enters them, which start on the date that they're given for.
pub type EnteredHours = Hours where 0 <= it.start < minutes_per_day

Hours is Shown {
  fn text(self) -> Text {
    start = ClockTime { minutes: @start.floor_mod(minutes_per_day) }
    end = ClockTime { minutes: @end.floor_mod(minutes_per_day) }
    "{start}-{end}"
  }
}

pub Hours is FromText {
  misfit = "must be a start and an end, such as 09:00-17:30 or 22:00-06:00: use the 24-hour clock with two digits"

  fn read(text: Str) -> Hours? {
    (start_text, some(end_text)) = text.cut('-') else return none
    start = (try read_two_digit_time(start_text.trim())).minutes
    end = (try read_two_digit_time(end_text.trim())).minutes
    if start >= minutes_per_day or end > minutes_per_day { return none }
    Hours { start, end: if end > start { end } else { end + minutes_per_day } }
  }
}

// A time such as 5:00 could be on a 12-hour clock, and mean 17:00.
fn read_two_digit_time(text: Str) -> ClockTime? {
  if text.find(':') == 2 { ClockTime.read(text) } else { none }
}

pub fn Hours.minutes(self) -> Int { @end - @start }

// They start at the same time of day and last as long, whichever dates they're on.
pub spec fn Hours.is_same_daily(self, other: Hours) -> Bool {
  (@start - other.start) % minutes_per_day == 0 and @end - @start == other.end - other.start
}

pub fn Hours.shared_minutes(self, other: Hours) -> Int {
  claim result == range_list(@start, @end).count(minute => other.start <= minute < other.end)

  start = max(@start, other.start)
  end = min(@end, other.end)
  if end <= start { return 0 }

  // The minutes before these and after them add nothing.
  prove range_list(@start, start).count(minute => other.start <= minute < other.end) == 0
  prove range_list(start, end).count(minute => other.start <= minute < other.end) == end - start
  prove range_list(end, @end).count(minute => other.start <= minute < other.end) == 0
  end - start
}

pub fn Hours.days_later(self, days: Int) -> Hours {
  Hours { start: @start + days * minutes_per_day, end: @end + days * minutes_per_day }
}

// The clock on the family's wall.
pub type WallClock { zone: zone.Zone }

WallClock is Shown {
  fn text(self) -> Text { @zone.name() else panic("tzdata names its zones") }
}

pub WallClock is FromText {
  misfit = "must be the name of a time zone, such as Europe/London"

  fn read(name: Str) -> WallClock? { WallClock { zone: try tzdata.load(name) } }
}

pub fn WallClock.is_same_zone(self, other: WallClock) -> Bool { @zone.name() == other.zone.name() }

fn WallClock.look_up(self, date: time.Date, minutes: Int) -> zone.LocalResult {
  midnight = zone.LocalTime { date, time: time.TimeOfDay { hour: 0, minute: 0, second: 0, ms: 0 } }
  wall = midnight.plus(1m * minutes) else panic("a plan stays within the calendar")
  @zone.to_moment(wall)
}

// At `moment`, the clock shows exactly this many minutes past the date's midnight.
pub spec fn WallClock.shows(self, moment: Moment, date: time.Date, minutes: Int) -> Bool {
  moment.micros() + 1_000_000 * @zone.offset_at(moment).seconds
    == 60_000_000 * (time.epoch_day(date) * minutes_per_day + minutes)
}

// `minute` is when the clock first shows this time, rounded up if the zone is offset by odd
// seconds.
pub spec fn WallClock.first_shows(self, minute: Int, date: time.Date, minutes: Int) -> Bool {
  any first: Moment {
    @shows(first, date, minutes)
      and 0 <= 60 * minute - first.seconds() < 60
      and every other: Moment { first <= other or not @shows(other, date, minutes) }
  }
}

// The zone library's claims leave out the first and the last year of the calendar.
pub spec fn is_within_zone_claims(date: time.Date, minutes: Int) -> Bool {
  day = time.epoch_day(date) + minutes.floor_div(minutes_per_day)
  time.epoch_day(time.Date { year: 1, month: 1, day: 1 })
    <= day
    <= time.epoch_day(time.Date { year: 9998, month: 12, day: 31 })
}

// Returns when the clock first reaches this many minutes past the date's midnight. If the clock
// jumps over that time, that's the moment of the jump, so a later reading is never earlier.
pub fn WallClock.minute(self, date: time.Date, minutes: Int) -> Minute {
  claim if is_within_zone_claims(date, minutes) {
    every moment: Moment {
      if @shows(moment, date, minutes) { @first_shows(result, date, minutes) }
    }
  }

  moment = match @look_up(date, minutes) {
    :unique(first) | :ambiguous(first, _) => first
    :skipped(before, _) => @zone.next_change(before) else panic("a change skipped this time")
  }

  // Some zones were once offset by odd seconds. Rounding up keeps the minute that the clock shows.
  moment.seconds().ceil_div(60)
}

pub fn WallClock.skips(self, date: time.Date, reading: ClockTime) -> Bool {
  claim if is_within_zone_claims(date, reading.minutes) {
    result == not any moment: Moment { @shows(moment, date, reading.minutes) }
  }

  @look_up(date, reading.minutes) is :skipped(_, _)
}

pub fn WallClock.span(self, date: time.Date, hours: Hours) -> Span {
  claim result.start == @minute(date, hours.start) and result.end == @minute(date, hours.end)

  Span { start: @minute(date, hours.start), end: @minute(date, hours.end) }
}

pub fn WallClock.date_at(self, minute: Minute) -> time.Date {
  @zone.to_local(Moment.from_seconds(minute * 60)).date
}

// Returns what the clock shows, as in 05:40. A time that it shows twice means the first, so the
// second is marked.
pub fn WallClock.show(self, minute: Minute) -> Text {
  moment = Moment.from_seconds(minute * 60)
  reading = @zone.format("%H:%M", moment)
  is_second = @zone.to_moment(@zone.to_local(moment)) is :ambiguous(first, _) and first < moment
  if is_second { "{reading} (after the clocks go back)" } else { reading }
}
