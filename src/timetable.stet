// The mosque's timetable, which is the only source of dawn and sunset.
part timetable_csv

import csv
import system
import time
import ./spans { Minute, Span }
import ./wall_clock {
  ClockTime, Date, WallClock, days_after, is_within_zone_claims, minutes_per_day,
}

const noon = 12 * 60

pub data Row { date: Date, dawn: ClockTime, sunset: ClockTime }

pub table Fault | message: Str {
  repeated      | "it has two rows"
  late_dawn     | "dawn has to be before noon"
  early_sunset  | "sunset has to be after noon: write 17:05 for 5:05 pm, or 24:05 for 00:05"
  skipped       | "the clocks go forward over its dawn or sunset"
  no_night      | "sunset has to be before the next day's dawn"
}

pub data BadRow { date: time.Date, fault: Fault }

BadRow is Shown {
  fn text(self) -> Text { "{@date}: {@fault.message}" }
}

// One day's fast. The times on either side are from the nearest dates that the timetable has, and
// are none at its ends.
pub data Fast { previous_sunset: Minute?, dawn: Minute, sunset: Minute, next_dawn: Minute? }
  where dawn < sunset
    and (if previous_sunset is some(evening) { evening < dawn } else { true })
    and (if next_dawn is some(morning) { sunset < morning } else { true })

// Says whether `span` lies in the night before this fast or in the night after it.
pub spec fn Fast.allows_eating(self, span: Span) -> Bool {
  is_before = (@previous_sunset else span.start) <= span.start and span.end <= @dawn
  is_after = @sunset <= span.start and span.end <= (@next_dawn else span.end)
  is_before or is_after
}

// Unless `other` is this same fast, it lies beyond the nights on either side of this one.
spec fn Fast.nights_miss(self, other: Fast) -> Bool {
  (other.dawn == @dawn and other.sunset == @sunset)
    or (@previous_sunset is some(evening) and other.sunset <= evening)
    or (@next_dawn is some(morning) and morning <= other.dawn)
}

// The times that limit its nights are a real sunset and a real dawn.
spec fn Fast.has_true_nights(self, fasts: Map<time.Date, Fast>) -> Bool {
  (@previous_sunset is none or any _, other in fasts { @previous_sunset == other.sunset })
    and (@next_dawn is none or any _, other in fasts { @next_dawn == other.dawn })
}

pub type Timetable { pub readonly clock: WallClock, fasts: Map<time.Date, Fast> }
  claim every _, fast in @fasts { fast.has_true_nights(@fasts) }
  claim every _, fast in @fasts {
    every _, other in @fasts { fast.nights_miss(other) }
  }

// No minute of `span` is between dawn and sunset on any date that the timetable has.
pub spec fn Timetable.has_no_fast_in(self, span: Span) -> Bool {
  every _, fast in @fasts { min(span.end, fast.sunset) <= max(span.start, fast.dawn) }
}

spec fn is_as_given(minute: Minute, date: time.Date, reading: ClockTime, clock: WallClock) -> Bool {
  opaque
  not is_within_zone_claims(date, reading.minutes)
    or clock.first_shows(minute, date, reading.minutes)
}

// The rows may be in any order, and may leave dates out.
pub fn Timetable.new(rows: [Row], clock: WallClock) -> Timetable {
  // Dawn and sunset are when the family's clock shows the times in the date's row.
  claim if succeeds {
    identical(result.clock, clock) and every row in rows {
      result.fast_on(row.date) is some(fast)
        and is_as_given(fast.dawn, row.date, row.dawn, clock)
        and is_as_given(fast.sunset, row.date, row.sunset, clock)
    }
  }

  // A date that has no row gets no times.
  claim if succeeds {
    every date: time.Date {
      result.fast_on(date) is none or rows.any(row => row.date == date)
    }
  }

  var daylight = Map<time.Date, Span>()
  for at, row in rows {
    invariant every done in rows[..at] {
      daylight.get(done.date) is some(span)
        and is_as_given(span.start, done.date, done.dawn, clock)
        and is_as_given(span.end, done.date, done.sunset, clock)
    }

    invariant every date: time.Date {
      not daylight.has(date) or rows.any(each => each.date == date)
    }

    if daylight.has(row.date) { fail BadRow { date: row.date, fault: :repeated } }
    if row.fault(clock) is some(fault) { fail BadRow { date: row.date, fault } }
    daylight[row.date] = Span {
      start: clock.minute(row.date, row.dawn.minutes),
      end: clock.minute(row.date, row.sunset.minutes),
    }
  }

  for date, today in daylight {
    if daylight.get(days_after(date, 1)) is some(tomorrow) and tomorrow.start <= today.end {
      fail BadRow { date, fault: :no_night }
    }
  }

  Timetable { clock, fasts: with_nights(daylight) }
}

fn with_nights(daylight: Map<time.Date, Span>) -> Map<time.Date, Fast> {
  claim every date: time.Date { result.has(date) == daylight.has(date) }
  claim every date, fast in result {
    daylight.get(date) is some(span) and fast.dawn == span.start and fast.sunset == span.end
  }

  claim every _, fast in result { fast.has_true_nights(result) }
  claim every _, fast in result {
    every _, other in result { fast.nights_miss(other) }
  }

  days = daylight.entry_list().sorted_by(day => day.key.day_number())
  var fasts = Map<time.Date, Fast>()
  for at, day in days {
    invariant every done in days[..at] { fasts.has(done.key) }
    invariant every date, fast in fasts {
      daylight.get(date) is some(span) and fast.dawn == span.start and fast.sunset == span.end
    }

    invariant every i in 0..at { days[i].value.start < days[i].value.end }
    invariant every i in 0..at {
      every j in i + 1..min(at + 1, days.size) { days[i].value.end < days[j].value.start }
    }

    invariant every _, fast in fasts {
      any i in 0..at {
        fast.dawn == days[i].value.start
          and fast.sunset == days[i].value.end
          and fast.previous_sunset == days.get(i - 1)?.value.end
          and fast.next_dawn == days.get(i + 1)?.value.start
      }
    }

    fasts[day.key] = Fast {
      previous_sunset: days.get(at - 1)?.value.end,
      dawn: day.value.start,
      sunset: day.value.end,
      next_dawn: days.get(at + 1)?.value.start,
    }
  }

  fasts
}

// Many mosques print a 12-hour clock, whose sunset of 5:45 would make a fast of a few minutes.
fn Row.fault(self, clock: WallClock) -> Fault? {
  if @dawn.minutes >= noon { return :late_dawn }
  if @sunset.minutes < noon { return :early_sunset }
  if @sunset.minutes - @dawn.minutes >= minutes_per_day { return :no_night }
  if clock.skips(@date, @dawn) or clock.skips(@date, @sunset) { return :skipped }
  none
}

// Returns none if the timetable has no row for this date.
pub fn Timetable.fast_on(self, date: time.Date) -> Fast? {
  claim if result is some(fast) {
    every span: Span {
      if fast.allows_eating(span) { @has_no_fast_in(span) }
    }
  }

  @fasts.get(date)
}
