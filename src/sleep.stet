// How much sleep a person can get, around their outings and meals.
import time
import ./household { Sleep }
import ./schedules { Duty, Schedule, days_around }
import ./spans { Span, are_apart, is_covered, minutes_add_up }
import ./wall_clock { Hours, WallClock, minutes_per_day }

// Runs from the start of the night that ends on `date` until the start of the next. So each minute
// counts toward just one date.
pub fn day_of(sleep: Sleep, date: time.Date, clock: WallClock) -> Span {
  start = night_hours(sleep).start
  clock.span(date, Hours { start, end: start + minutes_per_day })
}

// Whether a stretch at the edge of a date is long enough to count depends on this much time.
pub fn around_day(sleep: Sleep, date: time.Date, clock: WallClock) -> Span {
  day = day_of(sleep, date, clock)
  Span { start: day.start - sleep.shortest_minutes, end: day.end + sleep.shortest_minutes }
}

fn night_hours(sleep: Sleep) -> Hours {
  if sleep.night.end > minutes_per_day { sleep.night.days_later(-1) } else { sleep.night }
}

// Returns how many minutes they can sleep, in the day that counts toward `date`.
pub fn total(schedule: Schedule, date: time.Date, meals: [Span], clock: WallClock) -> Int {
  // A minute counts once if it's part of some stretch that they could sleep through, whichever
  // dates the rest of that stretch counts toward.
  claim if day_of(schedule.person.sleep, date, clock) returns day
      and chances(schedule, date, clock) returns bedtimes {
    result == range_list(day.start, day.end)
      .count(minute => can_be_asleep(minute, schedule, bedtimes, meals))
  }

  asleep = stretches(schedule, date, meals, clock)
  spec day = day_of(schedule.person.sleep, date, clock)
  proof minutes_add_up(asleep, day.start, day.end)
  asleep.sum(stretch => stretch.minutes())
}

pub spec fn can_be_asleep(
  minute: Int,
  schedule: Schedule,
  bedtimes: [Span],
  meals: [Span],
) -> Bool {
  any stretch: Span {
    stretch.start <= minute < stretch.end and can_sleep_through(stretch, schedule, bedtimes, meals)
  }
}

// It's long enough to count, and all of it is at home, in `bedtimes` and away from meals.
spec fn can_sleep_through(
  stretch: Span,
  schedule: Schedule,
  bedtimes: [Span],
  meals: [Span],
) -> Bool {
  stretch.end - stretch.start >= max(schedule.person.sleep.shortest_minutes, 1)
    and schedule.has_no_outing_in(stretch)
    and meals.all(meal => not meal.overlaps(stretch))
    and every minute in stretch.start..stretch.end { is_covered(bedtimes, minute) }
}

// Returns when they can sleep, in the day that counts toward `date`.
pub fn stretches(
  schedule: Schedule,
  date: time.Date,
  meals: [Span],
  clock: WallClock,
) -> List<Span> {
  claim every stretch in result {
    schedule.has_no_outing_in(stretch) and meals.all(meal => not meal.overlaps(stretch))
  }

  claim are_apart(result)
  claim if day_of(schedule.person.sleep, date, clock) returns day
      and chances(schedule, date, clock) returns bedtimes {
    (every stretch in result { day.contains(stretch) }) and every minute in day.start..day.end {
      is_covered(result, minute) == can_be_asleep(minute, schedule, bedtimes, meals)
    }
  }

  day = day_of(schedule.person.sleep, date, clock)
  window = around_day(schedule.person.sleep, date, clock)
  bedtimes = chances(schedule, date, clock)
  whole = stretches_in(window, schedule, bedtimes, meals)

  // What the window holds of a longer stretch is still long enough.
  prove every minute in day.start..day.end {
    every span: Span {
      if span.has(minute) and can_sleep_through(span, schedule, bedtimes, meals) {
        is_covered(whole, minute)
      }
    }
  } by {
    spec part = Span { start: max(span.start, window.start), end: min(span.end, window.end) }
    prove can_sleep_through(part, schedule, bedtimes, meals)
  }

  day.parts_of(whole)
}

fn stretches_in(window: Span, schedule: Schedule, bedtimes: [Span], meals: [Span]) -> List<Span> {
  claim are_apart(result)
  claim every stretch in result { can_sleep_through(stretch, schedule, bedtimes, meals) }
  claim every span: Span {
    if window.contains(span) and can_sleep_through(span, schedule, bedtimes, meals) {
      result.any(stretch => stretch.contains(span))
    }
  }

  away = schedule.outings.map(outing => outing.away())
  free = window.without(away + window.without(bedtimes) + meals)

  free.filter(stretch => stretch.minutes() >= schedule.person.sleep.shortest_minutes)
}

// Returns the times around `date` at which they could be in bed, if nothing kept them up.
pub fn chances(schedule: Schedule, date: time.Date, clock: WallClock) -> List<Span> {
  sleep = schedule.person.sleep
  days_around(date).flat_map(day => {
    naps = sleep.naps.filter(nap => nap.falls_on(day)).map(nap => clock.span(day, nap.hours))
    night_chances(schedule, clock.span(day, sleep.night)) + naps
  })
}

spec fn takes_half(duty: Duty, night: Span) -> Bool {
  leaves = max(duty.work.start - duty.commute_out, night.start)
  back = min(duty.work.end + duty.commute_home, night.end)
  2 * (back - leaves) >= night.end - night.start
}

spec fn is_night_after(chance: Span, duty: Duty, night: Span) -> Bool {
  chance.start == duty.work.end + duty.commute_home
    and chance.end - chance.start == night.end - night.start
}

// Someone who is out at work for at least half of their night gets another when they come home.
fn night_chances(schedule: Schedule, night: Span) -> List<Span> {
  claim result.has(night) and every duty in schedule.duties() {
    not takes_half(duty, night) or result.any(chance => is_night_after(chance, duty, night))
  }

  claim every chance in result {
    chance == night
      or schedule.duties()
        .any(duty => takes_half(duty, night) and is_night_after(chance, duty, night))
  }

  var nights: List<Span> = [night]
  for duty in schedule.duties() {
    away = duty.away()
    lost_minutes = min(away.end, night.end) - max(away.start, night.start)
    if 2 * lost_minutes >= night.minutes() {
      nights.push(Span { start: away.end, end: away.end + night.minutes() })
    }
  }

  nights
}
