// How much sleep a person can get, around their outings and meals.
import time
import ./household { Sleep }
import ./schedules { Schedule }
import ./spans { Span }
import ./wall_clock { Hours, WallClock, days_after, minutes_per_day }

// Runs from the start of the night that ends on `date` until the start of the next. So each minute
// counts toward just one date.
pub fn day_of(sleep: Sleep, date: time.Date, clock: WallClock) -> Span {
  start = night_hours(sleep).start
  clock.span(date, Hours { start, end: start + minutes_per_day })
}

fn night_hours(sleep: Sleep) -> Hours {
  if sleep.night.end > minutes_per_day { sleep.night.days_later(-1) } else { sleep.night }
}

// Returns when they can sleep, in the day that counts toward `date`.
pub fn stretches(
  schedule: Schedule,
  date: time.Date,
  meals: [Span],
  clock: WallClock,
) -> List<Span> {
  claim every stretch in result {
    schedule.has_no_outing_in(stretch) and meals.all(meal => not meal.overlaps(stretch))
  }

  sleep = schedule.person.sleep
  day = day_of(sleep, date, clock)
  night = clock.span(date, night_hours(sleep))
  chances = night_chances(schedule, night) + naps_around(date, sleep, clock)
  awake = day.without(chances) + meals

  schedule.home_during(day)
    .flat_map(stay => stay.without(awake))
    .filter(stretch => stretch.minutes() >= sleep.shortest_minutes)
}

// Someone who is out at work for at least half of their night gets another when they come home.
fn night_chances(schedule: Schedule, night: Span) -> List<Span> {
  var chances: List<Span> = [night]
  for duty in schedule.duties() {
    away = duty.away()
    lost_minutes = min(away.end, night.end) - max(away.start, night.start)
    if 2 * lost_minutes >= night.minutes() {
      chances.push(Span { start: away.end, end: away.end + night.minutes() })
    }
  }

  chances
}

fn naps_around(date: time.Date, sleep: Sleep, clock: WallClock) -> List<Span> {
  days_after(date, -2).through(days_after(date, 1)).flat_map(day => {
    sleep.naps.filter(nap => nap.falls_on(day)).map(nap => clock.span(day, nap.hours))
  })
}
