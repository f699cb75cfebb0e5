import ./household { Person, Shift }
import ./samples {
  adult, daily, daily_shift, date, days, hours, london, monday, on_monday, ramadan, schedule_of,
  shown,
}

fn sleep_of(person: Person) -> List<Text> {
  meals = [on_monday("05:00-05:30"), on_monday("17:00-17:45")]
  stretches(schedule_of(person), monday(), meals, london()).map(span => shown(span))
}

fn sleeper(sleep: Sleep) -> Person { Person { ..adult(), sleep } }

test "suhoor splits the night, and a few minutes in bed don't count" {
  expect sleep_of(adult()) == ["22:00-05:00", "05:30-08:00"]
  expect sleep_of(adult([daily_shift("06:30-14:00", 30)])) == ["22:00-05:00", "05:30-06:00"]
  expect sleep_of(adult([daily_shift("06:30-14:00", 31)])) == ["22:00-05:00"]
}

test "a night worker sleeps by day, around school runs and iftar" {
  expect sleep_of(adult([daily_shift("22:00-07:30", 30)], [daily("15:00-15:45")]))
    == ["08:00-15:00", "15:45-17:00"]
  expect sleep_of(adult([daily_shift("19:00-03:00")])) == ["03:00-05:00", "05:30-13:00"]
  expect sleep_of(adult([daily_shift("19:00-02:59")])) == ["02:59-05:00", "05:30-08:00"]
}

test "naps add to the night, and no minute counts twice" {
  naps = [daily("07:00-09:00"), daily("14:00-15:00"), daily("21:00-22:30")]
  expect sleep_of(sleeper(Sleep { naps: copy naps }))
    == ["22:00-05:00", "05:30-09:00", "14:00-15:00", "21:00-22:00"]
}

test "a stretch that runs from one date into the next counts on both sides" {
  // They sleep from 20:00 until they leave at 22:20.
  napper = Person {
    ..adult([daily_shift("22:20-02:00")]),
    sleep: Sleep { naps: [daily("20:00-22:20")] },
  }

  expect sleep_of(napper) == ["22:00-22:20", "02:00-05:00", "05:30-08:00", "20:00-22:00"]

  early_to_bed = sleeper(Sleep { naps: [daily("21:45-22:00")] })
  expect sleep_of(early_to_bed) == ["22:00-05:00", "05:30-08:00", "21:45-22:00"]
}

test "sleep after a long shift can run past the end of the next night" {
  // It takes most of Saturday night, but little of Sunday night.
  on_call = Shift { ..daily_shift("00:00-24:00", 60), days: [days("sun")] }
  expect sleep_of(adult([on_call])) == ["01:00-05:00", "05:30-11:00"]
}

test "a night may begin after midnight" {
  expect sleep_of(sleeper(Sleep { night: hours("01:00-09:00") })) == ["01:00-05:00", "05:30-09:00"]
}

test "an hour is lost when the clocks go forward" {
  sunday = date("2025-03-30")
  person = adult()
  schedule = Schedule.around(person, sunday, ramadan(), london())
  expect stretches(schedule, sunday, [], london()).map(span => span.minutes()) == [9 * 60]
}
