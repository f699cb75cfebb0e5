import random
import ./household { Shift }
import ./samples {
  adult, daily_shift, date, expect_panic_in_wrong_zone, family_of, hours, monday, steady_timetable,
}
import ./worlds { World }

fn uncertain_dates(household: Household) -> List<Text> {
  plan(household, steady_timetable(31))
    .filter(day => day.notes.any(note => not note.is_certain))
    .map(day => "{day.date}")
}

test "the plan has each date that could be in Ramadan, once and in order" {
  expect plan(family_of([adult()], starts: [1, 0]), steady_timetable(31)).map(day => day.date)
    == monday().through(date("2027-03-10"))
}

test "the days at each end aren't certain until the month is known" {
  family = family_of([adult()], starts: [1, 0])
  expect uncertain_dates(family) == ["2027-02-08", "2027-03-09", "2027-03-10"]
  expect uncertain_dates(Household { ..family, month_lengths: [30] })
    == ["2027-02-08", "2027-03-10"]
  expect uncertain_dates(Household { ..family_of([adult()]), month_lengths: [29] }).is_empty()
}

test "a day that's surely in Ramadan can still depend on when shorter hours began" {
  nights = Shift { ..daily_shift("22:00-06:00"), shorter_hours: hours("22:00-04:00") }
  family = Household { ..family_of([adult([nights])], starts: [1, 0]), month_lengths: [30] }
  notes = plan_day(family, steady_timetable(31), date("2027-02-09")).notes

  suhoors = notes.filter(note => note.advice is :sitting(sitting) and sitting.meal == :suhoor)
  expect suhoors.map(note => (note.is_certain, note.holds_for.map(month => "{month.first_day}")))
    == [(false, ["2027-02-09"]), (false, ["2027-02-08"])]
  expect notes.count(note => note.is_certain) == 1
}

test "a plan refuses a timetable that was read in another zone than the family's" {
  expect_panic_in_wrong_zone((abroad, times) => { _ = plan(abroad, times) })
}

test "a day's plan refuses a timetable that was read in another zone than the family's" {
  expect_panic_in_wrong_zone((abroad, times) => { _ = plan_day(abroad, times, monday()) })
}

fn expect_same_in_any_order(world: World, edit rng: random.Rng) {
  (family, times) = world.read_files()
  notes = plan_day(family, times, world.date(1)).notes

  var reordered = family
  for edit person in reordered.people { person.shifts.reverse() }
  expect plan_day(reordered, times, world.date(1)).notes == notes

  for edit person in reordered.people { rng.shuffle(edit person.shifts) }
  expect plan_day(reordered, times, world.date(1)).notes == notes
}

test "the order in which someone lists their shifts never changes the plan" (seed: u64) {
  var rng = random.new(seed)
  expect_same_in_any_order(worlds.february(edit rng, worlds.afternoon_job), edit rng)
  expect_same_in_any_order(worlds.february(edit rng, worlds.evening_job), edit rng)
  expect_same_in_any_order(worlds.varied(edit rng, 1), edit rng)
  expect_same_in_any_order(worlds.with_handovers(edit rng, 1), edit rng)
}
