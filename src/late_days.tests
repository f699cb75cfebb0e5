import ./household { Routine }
import ./samples {
  adult, clock_text, daily, days, family_of, flexible, hours, monday, ramadan, steady_timetable,
  timetable_of,
}
import ./wall_clock { days_after }

// Returns the first shift's late days. Iftar is at 17:00-17:45 unless `times` says otherwise.
fn late(shifts: [Shift], runs: [Routine] = [], times: Timetable? = none) -> List<LateDay> {
  person = adult(shifts, runs)
  family = family_of([person])
  given = times else steady_timetable(30)
  days_after(monday(), -2)
    .through(days_after(monday(), 31))
    .filter_map(date => LateDay.find(family, given, person, shifts[0], ramadan(), date))
}

// The sun sets at 17:00 on the first day, and two minutes later on each day after.
fn lengthening_days() -> Timetable {
  timetable_of(List.filled_by(30, day => {
    (days_after(monday(), day), "05:30,{clock_text(17 * 60 + 2 * day)}")
  }))
}

test "a late day is a listed day in Ramadan on which a movable shift overlaps iftar" {
  shift = flexible("09:00-16:31", "07:00-19:00")
  expect late([shift]).map(day => day.date) == ramadan().dates()
  expect late([Shift { ..shift, except: [days("tue-sun")] }]).size == 5
  expect late([Shift { ..shift, shorter_hours: hours("09:00-16:30") }]).is_empty()
  expect late([Shift { ..shift, may_move_within: none }]).is_empty()
  expect late([flexible("18:14-22:00", "07:00-23:00")]).size == 30
  expect late([flexible("18:15-22:00", "07:00-23:00")]).is_empty()
}

test "a shift that overlaps only the next day's iftar has no late day" {
  expect late([flexible("20:00-18:00", "19:00-19:00")]).is_empty()
}

test "the best move suits the most days, in the employer's steps and hours" {
  times = lengthening_days()
  expect best_offset(late([flexible("09:00-17:00", "07:00-19:00")], [], times)) == -30
  expect best_offset(late([flexible("09:00-17:00", "07:00-19:00", 20)], [], times)) == -40
  expect best_offset(late([flexible("09:00-17:00", "08:35-19:00")], [], times)) == -24
  expect best_offset(late([flexible("09:00-19:00", "08:35-19:00")], [], times)) is none
  expect best_offset([]) is none
}

test "of moves that suit as many days, the smaller wins, and then the earlier" {
  expect best_offset(late([flexible("17:00-17:45", "12:00-23:00")])) == -75
  expect best_offset(late([flexible("17:01-17:46", "12:00-23:00")])) == 74
}

test "another outing blocks a move that runs into it, and any move if it's in iftar" {
  shift = flexible("09:00-17:00", "07:00-19:00")
  expect late([shift], [daily("07:30-08:00")])[0].suits(-30)
  for day in [
    late([shift], [daily("07:30-08:01")])[0],
    late([shift], [daily("17:44-18:00")])[0],
    late([shift, shift])[0],
  ] {
    expect not day.suits(-30) and day.suits_alone(-30) and day.any_move_suits_alone()
    expect not day.suits_alone(-29)
  }
}

test "a move doesn't suit a day if it would overlap another iftar of the month" {
  // Leaving at 17:45, they'd be back at 17:01.
  long = flexible("18:00-16:16", "18:00-18:00")
  days = late([Shift { ..long, days: [days("tue")] }])
  expect days.map(day => day.suits(15)) == [false, false, false, false, true]
  expect days.map(day => day.any_move_suits_alone()) == [false, false, false, false, true]
}
