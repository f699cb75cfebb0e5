// When the household eats. Iftar begins at sunset, but suhoor can be brought forward to be shared.
import time
import ./household { MealLengths }
import ./schedules { Schedule }
import ./spans { Minute, Span }
import ./timetable { Fast }

pub table Meal | title: Str {
  suhoor       | "Suhoor"
  iftar        | "Iftar"
}

// The time in which suhoor can be eaten. A short summer night can begin later than the family's
// usual window does.
pub fn suhoor_window(fast: Fast, lengths: MealLengths) -> Span {
  claim result.start < result.end == fast.dawn and fast.allows_eating(result)

  usual_start = fast.dawn - lengths.suhoor_window_minutes
  Span { start: max(usual_start, fast.previous_sunset else usual_start), end: fast.dawn }
}

// Returns `minutes` from sunset, or the whole night if that's shorter.
pub fn from_sunset(fast: Fast, minutes: Int) -> Span {
  require minutes > 0
  claim fast.sunset == result.start < result.end and fast.allows_eating(result)

  usual_end = fast.sunset + minutes
  Span { start: fast.sunset, end: min(usual_end, fast.next_dawn else usual_end) }
}

pub fn iftar(fast: Fast, lengths: MealLengths) -> Span {
  // It lasts as long as the family says, and only the next dawn can cut it short.
  claim result.start == fast.sunset and 0 < result.minutes() <= lengths.iftar_minutes
  claim result.minutes() == lengths.iftar_minutes or fast.next_dawn == result.end
  claim fast.allows_eating(result)

  from_sunset(fast, lengths.iftar_minutes)
}

// Returns the latest time in the window at which the most people who are fasting are at home.
pub fn shared_suhoor(
  date: time.Date,
  fast: Fast,
  lengths: MealLengths,
  schedules: [Schedule],
) -> Span {
  claim fast.allows_eating(result)

  window = suhoor_window(fast, lengths)
  minutes = min(lengths.suhoor_minutes, window.minutes())
  stays = schedules
    .filter(schedule => schedule.person.fasts_on(date))
    .flat_map(schedule => schedule.home_during(window))

  // Any other time could be put off without losing anyone, until dawn or until someone leaves.
  var best = ending_at(window.end, minutes)
  for stay in stays {
    sitting = ending_at(stay.end, minutes)
    if window.contains(sitting) and merit(sitting, stays) > merit(best, stays) { best = sitting }
  }

  best
}

fn ending_at(end: Minute, minutes: Int) -> Span { Span { start: end - minutes, end } }

// One person's stays at home don't overlap, so this counts each person at most once.
fn merit(sitting: Span, stays: [Span]) -> (Int, Minute) {
  (stays.count(stay => stay.contains(sitting)), sitting.end)
}
