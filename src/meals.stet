// When the household eats. Iftar begins at sunset, but suhoor can be brought forward to be shared.
import time
import ./household { MealLengths }
import ./schedules { Schedule }
import ./spans { Minute, Span, are_apart }
import ./timetable { Fast }

pub table Meal | title: Str {
  suhoor       | "Suhoor"
  iftar        | "Iftar"
}

// The time in which suhoor can be eaten. A short summer night can begin later than the family's
// usual window does.
pub fn suhoor_window(fast: Fast, lengths: MealLengths) -> Span {
  claim result.start < result.end == fast.dawn and fast.allows_eating(result)
  claim result.end - result.start <= lengths.suhoor_window_minutes
  claim result.end - result.start == lengths.suhoor_window_minutes
    or fast.previous_sunset == result.start

  usual_start = fast.dawn - lengths.suhoor_window_minutes
  Span { start: max(usual_start, fast.previous_sunset else usual_start), end: fast.dawn }
}

// Returns `minutes` from sunset, or the whole night if that's shorter.
pub fn from_sunset(fast: Fast, minutes: Int) -> Span {
  require minutes > 0
  claim fast.sunset == result.start < result.end and fast.allows_eating(result)

  usual_end = fast.sunset + minutes
  Span { start: fast.sunset, end: min(usual_end, fast.next_dawn else usual_end) }
}

pub fn iftar(fast: Fast, lengths: MealLengths) -> Span {
  // It lasts as long as the family says, and only the next dawn can cut it short.
  claim result.start == fast.sunset and 0 < result.minutes() <= lengths.iftar_minutes
  claim result.minutes() == lengths.iftar_minutes or fast.next_dawn == result.end
  claim fast.allows_eating(result)

  from_sunset(fast, lengths.iftar_minutes)
}

// Returns the latest time in the window at which the most people who are fasting are at home.
pub fn shared_suhoor(
  date: time.Date,
  fast: Fast,
  lengths: MealLengths,
  schedules: [Schedule],
) -> Span {
  claim fast.allows_eating(result)
  claim if suhoor_window(fast, lengths) returns window {
    window.contains(result)
      and result.end - result.start == min(lengths.suhoor_minutes, window.end - window.start)
  }

  // At any other time, fewer of them would be home, or as many and it would be earlier.
  claim if suhoor_window(fast, lengths) returns window {
    every other: Span {
      if window.contains(other) and other.end - other.start == result.end - result.start {
        fasters_home(schedules, date, other) < fasters_home(schedules, date, result)
          or (fasters_home(schedules, date, other) == fasters_home(schedules, date, result)
            and other.end <= result.end)
      }
    }
  }

  window = suhoor_window(fast, lengths)
  minutes = min(lengths.suhoor_minutes, window.minutes())
  var stays = List<Span>()
  for at, schedule in schedules {
    invariant every sitting: Span {
      if window.contains(sitting) and sitting.start < sitting.end {
        holding(stays, sitting.start, sitting.end) == fasters_home(schedules[..at], date, sitting)
      }
    }

    if not schedule.person.fasts_on(date) { continue }
    own = schedule.home_during(window)

    // One person's stays are apart, so counting stays counts each person at most once.
    prove every sitting: Span {
      if window.contains(sitting) and sitting.start < sitting.end {
        holding(own, sitting.start, sitting.end) == Int(schedule.has_no_outing_in(sitting))
      }
    }

    stays += own
  }

  best_sitting(stays, window, minutes)
}

spec fn fasters_home(schedules: [Schedule], date: time.Date, span: Span) -> Int {
  schedules.count(schedule => schedule.person.fasts_on(date) and schedule.has_no_outing_in(span))
}

spec fn holding(stays: [Span], start: Int, end: Int) -> Int {
  stays.count(stay => stay.start <= start and end <= stay.end)
}

// The sitting that ends at `end` is in fewer stays than the one that ends at `best`, or is in as
// many and is no later.
spec fn is_no_better(end: Int, best: Int, stays: [Span], minutes: Int) -> Bool {
  count = holding(stays, end - minutes, end)
  best_count = holding(stays, best - minutes, best)
  count < best_count or (count == best_count and end <= best)
}

fn best_sitting(stays: [Span], window: Span, minutes: Int) -> Span {
  require 0 < minutes <= window.minutes()
  claim window.contains(result) and result.end - result.start == minutes
  claim every end in window.start + minutes..=window.end {
    is_no_better(end, result.end, stays, minutes)
  } by {
    ends_are_enough(end, result.end, stays, window, minutes)
  }

  var best = ending_at(window.end, minutes)
  for stay in stays {
    sitting = ending_at(stay.end, minutes)
    if window.contains(sitting) and merit(sitting, stays) > merit(best, stays) { best = sitting }
  }

  best
}

// Any other time could be put off without losing anyone, until dawn or until someone leaves.
proof fn ends_are_enough(end: Int, best: Int, stays: [Span], window: Span, minutes: Int) {
  require window.start + minutes <= end <= window.end,
    is_no_better(window.end, best, stays, minutes)
  require every stay in stays {
    if window.start + minutes <= stay.end <= window.end {
      is_no_better(stay.end, best, stays, minutes)
    }
  }

  decreases window.end - end
  claim is_no_better(end, best, stays, minutes)

  if end < window.end and stays.all(stay => stay.end != end) {
    ends_are_enough(end + 1, best, stays, window, minutes)
  }
}

fn ending_at(end: Minute, minutes: Int) -> Span { Span { start: end - minutes, end } }

fn merit(sitting: Span, stays: [Span]) -> (Int, Minute) {
  claim result.0 == holding(stays, sitting.start, sitting.end) and result.1 == sitting.end

  (stays.count(stay => stay.contains(sitting)), sitting.end)
}
