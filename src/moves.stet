// The smallest permitted move of a shift that has someone home at sunset, or for all of iftar.
import ./schedules { Duty, Limits, Schedule }
import ./spans { Span }

// The shift's new hours, which are `offset` minutes later than before, or earlier if it's negative.
pub data Move { offset: Int, work: Span }

// When a move would have them at home. It's all of iftar for someone who is already home at sunset.
pub type Goal = sunset | all_of_iftar

pub type Suggestion = nothing_to_move | none_helps(Goal) | found(Goal, Move)

fn Goal.span(self, iftar: Span) -> Span {
  match self {
    :sunset => Span { start: iftar.start, end: iftar.start + 1 }
    :all_of_iftar => iftar
  }
}

// Outing `at` is a shift that may move by `offset`, and they'd then be home for all of iftar.
spec fn frees_iftar(schedule: Schedule, at: Int, offset: Int, iftar: Span) -> Bool {
  some(:shift(duty)) = schedule.outings.get(at) else return false
  limits = duty.limits else return false
  start = duty.work.start + offset
  end = duty.work.end + offset
  leaves = start - duty.commute_out
  back = end + duty.commute_home

  limits.window.start <= start
    and end <= limits.window.end
    and offset % limits.step == 0
    and min(back, iftar.end) <= max(leaves, iftar.start)
    and every other_at, other in schedule.outings {
      other_at == at or (other.misses(leaves, back) and other.misses(iftar.start, iftar.end))
    }
}

// Tries to move the first shift that keeps them from iftar, and leaves everything else in place.
pub fn suggest(schedule: Schedule, iftar: Span) -> Suggestion {
  // A move for all of iftar is one that they can make, and no outing at all is then left in iftar.
  claim if result is :found(:all_of_iftar, move) {
    any at, outing in schedule.outings {
      frees_iftar(schedule, at, move.offset, iftar)
        and outing is :shift(duty)
        and move.work.start == duty.work.start + move.offset
        and move.work.end == duty.work.end + move.offset
    }
  }

  // If a move of any shift would give them the rest of iftar, one is suggested, and it's no larger.
  claim if schedule.is_home_at(iftar.start) and not schedule.has_no_outing_in(iftar) {
    every at: Int, offset: Int {
      if frees_iftar(schedule, at, offset, iftar) {
        result is :found(:all_of_iftar, move) and move.offset.abs() <= offset.abs()
      }
    }
  }

  // None is offered to someone who is home for all of iftar as it is.
  claim if schedule.has_no_outing_in(iftar) { result is :nothing_to_move }

  goal: Goal = if schedule.is_home_for(Goal.sunset.span(iftar)) { :all_of_iftar } else { :sunset }

  // Someone who is home at sunset gets an answer even if a fixed shift takes them out first.
  duty = schedule.duties()
      .filter(each => each.away().overlaps(iftar) and (goal == :sunset or each.limits is not none))
      .min_by(each => each.away().start)
    else return :nothing_to_move
  limits = duty.limits else return :nothing_to_move

  at = schedule.outings.find(:shift(duty)) else panic("the duty is one of the outings")
  var others = schedule.outings.map(outing => outing.away())
  _ = others.remove(at)
  :found(goal, smallest_move(duty, limits, others, iftar, goal) else return :none_helps(goal))
}

// The employer permits this move, and it clashes with none of the other outings. They're either
// back from the shift by sunset or don't leave for it until iftar is over, and no other outing
// keeps them from the goal.
spec fn is_good_move(
  offset: Int,
  duty: Duty,
  limits: Limits,
  others: [Span],
  iftar: Span,
  goal: Goal,
) -> Bool {
  start = duty.work.start + offset
  end = duty.work.end + offset
  leaves = start - duty.commute_out
  back = end + duty.commute_home

  is_permitted =
    limits.window.start <= start and end <= limits.window.end and offset % limits.step == 0
  is_home = (back <= iftar.start or iftar.end <= leaves) and match goal {
    :sunset => others.all(other => not other.has(iftar.start))
    :all_of_iftar => others.all(other => min(other.end, iftar.end) <= max(other.start, iftar.start))
  }

  is_permitted and is_home and others.all(other => min(other.end, back) <= max(other.start, leaves))
}

// Of two moves of the same size, it picks the earlier, which also leaves the evening free.
fn smallest_move(duty: Duty, limits: Limits, others: [Span], iftar: Span, goal: Goal) -> Move? {
  claim if result is some(move) {
    is_good_move(move.offset, duty, limits, others, iftar, goal)
      and move.work.start == duty.work.start + move.offset
  }

  // If any move would do, one is suggested, and it's no larger.
  claim every offset: Int {
    if is_good_move(offset, duty, limits, others, iftar, goal) {
      result is some(move) and move.offset.abs() <= offset.abs()
    }
  }

  // Nobody loses paid minutes, or is asked to work outside the employer's hours.
  claim if result is some(move) {
    move.work.end - move.work.start == duty.work.end - duty.work.start
      and limits.window.contains(move.work)
  }

  furthest = max(duty.work.start - limits.window.start, limits.window.end - duty.work.end)
  for size in 0..furthest + 1 {
    // Every smaller move has been ruled out, so the first one that works is the smallest.
    invariant every offset: Int {
      if -size < offset < size { not is_good_move(offset, duty, limits, others, iftar, goal) }
    }

    if try_move(-size, duty, limits, others, iftar, goal) is some(move) { return move }
    if try_move(size, duty, limits, others, iftar, goal) is some(move) { return move }
  }

  none
}

fn try_move(
  offset: Int,
  duty: Duty,
  limits: Limits,
  others: [Span],
  iftar: Span,
  goal: Goal,
) -> Move? {
  claim (result is not none) == is_good_move(offset, duty, limits, others, iftar, goal)

  work = Span { start: duty.work.start + offset, end: duty.work.end + offset }
  if offset % limits.step != 0 or not limits.window.contains(work) { return none }

  away = Duty { ..duty, work }.away()
  if iftar.start < away.end and away.start < iftar.end { return none }
  if others.any(other => other.overlaps(away) or other.overlaps(goal.span(iftar))) { return none }
  Move { offset, work }
}
