// The smallest permitted move of a shift that has someone home at sunset, or for all of iftar.
part move_rules

import time
import ./household { Person, Shift }
import ./months { Month }
import ./schedules { Duty, Limits, Schedule, is_chosen }
import ./spans { Span }
import ./wall_clock { WallClock }

// The shift's new hours, which are `offset` minutes later than before, or earlier if it's negative.
pub data Move { offset: Int, work: Span }

// When a move would have them at home. It's all of iftar for someone who is already home at sunset.
pub type Goal = sunset | all_of_iftar

pub type Suggestion = nothing_to_move | none_helps(Goal) | found(Goal, Move)

fn Goal.span(self, iftar: Span) -> Span {
  match self {
    :sunset => Span { start: iftar.start, end: iftar.start + 1 }
    :all_of_iftar => iftar
  }
}

// Tries to move the first shift that keeps them from iftar, and leaves everything else in place.
pub fn suggest(schedule: Schedule, iftar: Span) -> Suggestion {
  claim if result is :found(goal, move) {
    is_lacking(schedule, iftar, goal) and is_best_move(schedule, iftar, goal, move)
  }

  claim if result is :found(_, move) { is_permitted(schedule, move) }
  claim if result is :none_helps(goal) { is_lacking(schedule, iftar, goal) }

  // If a move of any shift would give them what they lack, one is suggested.
  claim every goal: Goal {
    if iftar.start < iftar.end
        and is_lacking(schedule, iftar, goal)
        and result is not :found(_, _) {
      no_move_helps(schedule, iftar, goal)
    }
  }

  // Nothing is said unless a shift that can move is in the way. That depends on what their shifts
  // are, and not on their order.
  claim (result is not :nothing_to_move) == is_owed_an_answer(schedule, iftar)

  goal: Goal = if schedule.is_home_for(Goal.sunset.span(iftar)) { :all_of_iftar } else { :sunset }

  // Someone who is home at sunset gets an answer even if a fixed shift takes them out first. Of
  // two shifts that take them out on the same minute, a movable one counts as first.
  duty = schedule.duties()
      .filter(each => each.away().overlaps(iftar) and (goal == :sunset or each.limits is not none))
      .min_by(each => (each.away().start, each.limits is none))
    else return :nothing_to_move
  limits = duty.limits else return :nothing_to_move

  at = schedule.outings.find(:shift(duty)) else panic("the duty is one of the outings")

  // Moving any other shift would leave them out for this one.
  prove every other_at: Int, offset: Int {
    if gets_home(schedule, other_at, offset, iftar, goal) { other_at == at }
  }

  :found(goal, move_shift(schedule, at, duty, limits, iftar, goal) else return :none_helps(goal))
}

// Returns the smallest move of outing `at` that gets them home, with the others left in place.
fn move_shift(
  schedule: Schedule,
  at: Int,
  duty: Duty,
  limits: Limits,
  iftar: Span,
  goal: Goal,
) -> Move? {
  proved require 0 <= at < schedule.outings.size and schedule.outings[at] == :shift(duty)
  proved require duty.limits == limits and not schedule.outings[at].misses(iftar.start, iftar.end)
  claim if result is some(move) {
    gets_home(schedule, at, move.offset, iftar, goal)
      and move.work.start == duty.work.start + move.offset
      and move.work.end == duty.work.end + move.offset
  }

  claim every offset: Int {
    if gets_home(schedule, at, offset, iftar, goal) {
      result is some(move) and is_no_worse(move.offset, offset)
    }
  }

  var others = schedule.outings.map(outing => outing.away())
  _ = others.remove(at)
  smallest_move(duty, limits, others, iftar, goal)
}

// Of two moves of the same size, it picks the earlier, which also leaves the evening free.
fn smallest_move(duty: Duty, limits: Limits, others: [Span], iftar: Span, goal: Goal) -> Move? {
  claim if result is some(move) {
    is_good_move(move.offset, duty, limits, others, iftar, goal)
      and move.work.start == duty.work.start + move.offset
  }

  // If any move would do, one is suggested, and it's no larger, nor as large and later.
  claim every offset: Int {
    if is_good_move(offset, duty, limits, others, iftar, goal) {
      result is some(move) and is_no_worse(move.offset, offset)
    }
  }

  // Nobody loses paid minutes, or is asked to work outside the employer's hours.
  claim if result is some(move) {
    move.work.end - move.work.start == duty.work.end - duty.work.start
      and limits.window.contains(move.work)
  }

  furthest = max(duty.work.start - limits.window.start, limits.window.end - duty.work.end)
  for size in 0..furthest + 1 {
    // Every smaller move has been ruled out, so the first one that works is the smallest.
    invariant every offset: Int {
      if -size < offset < size { not is_good_move(offset, duty, limits, others, iftar, goal) }
    }

    if try_move(-size, duty, limits, others, iftar, goal) is some(move) { return move }
    if try_move(size, duty, limits, others, iftar, goal) is some(move) { return move }
  }

  none
}

pub fn try_move(
  offset: Int,
  duty: Duty,
  limits: Limits,
  others: [Span],
  iftar: Span,
  goal: Goal,
) -> Move? {
  claim (result is not none) == is_good_move(offset, duty, limits, others, iftar, goal)

  work = Span { start: duty.work.start + offset, end: duty.work.end + offset }
  if offset % limits.step != 0 or not limits.window.contains(work) { return none }

  away = Duty { ..duty, work }.away()
  if iftar.start < away.end and away.start < iftar.end { return none }
  if others.any(other => other.overlaps(away) or other.overlaps(goal.span(iftar))) { return none }
  Move { offset, work }
}
