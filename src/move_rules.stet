// The terms in which moves.stet's claims are written.
part of moves

// Two of these say what makes a move work, and `move_shift`'s claims are proved across them.
// `gets_home` is the promise to the family. It speaks of a whole schedule, so that "no move of any
// shift would help" can be said. `is_good_move` is what the search tests. It speaks of one shift
// and a plain list of other times away, which a request can leave empty to try a move by itself.

// Outing `at` is a shift that may move by `offset`. It would then clash with no other outing, and
// they'd be home for the goal. A shift that's moved for sunset can't take them out during iftar.
spec fn gets_home(schedule: Schedule, at: Int, offset: Int, iftar: Span, goal: Goal) -> Bool {
  some(:shift(duty)) = schedule.outings.get(at) else return false
  limits = duty.limits else return false
  start = duty.work.start + offset
  end = duty.work.end + offset
  leaves = start - duty.commute_out
  back = end + duty.commute_home
  (is_clear, home_until) = match goal {
    :sunset => (back <= iftar.start or iftar.end <= leaves, iftar.start + 1)
    :all_of_iftar => (min(back, iftar.end) <= max(leaves, iftar.start), iftar.end)
  }

  limits.window.start <= start
    and end <= limits.window.end
    and offset % limits.step == 0
    and is_clear
    and every other_at, other in schedule.outings {
      other_at == at or (other.misses(leaves, back) and other.misses(iftar.start, home_until))
    }
}

// The employer permits this move, and it clashes with none of the other outings. They're either
// back from the shift by sunset or don't leave for it until iftar is over, and no other outing
// keeps them from the goal.
spec fn is_good_move(
  offset: Int,
  duty: Duty,
  limits: Limits,
  others: [Span],
  iftar: Span,
  goal: Goal,
) -> Bool {
  start = duty.work.start + offset
  end = duty.work.end + offset
  leaves = start - duty.commute_out
  back = end + duty.commute_home

  is_permitted =
    limits.window.start <= start and end <= limits.window.end and offset % limits.step == 0
  is_home = (back <= iftar.start or iftar.end <= leaves) and match goal {
    :sunset => others.all(other => not other.has(iftar.start))
    :all_of_iftar => others.all(other => min(other.end, iftar.end) <= max(other.start, iftar.start))
  }

  is_permitted and is_home and others.all(other => min(other.end, back) <= max(other.start, leaves))
}

// The goal is the first thing that they lack: sunset, or else the rest of iftar.
pub spec fn is_lacking(schedule: Schedule, iftar: Span, goal: Goal) -> Bool {
  match goal {
    :sunset => not schedule.is_home_at(iftar.start)
    :all_of_iftar => schedule.is_home_at(iftar.start) and not schedule.has_no_outing_in(iftar)
  }
}

// They can make this move, and it keeps the shift's minutes. Any other move of any shift that would
// get them home is larger, or is the same size and later.
pub spec fn is_best_move(schedule: Schedule, iftar: Span, goal: Goal, move: Move) -> Bool {
  opaque

  is_possible = any at, outing in schedule.outings {
    gets_home(schedule, at, move.offset, iftar, goal)
      and outing is :shift(duty)
      and move.work.start == duty.work.start + move.offset
      and move.work.end == duty.work.end + move.offset
  }

  is_possible and every at: Int, offset: Int {
    if gets_home(schedule, at, offset, iftar, goal) { is_no_worse(move.offset, offset) }
  }
}

pub spec fn is_no_worse(offset: Int, other: Int) -> Bool {
  offset.abs() < other.abs() or (offset.abs() == other.abs() and offset <= other)
}

pub spec fn no_move_helps(schedule: Schedule, iftar: Span, goal: Goal) -> Bool {
  opaque

  every at: Int, offset: Int { not gets_home(schedule, at, offset, iftar, goal) }
}

// A shift that can move is in the way of iftar. If they're out at sunset, it also takes them out
// no later than any fixed shift that is.
pub spec fn is_owed_an_answer(schedule: Schedule, iftar: Span) -> Bool {
  opaque

  any outing in schedule.outings {
    outing is :shift(duty)
      and duty.limits is not none
      and not outing.misses(iftar.start, iftar.end)
      and (schedule.is_home_at(iftar.start) or every other in schedule.outings {
        if other is :shift(fixed)
            and fixed.limits is none
            and not other.misses(iftar.start, iftar.end) {
          duty.work.start - duty.commute_out <= fixed.work.start - fixed.commute_out
        }
      })
  }
}

// It slides one of their shifts by whole steps, and stays inside that shift's limits.
pub spec fn is_permitted(schedule: Schedule, move: Move) -> Bool {
  opaque

  any outing in schedule.outings {
    outing is :shift(duty)
      and duty.limits is some(limits)
      and move.work.start == duty.work.start + move.offset
      and move.work.end == duty.work.end + move.offset
      and move.offset % limits.step == 0
      and limits.window.contains(move.work)
  }
}

// The move is of a shift that the family entered. It's as long as that shift is on its day, starts
// a whole number of steps from it, and is inside the employer's hours.
pub spec fn keeps_terms(move: Move, person: Person, month: Month, clock: WallClock) -> Bool {
  opaque

  any shift in person.shifts {
    any day: time.Date { keeps_terms_of(move, shift, day, month, clock) }
  }
}

spec fn keeps_terms_of(
  move: Move,
  shift: Shift,
  day: time.Date,
  month: Month,
  clock: WallClock,
) -> Bool {
  limits = shift.move_limits() else return false
  required = clock.span(day, if month.has(day) { shift.ramadan_hours() } else { shift.hours })
  is_chosen(day, shift.days, shift.except)
    and move.work.end - move.work.start == required.end - required.start
    and move.work.start - required.start == move.offset
    and move.offset % shift.step_minutes == 0
    and clock.span(day, limits).contains(move.work)
}
