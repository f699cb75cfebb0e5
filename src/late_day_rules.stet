// The terms in which late_days.stet's claims are written.
part of late_days

// The duty is `shift` on this date, and the iftars are the ones in the plan.
pub spec fn LateDay.is_as_entered(
  self,
  household: Household,
  timetable: Timetable,
  shift: Shift,
) -> Bool {
  @month.has(@date)
    and @duty.is_as_entered(shift, @date, @month, timetable.clock)
    and @duty.limits == @limits
    and is_iftar_on(@iftar, @date, household, timetable)
    and are_iftars_of(@iftars, @month, household, timetable)
}

spec fn are_iftars_of(
  iftars: [Span],
  month: Month,
  household: Household,
  timetable: Timetable,
) -> Bool {
  (every iftar in iftars {
    any date: time.Date {
      month.has(date) and is_iftar_on(iftar, date, household, timetable)
    }
  })
    and every date: time.Date {
      if month.has(date) {
        any iftar in iftars { is_iftar_on(iftar, date, household, timetable) }
      }
    }
}

pub spec fn is_iftar_on(
  span: Span,
  date: time.Date,
  household: Household,
  timetable: Timetable,
) -> Bool {
  fast = timetable.fast_on(date) else return false
  usual_end = fast.sunset + household.meals.iftar_minutes
  span.start == fast.sunset and span.end == min(usual_end, fast.next_dawn else usual_end)
}

// `others` is for all of these outings but one, which is the duty.
pub spec fn LateDay.is_among(self, outings: [Outing]) -> Bool {
  opaque

  any at, outing in outings {
    outing == :shift(@duty) and @others.size == outings.size - 1 and every i, other in outings {
      i == at or is_time_away(@others[if i < at { i } else { i - 1 }], other)
    }
  }
}

spec fn is_time_away(span: Span, outing: Outing) -> Bool {
  match outing {
    :shift(duty) => span.start == duty.work.start - duty.commute_out
      and span.end == duty.work.end + duty.commute_home
    :school_run(run) => span == run
  }
}

// The employer permits the move, and the moved shift, commutes included, is in none of the iftars.
pub spec fn LateDay.would_suit_alone(self, offset: Int) -> Bool {
  leaves = @duty.work.start + offset - @duty.commute_out
  back = @duty.work.end + offset + @duty.commute_home
  @limits.window.start <= @duty.work.start + offset
    and @duty.work.end + offset <= @limits.window.end
    and offset % @limits.step == 0
    and (back <= @iftar.start or @iftar.end <= leaves)
    and every iftar in @iftars { min(back, iftar.end) <= max(leaves, iftar.start) }
}

// None of these outings is in this day's iftar, or in the way of the moved shift.
spec fn LateDay.is_clear_of(self, others: [Span], offset: Int) -> Bool {
  leaves = @duty.work.start + offset - @duty.commute_out
  back = @duty.work.end + offset + @duty.commute_home
  every other in others {
    min(other.end, @iftar.end) <= max(other.start, @iftar.start)
      and min(other.end, back) <= max(other.start, leaves)
  }
}

pub spec fn LateDay.would_suit(self, offset: Int) -> Bool {
  @would_suit_alone(offset) and @is_clear_of(@others, offset)
}

spec fn suited(days: [LateDay], offset: Int) -> Int { days.count(day => day.would_suit(offset)) }

// It suits some day. Any other move suits fewer, or as many and is larger, or as large and later.
pub spec fn is_best_offset(best: Int?, days: [LateDay]) -> Bool {
  opaque

  offset = best else return every other: Int {
    every day in days { not day.would_suit(other) }
  }

  (any day in days { day.would_suit(offset) }) and every other: Int {
    suited(days, other) < suited(days, offset)
      or (suited(days, other) == suited(days, offset) and moves.is_no_worse(offset, other))
  }
}
