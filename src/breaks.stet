// Where someone who is fasting gets to eat, when they can't count on the shared meal.
import ./household { MealLengths }
import ./meals
import ./schedules { Schedule }
import ./spans { Span }
import ./timetable { Fast }

pub type Provision = at_home(Span) | work_break(Span) | take_food

// It's outside the fast, a meal at home is while they're at home, and a break while they're at
// work.
spec fn is_sound(provision: Provision, schedule: Schedule, fast: Fast) -> Bool {
  match provision {
    :at_home(span) => fast.allows_eating(span) and schedule.has_no_outing_in(span)
    :work_break(span) => fast.allows_eating(span) and schedule.is_at_work_for(span)
    :take_food => true
  }
}

// Prefers the shared suhoor, then the latest time at home, and then the latest break at work.
pub fn for_suhoor(schedule: Schedule, fast: Fast, lengths: MealLengths, shared: Span) -> Provision {
  claim if fast.allows_eating(shared) { is_sound(result, schedule, fast) }

  // Nobody is sent to eat elsewhere, or earlier, if they could have a whole suhoor at home.
  claim if schedule.has_no_outing_in(shared) { result == :at_home(shared) }
  claim if not schedule.has_no_outing_in(shared)
      and meals.suhoor_window(fast, lengths) returns window {
    every slot: Span {
      if window.contains(slot)
          and slot.end - slot.start == shared.end - shared.start
          and schedule.has_no_outing_in(slot) {
        result is :at_home(own)
          and own.end - own.start == slot.end - slot.start
          and slot.end <= own.end
      }
    }
  }

  // A break is never short, and nobody is given an earlier one, or none, while they're still at
  // work.
  claim if result is not :at_home(_) and meals.suhoor_window(fast, lengths) returns window {
    minutes = min(lengths.break_minutes, window.end - window.start)
    (if result is :work_break(own) { window.contains(own) and own.end - own.start == minutes })
      and every slot: Span {
        if window.contains(slot)
            and slot.end - slot.start == minutes
            and schedule.is_at_work_for(slot) {
          result is :work_break(own) and slot.end <= own.end
        }
      }
  }

  if schedule.is_home_for(shared) { return :at_home(shared) }
  window = meals.suhoor_window(fast, lengths)
  if latest_slot(schedule.home_during(window), window, shared.minutes()) is some(slot) {
    return :at_home(slot)
  }

  minutes = min(lengths.break_minutes, window.minutes())
  slot = latest_slot(schedule.at_work_during(window), window, minutes) else return :take_food
  :work_break(slot)
}

// Returns the latest span of this length that's inside both the window and one of the stretches.
fn latest_slot(stretches: [Span], window: Span, minutes: Int) -> Span? {
  claim if result is some(slot) {
    window.contains(slot) and stretches.any(stretch => stretch.contains(slot))
  }

  claim every other: Span {
    if other.end - other.start == minutes
        and window.contains(other)
        and stretches.any(stretch => stretch.contains(other)) {
      result is some(slot) and slot.end - slot.start == minutes and other.end <= slot.end
    }
  }

  stretches
    .filter_map(stretch => {
      end = min(stretch.end, window.end)
      if end - minutes < max(stretch.start, window.start) { return none }
      Span { start: end - minutes, end }
    })
    .max_by(slot => slot.end)
}

// When a break from sunset would end, if leaving work didn't cut it short.
pub spec fn whole_break_end(fast: Fast, lengths: MealLengths) -> Int {
  usual_end = fast.sunset + lengths.break_minutes
  dawn = fast.next_dawn else return usual_end
  min(usual_end, dawn)
}

// The break runs from sunset for as long as the family says, unless dawn comes first or they leave
// work.
pub spec fn is_full_length(
  span: Span,
  schedule: Schedule,
  fast: Fast,
  lengths: MealLengths,
) -> Bool {
  end = whole_break_end(fast, lengths)
  fast.sunset == span.start < span.end <= end
    and (span.end == end or not schedule.is_at_work_at(span.end))
}

// They leave work before a whole break would be over, and aren't home for all the rest of it.
pub spec fn is_left_short(schedule: Schedule, fast: Fast, lengths: MealLengths) -> Bool {
  opaque

  end = whole_break_end(fast, lengths)
  any left in fast.sunset..end {
    not schedule.is_at_work_at(left) and any minute in left..end { not schedule.is_home_at(minute) }
  }
}

// Says where they break the fast, which can't wait for the rest of the family.
pub fn for_iftar(schedule: Schedule, fast: Fast, lengths: MealLengths) -> Provision {
  claim is_sound(result, schedule, fast)

  // Whoever is working at sunset gets a break from that minute.
  claim (result is :work_break(span) and span.has(fast.sunset) and span.start == fast.sunset)
    == schedule.is_at_work_at(fast.sunset)
  claim if result is :at_home(_) { schedule.is_home_at(fast.sunset) }

  claim if result is :work_break(span) { is_full_length(span, schedule, fast, lengths) }

  working = schedule.at_work_during(meals.from_sunset(fast, lengths.break_minutes))
  if working.first_where(stretch => stretch.has(fast.sunset)) is some(stretch) {
    return :work_break(stretch)
  }

  first_bite = meals.from_sunset(fast, min(lengths.break_minutes, lengths.iftar_minutes))
  if schedule.is_home_for(first_bite) { :at_home(first_bite) } else { :take_food }
}

// Says whether they're out for any of the minutes that leaving work takes from this break.
pub fn needs_food_after(
  work_break: Span,
  schedule: Schedule,
  fast: Fast,
  lengths: MealLengths,
) -> Bool {
  proved require schedule.is_at_work_for(work_break)
    and is_full_length(work_break, schedule, fast, lengths)
  claim result == is_left_short(schedule, fast, lengths)

  lost = Span { start: work_break.end, end: meals.from_sunset(fast, lengths.break_minutes).end }
  not schedule.is_home_for(lost)
}
