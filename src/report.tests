import random
import ./advice { advise }
import ./household { Shift }
import ./planner
import ./requests
import ./samples {
  adult, daily_shift, family_of, flexible, hours, london, monday, steady_timetable, timetable_of,
}
import ./wall_clock { days_after }
import ./worlds

// Reads a label as the family would, once they know how the month has fallen.
fn is_met(label: Str, month: Month) -> Bool {
  if label == "Certain:" { return true }
  alternatives = label.trim_prefix("If Ramadan ").trim_suffix(":").split_text(", or ").list()
  start = "starts on {month.first_day.day} Feb"
  alternatives.has(start) or alternatives.has("{start} and has {month.length} days")
}

fn lines_that_apply(printed: Str, month: Month) -> List<Text> {
  var lines = List<Text>(), applies = false
  for line in printed.lines()[1..] {
    if line.strip_prefix("    ") is some(advice) {
      if applies { lines.push(advice) }
    } else {
      applies = is_met(line.trim(), month)
    }
  }

  lines
}

test "however the month falls, the lines whose condition is met are that month's advice" {
  // Her suhoor and sleep depend on whether the night before was in Ramadan too.
  nights = Shift { ..daily_shift("22:00-06:00"), shorter_hours: hours("22:00-04:00") }
  offsets: List<Int> = each([0], [0, 1], [2, 0, 1], [1, 0, 1])
  family = Household {
    ..family_of([adult([nights])], starts: offsets),
    month_lengths: each([29], [30], [29, 30], [30, 29, 30]),
  }

  times = steady_timetable(31)
  for offset in [0, 1, 2, 3, 28, 29, 30, 31] {
    date = days_after(monday(), offset)
    printed = show([planner.plan_day(family, times, date)], family)
    numbers = [2, 1, 0]
      .filter(first => offsets.has(first))
      .map(first => offset - first + 1)
      .filter(number => number >= 1 and family.month_lengths.any(length => number <= length))
      .map(number => "{number}")
    place = if numbers.is_empty() { "not in Ramadan" } else { "day {numbers.join(" or ")}" }
    expect printed.lines()[0].cut(':').0.ends_with(" 2027, {place}")
    expect not printed.contains("Certain:") or printed.lines()[1] == "  Certain:"
    for first_day in family.first_days {
      for length in family.month_lengths {
        month = Month { first_day, length }
        expect lines_that_apply(printed, month).sorted()
          == advise(family, times, month, date)
            .map(advice => sentence(advice, date, london()))
            .sorted()
      }
    }
  }
}

test "a date outside Ramadan says so" {
  family = family_of([adult()])
  day = planner.plan_day(family, steady_timetable(31), days_after(monday(), 30))
  expect show([day], family) == "Wed 10 Mar 2027, not in Ramadan: dawn 05:30, sunset 17:00\n"
}

test "warnings of missing rows come first in their group, whichever months give them" {
  offsets: List<Int> = each([0], [0, 1], [1, 0], [2, 0, 1], [1, 2, 0])
  family = family_of([adult()], starts: offsets)
  date = days_after(monday(), each(0, 1, 2, 28, 29))
  times = timetable_of([(date, "05:30,17:00")])
  printed = show([planner.plan_day(family, times, date)], family)

  warnings =
    [Advice.no_times_before, :no_times_after].map(advice => sentence(advice, date, london()))
  for group in printed.lines()[1..].split_where(line => not line.starts_with("    ")) {
    lines = group.map(line => copy line.trim())
    given = warnings.filter(warning => lines.has(warning))
    expect lines[..given.size] == given
  }
}

test "a name in a request can't send control codes to the terminal" {
  family = family_of([adult([flexible("09:00-17:00", "07:00-19:00")])])
  found = requests.for_person(family, steady_timetable(30), "Amina")
  expect show_requests(found, "A\u{1b}", family).starts_with("A\u{fffd}'s 09:00-17:00 shift")
  expect show_requests([], "A\u{1b}", family) == "A\u{fffd} has no change of hours to ask for.\n"
}

test "the name on an empty page can't send control codes to the terminal" {
  expect show_page([], "A\u{1b}", family_of([adult()])) == "A\u{fffd} has nothing to arrange.\n"
}

// There are four possible months, and `day` is counted from `monday`.
fn note_on(day: Int, effect: Effect, months: [Month], lost_sleep_minutes: Int = 0) -> EffectNote {
  EffectNote {
    effect,
    date: days_after(monday(), day),
    holds_for: months,
    is_certain: months.size == 4,
    lost_sleep_minutes,
  }
}

test "groups are ordered by their earliest date and then their text, each with its own amount" {
  family = family_of([adult()], starts: [0, 1])
  months = possible_months(family)
  notes = [
    note_on(1, :loses_suhoor, months[2..]),
    note_on(1, :loses_sleep, months[..2], 20),
    note_on(3, :loses_sleep, months[..2], 10),
    note_on(2, :loses_sleep, months[..2], 70),
    note_on(0, :loses_sleep, months[1..2], 15),
    note_on(9, :moved, months),
  ]

  request = Request { shift: daily_shift("16:00-23:30"), offset: 120, notes }
  expect show_requests([request], "Amina", family) == """
    Amina's 16:00-23:30 shift: ask to work 18:00-01:30, 2 h later.
      Certain:
        Days to move, to be home for all of iftar: 17 Feb.
      If Ramadan starts on 8 Feb and has 30 days:
        Loses needed sleep, up to 15 min a day: 8 Feb.
      If Ramadan starts on 8 Feb:
        Loses needed sleep, up to 1 h 10 min a day: 9 Feb to 11 Feb.
      If Ramadan starts on 9 Feb:
        Loses suhoor at home: 9 Feb.

    """
}

const day_before = " (starts the day before)"

// Returns the line that's printed for this advice, under this date.
fn line_for(advice: Advice, date: time.Date, family: Household) -> Text {
  note = planner.AdviceNote { advice, holds_for: possible_months(family), is_certain: true }
  show([DayPlan { date, fast: none, notes: [note] }], family).lines()[2]
}

fn suhoor_in(advice: Advice) -> Span? {
  match advice {
    :sitting(sitting) if sitting.meal == :suhoor => sitting.span
    :own_suhoor(_, span) | :work_break(_, :suhoor, span) => span
    else => none
  }
}

test "just the suhoors that begin before their date are marked, after their hours" (seed: u64) {
  var rng = random.new(seed)
  for today in [1, 15, 28] {
    world = worlds.varied(edit rng, today)
    (family, times) = world.read_files()
    midnight = world.date(0).day_number() * 1440 + world.minute(today, 0)
    for note in planner.plan_day(family, times, world.date(today)).notes {
      line = line_for(note.advice, world.date(today), family)
      if suhoor_in(note.advice) is some(span) and span.start < midnight {
        expect line.contains("{show_span(span, family.time_zone)}{day_before}")
      } else {
        expect not line.contains(day_before)
      }
    }
  }
}

// The first two zones are far from UTC. In the others, the clocks change at or across this
// midnight.
test "near midnight, a suhoor is marked just if the clock shows the evening" {
  (name, day_text) = each(
    ("Pacific/Kiritimati", "2027-02-10"),
    ("Pacific/Pago_Pago", "2027-02-10"),
    ("Africa/Cairo", "2025-04-25"),
    ("Africa/Cairo", "2025-10-31"),
    ("America/Havana", "2025-11-02"),
    ("America/St_Johns", "2006-10-29"),
  )

  clock = WallClock.read(name) else panic("no such zone")
  day = samples.date(day_text)
  family = Household { ..family_of([adult()]), time_zone: clock, first_days: [day] }
  midnight = clock.minute(day, 0)
  for start in midnight - 120..midnight + 120 {
    span = Span { start, end: start + 30 }
    shared = Sitting { meal: :suhoor, span, home: ["Amina"], away: [] }
    is_evening = clock.show(start).starts_with("2")
    for advice in [
      Advice.sitting(shared),
      :own_suhoor("Amina", span),
      :work_break("Amina", :suhoor, span),
    ] {
      expect line_for(advice, day, family).contains("{show_span(span, clock)}{day_before}")
        == is_evening
    }

    for advice in [
      Advice.sitting(Sitting { ..shared, meal: :iftar }),
      :work_break("Amina", :iftar, span),
    ] {
      expect not line_for(advice, day, family).contains(day_before)
    }
  }
}
