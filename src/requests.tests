import random
import ./advice { Advice, advise }
import ./household { Person, Routine, Sleep }
import ./samples {
  adult, daily, daily_shift, date, days, expect_panic_in_wrong_zone, family_of, flexible, hours,
  monday, steady_timetable,
}
import ./schedules { Schedule, duty_on }
import ./wall_clock { Hours, days_after }
import ./worlds { World }

fn monday_or_tuesday(shifts: [Shift], runs: [Routine] = []) -> Household {
  family_of([adult(shifts, runs)], starts: [0, 1])
}

// Iftar is at 17:00-17:45 on every day.
fn only_request(family: Household, week_of: time.Date? = none) -> Request {
  [request] = for_person(family, steady_timetable(31), "Amina", week_of) else panic("not just one")
  request
}

// Gives each date's month and day, with a question mark if it isn't certain.
fn Request.dates(self, effect: Effect) -> List<Text> {
  @notes
    .filter(note => note.effect == effect)
    .map(note => "{note.date}"[5..] + if note.is_certain { "" } else { "?" })
    .sorted()
}

fn on(listed: Str, shift: Shift) -> Shift { Shift { ..shift, days: [days(listed)] } }

test "each shift with late days gets one request, fasting or not" {
  late = flexible("09:00-17:00", "07:00-19:00")
  early = flexible("09:00-16:00", "07:00-19:00")
  shifts = [
    on("mon", late),
    on("tue", early),
    on("wed", daily_shift("09:00-18:00")),
    on("thu", late),
  ]
  var family = monday_or_tuesday(shifts)
  family.people[0].fasting = each(true, false)
  found = for_person(family, steady_timetable(31), "Amina")
  expect found.map(request => request.shift) == [shifts[0], shifts[3]]
  expect found.all(request => request.offset == -30)
  expect found[0].dates(:moved) == ["02-08?", "02-15", "02-22", "03-01", "03-08"]
}

test "a day can be moved in one possible month and blocked in another" {
  // Monday's night shift is shorter only if Monday is in Ramadan.
  nights = Shift { ..on("mon", daily_shift("22:00-08:15")), shorter_hours: hours("22:00-06:00") }
  family = monday_or_tuesday([nights, on("tue", flexible("09:00-17:00", "07:00-19:00"))])
  notes = only_request(family, monday()).notes.filter(note => note.effect is :moved | :blocked)
  expect notes.map(note => (note.effect, note.holds_for.map(month => month.first_day.day)))
    == [(:moved, [8, 8]), (:blocked, [9, 9])]
}

test "if no move helps, a day is blocked only if some move would suit it alone" {
  runs = [daily("17:30-18:00")]
  blocked = only_request(monday_or_tuesday([flexible("09:00-17:00", "08:30-19:00")], runs))
  expect blocked.offset is none and blocked.notes.all(note => note.effect == :blocked)
  stuck = only_request(monday_or_tuesday([flexible("09:00-17:00", "08:31-19:00")], runs))
  expect stuck.offset is none and stuck.notes.all(note => note.effect == :still_late)
}

test "days are added up over the possible months, and a month that's listed twice counts once" {
  // Only a later move suits 8 February, and only an earlier one suits 10 March.
  shift = Shift {
    ..flexible("16:30-17:30", "12:00-23:00"),
    days: [days("2027-02-08"), days("2027-03-10")],
  }

  runs = [
    Routine { ..daily("12:00-16:00"), days: [days("mon")] },
    Routine { ..daily("18:30-23:00"), days: [days("wed")] },
  ]
  family = monday_or_tuesday([shift], runs)
  expect only_request(family).offset == 105

  tied = Household { ..family, month_lengths: [30] }
  expect only_request(tied).offset == -60
  expect only_request(Household { ..tied, first_days: [monday()] + tied.first_days }).offset == -60
}

test "a week runs from Monday to Sunday" {
  family = monday_or_tuesday([flexible("09:00-17:00", "07:00-19:00")])
  expect only_request(family, date(each("2027-02-15", "2027-02-18", "2027-02-21"))).dates(:moved)
    == ["02-15", "02-16", "02-17", "02-18", "02-19", "02-20", "02-21"]
  expect for_person(family, steady_timetable(31), "Amina", date("9999-12-31")).is_empty()
}

fn Request.lost_sleep(self) -> List<Int> {
  @notes.filter(note => note.effect == :loses_sleep).map(note => note.lost_sleep_minutes)
}

test "a Sunday's move can cost sleep in the next week" {
  var family = monday_or_tuesday([on("sun", flexible("17:30-21:30", "17:00-23:00"))])
  family.people[0].sleep.needs_minutes = 540
  request = only_request(family, date("2027-02-10"))
  expect request.dates(:moved) == ["02-14"] and request.dates(:loses_sleep) == ["02-15"]

  // She's back 45 minutes after bedtime, but had half an hour to spare.
  expect request.lost_sleep() == [15]
}

test "suhoor is lost only on a day that they fast, and only if no time at home is left" {
  // The window for suhoor opens at 03:30, and she'd leave at 03:59, or at 04:00.
  var family = monday_or_tuesday([on("tue-wed", flexible("06:59-19:00", "03:00-19:00"))])
  family.people[0].not_fasting_on = [days("tue")]
  expect only_request(family, monday()).dates(:loses_suhoor) == ["02-10"]

  family.people[0].shifts[0].hours = hours("07:00-19:00")
  expect only_request(family, monday()).dates(:loses_suhoor).is_empty()
}

test "the sleep that's lost depends on when the family would then share suhoor" {
  // She leaves at 06:00 now, and would leave at 05:15. She could be in bed until 05:00.
  sleep = Sleep { night: hours("22:00-05:00") }
  amina = Person { ..adult([on("wed", flexible("06:30-17:15", "03:00-19:00"))]), sleep }
  expect only_request(family_of([amina]), monday()).lost_sleep() == [15]

  // Yusuf has the family eat at 04:00 either way.
  yusuf = Person { ..adult([daily_shift("04:30-12:00")]), name: "Yusuf" }
  expect only_request(family_of([yusuf, amina]), monday()).lost_sleep().is_empty()
}

test "an unknown name is refused, and so is a timetable with a gap in any week" {
  family = monday_or_tuesday([])
  expect for_person(family, steady_timetable(31), "amina") fails Refusal.unknown_name("amina")
  expect for_person(family, steady_timetable(29), "Amina", monday()) fails Refusal.missing_row(
    time.Date { year: 2027, month: 3, day: 9 }
  )
}

test "a request refuses a timetable that was read in another zone than the family's" {
  expect_panic_in_wrong_zone((abroad, times) => { _ = for_person(abroad, times, "Amina") })
}

fn Request.note(self, effect: Effect, day: time.Date, month: Month) -> EffectNote? {
  @notes.first_where(
    note => note.effect == effect and note.date == day and note.holds_for.has(month)
  )
}

// The shift as the family would enter it for this one day, once it's been moved.
fn as_granted(shift: Shift, day: time.Date, offset: Int) -> Shift {
  usual = shift.ramadan_hours()
  days_later = (usual.start + offset).floor_div(1440)
  Shift {
    days: [days("{days_after(day, days_later)}")],
    hours: Hours { start: usual.start + offset, end: usual.end + offset }.days_later(-days_later),
    commute_minutes: shift.commute_minutes,
    commute_home_minutes: shift.commute_home_minutes,
  }
}

// What the plan tells Yusuf about one date.
data Told { has_iftar: Bool, has_suhoor: Bool, minutes_short: Int }

fn told(plan: [Advice]) -> Told {
  Told {
    has_iftar: plan.any(
      advice => advice is :sitting(meal) and meal.meal == :iftar and meal.home.has("Yusuf")
    ),
    has_suhoor: not plan.any(
      advice => advice is :work_break("Yusuf", :suhoor, _) | :take_food("Yusuf", :suhoor)
    ),
    minutes_short: plan.sum(advice => if advice is :short_sleep("Yusuf", slept, needs) {
      needs - slept
    } else {
      0
    }),
  }
}

test "the plan with the moved days entered has what a request promised, and no other cost" (
  seed: u64,
) {
  var rng = random.new(seed)

  // Hours that are entered can't say which of two equal readings they mean, so the clocks stay.
  world = World { ..worlds.whole_month(edit rng, [1, 15, 29][rng.below(3)]), change: :stay }
  (family, times) = world.read_files()
  month = possible_months(family)[rng.below(4)]

  for request in for_person(family, times, "Yusuf") {
    offset = request.offset else continue
    moved = month.dates().filter(day => request.note(:moved, day, month) is not none)
    var granted = copy family
    edit shifts = granted.people[1].shifts
    at = shifts.find(request.shift) else panic("it's one of his")
    shifts[at].except += moved.map(day => days("{day}"))
    shifts += moved.map(day => as_granted(request.shift, day, offset))

    for day in month.dates() {
      now = told(advise(family, times, month, day))
      then = told(advise(granted, times, month, day))
      expect then.has_iftar or not (now.has_iftar or moved.has(day))
      expect (request.note(:loses_suhoor, day, month) is not none)
        == (now.has_suhoor and not then.has_suhoor)

      growth = then.minutes_short - now.minutes_short
      expect if request.note(:loses_sleep, day, month) is some(note) {
        0 < growth <= note.lost_sleep_minutes
      } else {
        growth <= 0
      }
    }

    // A moved shift overlaps only itself, even among the other days that moved.
    for day in moved {
      away = duty_on(day, request.shift, month, times.clock).moved_by(offset).away()
      outings = Schedule.around(granted.people[1], day, month, times.clock).outings
      expect outings.count(outing => outing.away().overlaps(away)) == 1
    }
  }
}
