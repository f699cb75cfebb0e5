// Compares the planner with a slow model that looks at one minute at a time. The model counts
// minutes from midnight on Monday 8 February 2027, when London's clocks show UTC.
import random
import ./advice { Advice, Sitting }
import ./days { Days, Weekday }
import ./household { Household, Name, Person, Routine, Shift }
import ./moves { Goal, Move }
import ./planner
import ./samples { family_of, london, monday }
import ./spans { Span }
import ./timetable { Row, Timetable }
import ./wall_clock { ClockTime, Hours, days_after }

// It happens each day except `day_off`. A school run has no commute, shorter hours or room to move.
data Job {
  is_shift: Bool,
  day_off: Int,
  start: Int,
  length: Int,
  shorter_length: Int = 0,
  commute: Int = 0,
  is_fixed: Bool = false,
  room_before: Int = 0,
  room_after: Int = 0,
  step: Int = 1,
}

data Member { name: Name, is_fasting: Bool, jobs: List<Job> }

// Ramadan begins `first` days after Monday.
data World { members: List<Member>, first: Int }

// A job on one day.
data Trip { job: Job, start: Int, end: Int }

fn dawn(day: Int) -> Int { day * 1440 + 338 - 2 * day }
fn sunset(day: Int) -> Int { day * 1440 + 1022 + 2 * day }

fn span(start: Int, end: Int) -> Span {
  midnight = monday().day_number() * 1440
  Span { start: midnight + start, end: midnight + end }
}

fn minutes(start: Int, end: Int) -> List<Int> { List.filled_by(end - start, at => start + at) }

fn Trip.is_out(self, minute: Int) -> Bool { @start - @job.commute <= minute < @end + @job.commute }
fn Trip.is_working(self, minute: Int) -> Bool { @job.is_shift and @start <= minute < @end }

fn World.trips(self, member: Member) -> List<Trip> {
  var trips = List<Trip>()
  for day in -2..6 {
    for job in member.jobs {
      start = day * 1440 + job.start
      length = if job.is_shift and day >= @first { job.shorter_length } else { job.length }
      if day.floor_mod(7) != job.day_off { trips.push(Trip { job, start, end: start + length }) }
    }
  }

  trips
}

fn is_home(trips: [Trip], start: Int, end: Int) -> Bool {
  for minute in start..end {
    if trips.any(trip => trip.is_out(minute)) { return false }
  }

  true
}

// Returns each unbroken run of the minutes that pass, as its start and its end.
fn runs(start: Int, end: Int, passes: fn(Int) -> Bool) -> List<(Int, Int)> {
  var found = List<(Int, Int)>(), began = start
  for minute in start..=end {
    if minute < end and passes(minute) { continue }
    if began < minute { found.push((began, minute)) }
    began = minute + 1
  }

  found
}

fn suhoor_starts(day: Int, length: Int) -> List<Int> {
  minutes(dawn(day) - 120, dawn(day) - length + 1)
}

fn World.shared_suhoor(self, day: Int) -> Int {
  fasters = @members.filter(member => member.is_fasting).map(member => @trips(member))
  suhoor_starts(day, 30).max_by(at => (fasters.count(trips => is_home(trips, at, at + 30)), at))
    else panic("the window isn't empty")
}

fn home_suhoor(trips: [Trip], day: Int, shared: Int) -> Int? {
  if is_home(trips, shared, shared + 30) { return shared }
  suhoor_starts(day, 30).filter(at => is_home(trips, at, at + 30)).max()
}

fn World.sitting(self, is_suhoor: Bool, start: Int, end: Int) -> Advice {
  home = @members.filter(member => is_home(@trips(member), start, end)).map(member => member.name)
  away = @members.map(member => member.name).filter(name => not home.has(name))
  :sitting(Sitting {
    meal: if is_suhoor { :suhoor } else { :iftar },
    span: span(start, end),
    home,
    away,
  })
}

fn suhoor_advice(name: Str, trips: [Trip], day: Int, shared: Int) -> Advice? {
  if home_suhoor(trips, day, shared) is some(at) {
    return if at == shared { none } else { :own_suhoor(name, span(at, at + 30)) }
  }

  breaks = suhoor_starts(day, 15)
    .filter(at => trips.any(trip => trip.is_working(at) and trip.is_working(at + 14)))
  start = breaks.max() else return :take_food(name, :suhoor)
  :work_break(name, :suhoor, span(start, start + 15))
}

fn iftar_advice(name: Str, trips: [Trip], at: Int) -> Advice? {
  if trips.first_where(trip => trip.is_working(at)) is some(trip) {
    return :work_break(name, :iftar, span(at, min(at + 15, trip.end)))
  }

  if is_home(trips, at, at + 15) { none } else { :take_food(name, :iftar) }
}

fn move_advice(name: Str, trips: [Trip], at: Int) -> Advice? {
  late = trips.filter(each => each.job.is_shift and not is_home([each], at, at + 45))
  movable = late.filter(each => not each.job.is_fixed)
  is_home_at_sunset = is_home(trips, at, at + 1)
  trip = try if is_home_at_sunset {
    movable.first()
  } else {
    late.min_by(each => each.start - each.job.commute)
  }

  job = trip.job
  if job.is_fixed { return none }

  others = trips.filter(each => each != trip)
  latest_end = trip.start + job.shorter_length + job.room_after
  goal: Goal = if is_home_at_sunset { :all_of_iftar } else { :sunset }

  offsets = minutes(-job.room_before, job.room_after + 1).filter(offset => {
    moved = Trip { job, start: trip.start + offset, end: trip.end + offset }
    offset % job.step == 0
      and moved.end <= latest_end
      and is_home([moved], at, at + 45)
      and is_home(others, at, if is_home_at_sunset { at + 45 } else { at + 1 })
      and is_home(others, moved.start - job.commute, moved.end + job.commute)
  })

  best = offsets.min_by(offset => (offset.abs(), offset)) else return :no_move(name, goal)
  :move(name, goal, Move { offset: best, work: span(trip.start + best, trip.end + best) })
}

fn World.sleep_minutes(self, member: Member, day: Int, shared: Int) -> Int {
  trips = @trips(member)
  bedtime = day * 1440 - 120
  night_shifts = trips.filter(trip => {
    trip.job.is_shift and minutes(bedtime, bedtime + 600).count(at => trip.is_out(at)) >= 300
  })

  bedtimes = night_shifts.map(trip => trip.end + trip.job.commute) + [bedtime]
  suhoor = home_suhoor(trips, day, shared)
  asleep = runs(bedtime, bedtime + 1440, at => {
    is_meal =
      (suhoor is some(start) and start <= at < start + 30) or sunset(day) <= at < sunset(day) + 45
    bedtimes.any(start => start <= at < start + 600)
      and is_home(trips, at, at + 1)
      and not (member.is_fasting and is_meal)
  })

  asleep.map(((start, end)) => end - start).filter(length => length >= 30).sum()
}

fn World.advice(self, day: Int) -> Set<Advice> {
  if day < @first { return Set() }
  shared = @shared_suhoor(day)
  at = sunset(day)
  var found: List<Advice?> = [@sitting(true, shared, shared + 30), @sitting(false, at, at + 45)]
  for member in @members {
    name = member.name
    trips = @trips(member)
    if member.is_fasting {
      found.push(suhoor_advice(name, trips, day, shared))
      found.push(iftar_advice(name, trips, at))
    }

    for (start, end) in runs(at, at + 45, minute => is_home(trips, minute, minute + 1)) {
      if end - start < 45 { found.push(:part_of_iftar(name, span(start, end))) }
    }

    found.push(move_advice(name, trips, at))
    slept = @sleep_minutes(member, day, shared)
    if slept < 420 { found.push(:short_sleep(name, slept, 420)) }
  }

  Set.of(found.filter_map(each => each))
}

fn random_job(edit rng: random.Rng) -> Job {
  length = 10 + rng.below(60)
  run = Job { is_shift: false, day_off: rng.below(7), start: rng.below(1440), length }
  if rng.below(3) == 0 { return run }

  shorter_length = 60 + rng.below(540)
  Job {
    ..run,
    is_shift: true,
    length: shorter_length + rng.below(120),
    shorter_length,
    commute: rng.below(90),
    room_before: rng.below(200),
    room_after: rng.below(200),
    step: [1, 5, 15][rng.below(3)],
  }
}

// A job that leaves or gets back at an edge of Tuesday's iftar, within a minute, or in its middle.
fn evening_job(edit rng: random.Rng) -> Job {
  job = Job { ..random_job(edit rng), is_fixed: rng.below(4) == 0 }
  edge = sunset(1) % 1440 + [-1, 0, 1, 15, 30, 44, 45, 46][rng.below(8)]
  if rng.below(3) > 0 { return Job { ..job, start: edge + job.commute } }
  Job {
    ..job,
    start: edge - job.commute - if job.is_shift { job.shorter_length } else { job.length },
  }
}

fn person_of(member: Member) -> Person {
  var person = Person { name: member.name, fasting: member.is_fasting }
  for job in member.jobs {
    day_off = Weekday.all[job.day_off]
    routine = Routine {
      days: [Days.weekdays(:mon, :sun)],
      except: [Days.weekdays(day_off, day_off)],
      hours: Hours { start: job.start, end: job.start + job.length },
    }

    shorter_end = job.start + job.shorter_length
    if not job.is_shift {
      person.school_runs.push(routine)
      continue
    }

    limits = Hours { start: job.start - job.room_before, end: shorter_end + job.room_after }
    person.shifts.push(Shift {
      days: routine.days,
      except: routine.except,
      hours: routine.hours,
      shorter_hours: Hours { start: job.start, end: shorter_end },
      commute_minutes: job.commute,
      may_move_within: if job.is_fixed { none } else { limits },
      step_minutes: job.step,
    })
  }

  person
}

fn timetable() -> Timetable {
  rows = minutes(0, 5).map(day => Row {
    date: days_after(monday(), day),
    dawn: ClockTime { minutes: dawn(day) % 1440 },
    sunset: ClockTime { minutes: sunset(day) % 1440 },
  })

  Timetable.new(rows, london())
}

test "the advice, and which of it is certain, match the model" (seed: u64) {
  compare_with_model(seed, random_job)
}

test "they match it when outings crowd around iftar" (seed: u64) {
  compare_with_model(seed, evening_job)
}

fn compare_with_model(seed: u64, draw_job: fn(edit random.Rng) -> Job) {
  var rng = random.new(seed), members = List<Member>()
  for name in ["Amina", "Yusuf", "Maryam"] {
    jobs = List.filled_by(rng.below(4), _ => draw_job(edit rng))
    members.push(Member { name, is_fasting: rng.below(4) > 0, jobs })
  }

  household = Household {
    ..family_of(members.map(member => person_of(member))),
    first_days: [monday(), days_after(monday(), 1)],
  }

  for day in 0..3 {
    notes = planner.plan_day(household, timetable(), days_after(monday(), day)).notes
    earlier = World { members, first: 0 }.advice(day)
    later = World { members, first: 1 }.advice(day)
    expect Set.of(notes.map(note => note.advice)) == earlier.union(later)
    for note in notes {
      expect note.is_certain == (earlier.has(note.advice) and later.has(note.advice))
      expect note.holds_for.any(month => month.first_day == monday()) == earlier.has(note.advice)
    }
  }
}
