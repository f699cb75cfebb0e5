// Compares the planner with a slow model that looks at one minute at a time. The model has its own
// clock and calendar, and the planner gets each family as the files that they would write.
import random
import ./advice { Advice, Sitting }
import ./months { Month }
import ./moves { Goal, Move }
import ./planner
import ./spans { Span }
import ./worlds { Job, Member, World }

// One way that the month falls in a world. The model looks only at the days around `today`.
pub data Ramadan { world: read World, first: Int, length: Int, today: Int }

// A job on one day.
pub data Trip { job: Job, day: Int, start: Int, end: Int }

// The unbroken runs of minutes that someone spends at home.
pub data Home { stays: List<(Int, Int)> }

pub data Life { member: Member, trips: List<Trip>, home: Home }

pub fn Ramadan.has(self, day: Int) -> Bool { @first <= day < @first + @length }

pub fn Ramadan.fasts(self, member: Member, day: Int) -> Bool {
  @has(day) and member.is_fasting and member.excused_day != day
}

fn Ramadan.span(self, start: Int, end: Int) -> Span {
  midnight = @world.date(0).day_number() * 1440
  Span { start: midnight + start, end: midnight + end }
}

pub fn minutes(start: Int, end: Int) -> List<Int> { List.filled_by(end - start, at => start + at) }

// Returns each unbroken run of the minutes that pass, as its start and its end.
fn runs(start: Int, end: Int, passes: fn(Int) -> Bool) -> List<(Int, Int)> {
  var found = List<(Int, Int)>(), began = start
  for minute in start..=end {
    if minute < end and passes(minute) { continue }
    if began < minute { found.push((began, minute)) }
    began = minute + 1
  }

  found
}

pub fn Trip.leaves(self) -> Int { @start - @job.commute }
pub fn Trip.back(self) -> Int { @end + @job.commute_home }
fn Trip.is_out(self, minute: Int) -> Bool { @leaves() <= minute < @back() }
fn Trip.is_working(self, minute: Int) -> Bool { @job.is_shift and @start <= minute < @end }

pub fn Trip.is_out_during(self, start: Int, end: Int) -> Bool {
  for minute in max(start, @leaves())..end {
    if @is_out(minute) { return true }
    if minute >= @back() { break }
  }

  false
}

// This reaches further than the planner does.
pub fn Ramadan.trips(self, jobs: [Job]) -> List<Trip> {
  var trips = List<Trip>()
  for job in jobs {
    shorter_start = job.shorter_start()
    for day in @today - 10..=@today + 10 {
      if @world.weekday(day) == job.day_off { continue }
      is_shorter = job.is_shift and @has(day)
      start = if is_shorter { shorter_start } else { job.start }
      end = start + if is_shorter { job.shorter_length } else { job.length }
      trips.push(Trip { job, day, start: @world.minute(day, start), end: @world.minute(day, end) })
    }
  }

  trips
}

pub fn Ramadan.home(self, trips: [Trip]) -> Home {
  first = (@today - 6) * 1440
  last = (@today + 7) * 1440
  var is_out = List.filled(last - first, false)
  for trip in trips {
    for minute in max(trip.leaves(), first)..min(trip.back(), last) {
      is_out[minute - first] = true
    }
  }

  Home { stays: runs(first, last, minute => not is_out[minute - first]) }
}

fn Life.is_working(self, minute: Int) -> Bool { @trips.any(trip => trip.is_working(minute)) }

pub fn Home.has(self, start: Int, end: Int) -> Bool {
  start == end or @stays.any(((arrives, leaves)) => arrives <= start and end <= leaves)
}

// Returns the times at which a suhoor could be eaten, the latest first.
fn World.suhoor_times(self, day: Int, length: Int) -> List<(Int, Int)> {
  sunsets = @rows.keys().filter(other => other < day).map(other => @sunset(other))
  opens = (sunsets + [@dawn(day) - @suhoor_window]).max() else panic("there's one at least")
  lasts = min(length, @dawn(day) - opens)
  minutes(opens, @dawn(day) - lasts + 1).reversed().map(start => (start, start + lasts))
}

pub fn Ramadan.shared_suhoor(self, lives: [Life], day: Int) -> (Int, Int) {
  fasters = lives.filter(life => @fasts(life.member, day))
  @world.suhoor_times(day, @world.suhoor)
      .max_by(((start, end)) => (fasters.count(life => life.home.has(start, end)), start))
    else panic("the window isn't empty")
}

pub fn Ramadan.home_suhoor(self, life: Life, day: Int, shared: (Int, Int)) -> (Int, Int)? {
  if life.home.has(shared.0, shared.1) { return shared }
  @world.suhoor_times(day, @world.suhoor).first_where(((start, end)) => life.home.has(start, end))
}

fn Ramadan.sitting(self, lives: [Life], is_suhoor: Bool, start: Int, end: Int) -> Advice {
  home = lives.filter(life => life.home.has(start, end)).map(life => life.member.name)
  away = lives.map(life => life.member.name).filter(name => not home.has(name))
  :sitting(Sitting {
    meal: if is_suhoor { :suhoor } else { :iftar },
    span: @span(start, end),
    home,
    away,
  })
}

fn Ramadan.suhoor_advice(self, life: Life, shared: (Int, Int)) -> Advice? {
  name = life.member.name
  if @home_suhoor(life, @today, shared) is some(own) {
    return if own == shared { none } else { :own_suhoor(name, @span(own.0, own.1)) }
  }

  for (start, end) in @world.suhoor_times(@today, @world.work_break) {
    if minutes(start, end).all(minute => life.is_working(minute)) {
      return :work_break(name, :suhoor, @span(start, end))
    }
  }

  :take_food(name, :suhoor)
}

fn Ramadan.iftar_advice(self, life: Life) -> List<Advice?> {
  name = life.member.name
  at = @world.sunset(@today)
  whole_end = @world.after_sunset(@today, @world.work_break)
  end = minutes(at, whole_end).first_where(minute => not life.is_working(minute)) else whole_end
  if at < end {
    food: Advice? = if life.home.has(end, whole_end) { none } else { :take_food(name, :iftar) }
    return [:work_break(name, :iftar, @span(at, end)), food]
  }

  first_bite = @world.after_sunset(@today, min(@world.work_break, @world.iftar))
  if life.home.has(at, first_bite) { [] } else { [:take_food(name, :iftar)] }
}

fn Ramadan.move_advice(self, life: Life, at: Int, end: Int) -> Advice? {
  late = life.trips.filter(each => each.job.is_shift and each.is_out_during(at, end))
  movable = late.filter(each => not each.job.is_fixed)
  is_home_at_sunset = life.home.has(at, at + 1)
  trip = try movable.min_by(each => each.leaves())
  job = trip.job
  if not is_home_at_sunset and late.any(each => each.leaves() < trip.leaves()) { return none }

  var others = life.trips
  _ = others.remove(others.find(trip) else panic("it's one of them"))
  otherwise = @home(others)
  opens = @world.minute(trip.day, job.opens())
  closes = @world.minute(trip.day, job.closes())
  goal: Goal = if is_home_at_sunset { :all_of_iftar } else { :sunset }

  offsets = minutes(-2880, 2880).filter(offset => {
    moved = Trip { ..trip, start: trip.start + offset, end: trip.end + offset }
    offset % job.step == 0
      and opens <= moved.start
      and moved.end <= closes
      and not moved.is_out_during(at, end)
      and otherwise.has(at, if is_home_at_sunset { end } else { at + 1 })
      and otherwise.has(moved.leaves(), moved.back())
  })

  name = life.member.name
  best = offsets.min_by(offset => (offset.abs(), offset)) else return :no_move(name, goal)
  :move(name, goal, Move { offset: best, work: @span(trip.start + best, trip.end + best) })
}

// Returns their naps and nights, and the sleep after each shift that takes half of a night.
fn Ramadan.bedtimes(self, life: Life) -> List<(Int, Int)> {
  member = life.member
  var chances = @trips(member.naps).map(nap => (nap.start, nap.end))
  for day in @today - 10..=@today + 10 {
    start = @world.minute(day, member.bedtime)
    end = @world.minute(day, member.bedtime + member.night_length)
    chances.push((start, end))
    for trip in life.trips {
      if not trip.job.is_shift or not trip.is_out_during(start, end) { continue }
      if 2 * minutes(start, end).count(at => trip.is_out(at)) >= end - start {
        chances.push((trip.back(), trip.back() + end - start))
      }
    }
  }

  chances
}

pub fn Ramadan.sleep_minutes(self, life: Life, suhoors: Map<Int, (Int, Int)>) -> Int {
  member = life.member
  day = if member.bedtime + member.night_length > 1440 { @today - 1 } else { @today }
  bedtime = @world.minute(day, member.bedtime)
  next_bedtime = @world.minute(day + 1, member.bedtime)

  // A stretch may begin on the day before, or end on the day after.
  (first, last) = (bedtime - 1440, next_bedtime + 1440)
  chances = @bedtimes(life).filter(((start, end)) => start < last and first < end)

  var meals = List<(Int, Int)>()
  for other, shared in suhoors {
    if not @fasts(member, other) { continue }
    if @home_suhoor(life, other, shared) is some(suhoor) { meals.push(suhoor) }
    meals.push((@world.sunset(other), @world.after_sunset(other, @world.iftar)))
  }

  asleep = runs(first, last, at => {
    chances.any(((start, end)) => start <= at < end)
      and life.home.has(at, at + 1)
      and not meals.any(((start, end)) => start <= at < end)
  })

  asleep
    .filter(((start, end)) => end - start >= member.shortest_sleep)
    .sum(((start, end)) => minutes(start, end).count(at => bedtime <= at < next_bedtime))
}

fn Ramadan.advice(self) -> Set<Advice> {
  if not @has(@today) { return Set() }
  if not @world.rows.has(@today) { return Set.of([Advice.no_times]) }
  lives = @world.members.map(member => {
    trips = @trips(member.jobs)
    Life { member, home: @home(trips), trips }
  })

  days = @world.rows.keys().filter(day => (day - @today).abs() <= 4)
  suhoors = Map.of(days, day => (day, @shared_suhoor(lives, day)))
  shared = suhoors[@today]
  at = @world.sunset(@today)
  end = @world.after_sunset(@today, @world.iftar)

  var found: List<Advice?> = [
    @sitting(lives, true, shared.0, shared.1),
    @sitting(lives, false, at, end),
  ]
  if @has(@today - 1) and not @world.rows.has(@today - 1) { found.push(:no_times_before) }
  if @has(@today + 1) and not @world.rows.has(@today + 1) { found.push(:no_times_after) }
  for life in lives {
    member = life.member
    if @fasts(member, @today) {
      found.push(@suhoor_advice(life, shared))
      found += @iftar_advice(life)
    }

    for stay in runs(at, end, minute => life.home.has(minute, minute + 1)) {
      if stay != (at, end) {
        found.push(:part_of_iftar(member.name, @span(stay.0, stay.1)))
      }
    }

    found.push(@move_advice(life, at, end))
    slept = @sleep_minutes(life, suhoors)
    if slept < member.needs { found.push(:short_sleep(member.name, slept, member.needs)) }
  }

  Set.of(found.filter_map(each => each))
}

fn compare_with_model(world: World, today: Int) {
  (household, timetable) = world.read_files()
  notes = planner.plan_day(household, timetable, world.date(today)).notes

  var expected = Map<Advice, Set<Month>>()
  for first in 0..=1 {
    for length in 29..=30 {
      for advice in Ramadan { world, first, length, today }.advice() {
        _ = expected.get_or_insert(advice, Set())
          .add(Month { first_day: world.date(first), length })
      }
    }
  }

  expect Set.of(notes.map(note => note.advice)) == Set.of(expected.keys())
  expect notes.size == expected.size
  for note in notes {
    expect Set.of(note.holds_for) == expected[note.advice]
    expect note.is_certain == (expected[note.advice].size == 4)
  }
}

test "the advice, and which of it is certain, match the model" (seed: u64) {
  var rng = random.new(seed)
  world = worlds.february(edit rng, worlds.random_job)
  for today in 0..3 { compare_with_model(world, today) }
}

test "the advice matches the model when outings crowd around iftar" (seed: u64) {
  var rng = random.new(seed)
  world = worlds.february(edit rng, worlds.evening_job)
  for today in 0..3 { compare_with_model(world, today) }
}

test "the advice matches the model when outings leave on the same minute" (seed: u64) {
  var rng = random.new(seed)
  compare_with_model(worlds.february(edit rng, worlds.afternoon_job), 1)
}

test "the advice matches the model for any meals and sleep, at the month's ends too" (seed: u64) {
  var rng = random.new(seed)
  for today in [0, 1, 2, 15, 27, 28, 29, 30] {
    compare_with_model(worlds.varied(edit rng, today), today)
  }
}

test "the advice matches the model when shifts hand over during a break" (seed: u64) {
  var rng = random.new(seed)
  for today in [1, 15] {
    compare_with_model(worlds.with_handovers(edit rng, today), today)
  }
}
