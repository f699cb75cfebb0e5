// Compares Yusuf's requests with a slow model of them, which stands on the one in model.tests.
import random
import ./model { Life, Ramadan, Trip, minutes }
import ./months { Month }
import ./requests { Effect, Request }
import ./worlds { Job, World }

const yusuf = 1

// A late day, and the moves that would suit it with and without his other outings.
data Late { first: Int, length: Int, day: Int, suiting: Set<Int>, suiting_alone: Set<Int> }

fn Ramadan.iftar(self, day: Int) -> (Int, Int) {
  (@world.sunset(day), @world.after_sunset(day, @world.iftar))
}

fn Trip.moved_by(self, offset: Int) -> Trip {
  Trip { ..self, start: @start + offset, end: @end + offset }
}

fn Ramadan.late(self, job: Job) -> Late? {
  var others = @trips(@world.members[yusuf].jobs)
  trip = others.remove(try others.find_where(each => each.job == job and each.day == @today))
  (sunset, end) = @iftar(@today)
  if not trip.is_out_during(sunset, end) { return none }

  iftars = minutes(@first, @first + @length).map(day => @iftar(day))
  opens = @world.minute(@today, job.opens())
  closes = @world.minute(@today, job.closes())
  alone = minutes(-1500, 1500).filter(offset => {
    moved = trip.moved_by(offset)
    offset % job.step == 0
      and opens <= moved.start
      and moved.end <= closes
      and iftars.all(((begins, ends)) => moved.back() <= begins or ends <= moved.leaves())
  })

  home = @home(others)
  suiting = alone.filter(offset => {
    home.has(sunset, end) and home.has(trip.leaves() + offset, trip.back() + offset)
  })

  Late {
    first: @first,
    length: @length,
    day: @today,
    suiting: Set.of(suiting),
    suiting_alone: Set.of(alone),
  }
}

// Returns whether he has suhoor at home today, and how short his sleep is, if `job` is moved on
// these days.
fn Ramadan.outlook(self, job: Job, days: [Int], offset: Int) -> (Bool, Int) {
  lives = @world.members.map(member => {
    trips = @trips(member.jobs).map(trip => {
      is_moved = member.name == "Yusuf" and trip.job == job and days.has(trip.day)
      if is_moved { trip.moved_by(offset) } else { trip }
    })

    Life { member, home: @home(trips), trips }
  })

  near = @world.rows.keys().filter(day => (day - @today).abs() <= 4)
  suhoors = Map.of(near, day => (day, @shared_suhoor(lives, day)))
  life = lives[yusuf]
  has_suhoor =
    @fasts(life.member, @today) and @home_suhoor(life, @today, suhoors[@today]) is not none
  (has_suhoor, max(life.member.needs - @sleep_minutes(life, suhoors), 0))
}

// For each day and effect, the months that it holds for, with the sleep that's lost in each.
type Effects = Map<(Int, Effect), Map<Month, Int>>

// Costs are slow to model, so they're only worked out for `cost_days`.
fn expected_request(world: World, job: Job, days: [Int], cost_days: [Int]) -> (Int?, Effects) {
  months = [(0, 29), (0, 30), (1, 29), (1, 30)]
  lates = months.flat_map(((first, length)) => {
    days
      .filter(day => first <= day < first + length)
      .filter_map(today => Ramadan { world, first, length, today }.late(job))
  })

  var best: Int? = none, most = 0
  for size in 0..1500 {
    for offset in [-size, size] {
      count = lates.count(late => late.suiting.has(offset))
      if count > most { (best, most) = (offset, count) }
    }
  }

  var effects: Effects = Map()
  for (first, length) in months {
    month = Month { first_day: world.date(first), length }
    var moved = List<Int>()
    for late in lates.filter(each => each.first == first and each.length == length) {
      effect: Effect = match best {
        some(offset) if late.suiting.has(offset) => :moved
        some(offset) if late.suiting_alone.has(offset) => :blocked
        none if not late.suiting_alone.is_empty() => :blocked
        else => :still_late
      }

      effects.get_or_insert((late.day, effect), Map())[month] = 0
      if effect == :moved { moved.push(late.day) }
    }

    offset = best else continue
    for today in cost_days.filter(day => first <= day < first + length) {
      ramadan = Ramadan { world, first, length, today }
      (had_suhoor, was_short) = ramadan.outlook(job, [], 0)
      (has_suhoor, is_short) = ramadan.outlook(job, moved, offset)
      if had_suhoor and not has_suhoor {
        effects.get_or_insert((today, :loses_suhoor), Map())[month] = 0
      }

      if is_short > was_short {
        effects.get_or_insert((today, :loses_sleep), Map())[month] = is_short - was_short
      }
    }
  }

  (best, effects)
}

fn expect_match(request: Request, expected: Effects, world: World, cost_days: [Int]) {
  notes = request.notes.filter(note => {
    note.effect is :moved | :blocked | :still_late
      or cost_days.any(day => world.date(day) == note.date)
  })

  expect notes.size == expected.size
  for (day, effect), months in expected {
    note = notes.first_where(each => each.date == world.date(day) and each.effect == effect)
      else panic("day {day} isn't noted as {effect}")
    expect note.holds_for == months.keys() and note.is_certain == (months.size == 4)
    expect note.lost_sleep_minutes == months.values().max()
  }
}

fn compare_with_model(world: World, week_of: Int?, cost_days: [Int]) {
  (household, timetable) = world.read_files()
  var found =
    requests.for_person(household, timetable, "Yusuf", week_of.map(day => world.date(day)))

  days = minutes(0, 31).filter(day => {
    other = week_of else return true
    day - world.weekday(day) == other - world.weekday(other)
  })

  for at, job in world.members[yusuf].jobs.filter(each => each.is_shift) {
    if job.is_fixed { continue }
    (offset, effects) = expected_request(world, job, days, cost_days)
    if effects.is_empty() { continue }
    request = found.remove(0)
    expect request.shift == household.people[yusuf].shifts[at] and request.offset == offset
    expect_match(request, effects, world, cost_days)
  }

  expect found.is_empty()
}

test "the requests for a month match the model" (seed: u64) {
  var rng = random.new(seed)
  today = [1, 2, 15, 28, 29][rng.below(5)]
  compare_with_model(worlds.whole_month(edit rng, today), none, [today - 1, today, today + 1])
}

test "the requests for a week match the model, with costs on either side of it" (seed: u64) {
  var rng = random.new(seed)
  today = rng.below(31)
  world = worlds.whole_month(edit rng, today)
  monday = today - world.weekday(today)
  compare_with_model(world, today, [monday - 1, monday + 6, monday + 7])
}
