// Made-up families and timetables for generated tests, and the files that they would write. Days
// are counted from the earlier of the two possible first days, and times of day from midnight.
import random
import time
import ./household { Household, Name }
import ./samples { clock_text, date, timetable_csv }
import ./timetable { Timetable }
import ./wall_clock { days_after }

// It happens each day except `day_off`. A school run or a nap has no commute, shorter hours or room
// to move.
pub data Job {
  is_shift: Bool,
  day_off: Int,
  start: Int,
  length: Int,
  shorter_delay: Int = 0,
  shorter_length: Int = 0,
  commute: Int = 0,
  commute_home: Int = 0,
  is_fixed: Bool = false,
  room_before: Int = 0,
  room_after: Int = 0,
  step: Int = 1,
}

// The files give only the time of day. It's on the listed day, unless more of the shorter hours
// would be usual ones on the day before or after.
pub fn Job.shorter_start(self) -> Int {
  listed = (@start + @shorter_delay).floor_mod(1440)
  var best = listed, most = 0
  for start in [listed, listed - 1440, listed + 1440] {
    var usual = 0
    for minute in start..start + @shorter_length {
      if @start <= minute < @start + @length { usual += 1 }
    }

    if usual > most { (best, most) = (start, usual) }
  }

  best
}

pub fn Job.opens(self) -> Int { @shorter_start() - @room_before }
pub fn Job.closes(self) -> Int { @shorter_start() + @shorter_length + @room_after }

pub data Member {
  name: Name,
  is_fasting: Bool,
  jobs: List<Job>,
  excused_day: Int? = none,
  bedtime: Int = 22 * 60,
  night_length: Int = 600,
  naps: List<Job> = [],
  needs: Int = 420,
  shortest_sleep: Int = 30,
}

// What London's clocks do on a Sunday, at 01:00 UTC.
pub table Change | sunday: Str {
  stay           | "2027-02-14"
  forward        | "2025-03-30"
  back           | "2025-10-26"
}

pub data World {
  members: List<Member>,
  rows: Map<Int, (Int, Int)>,  // Each day's dawn and sunset.
  change: Change = :stay,
  sunday: Int = 6,  // The day of the change.
  suhoor: Int = 30,
  suhoor_window: Int = 120,
  iftar: Int = 45,
  work_break: Int = 15,
}

pub fn World.date(self, day: Int) -> time.Date { days_after(date(@change.sunday), day - @sunday) }

// Monday is 0.
pub fn World.weekday(self, day: Int) -> Int { (day - @sunday + 6).floor_mod(7) }

// Returns when the clock first reaches this time, in minutes from midnight UTC on day 0.
pub fn World.minute(self, day: Int, time_of_day: Int) -> Int {
  shown = day * 1440 + time_of_day
  change = @sunday * 1440 + 60
  match @change {
    :stay => shown
    :forward => if shown < change { shown } else { max(shown - 60, change) }
    :back => if shown < change + 60 { shown - 60 } else { shown }
  }
}

pub fn World.dawn(self, day: Int) -> Int { @minute(day, @rows[day].0) }
pub fn World.sunset(self, day: Int) -> Int { @minute(day, @rows[day].1) }

// Returns the end of a meal that begins at sunset.
pub fn World.after_sunset(self, day: Int, length: Int) -> Int {
  dawns = @rows.keys().filter(other => other > day).map(other => @dawn(other))
  (dawns + [@sunset(day) + length]).min() else panic("there's one at least")
}

fn hours_text(start: Int, end: Int) -> Text {
  "\"{clock_text(start.floor_mod(1440))}-{clock_text(end.floor_mod(1440))}\""
}

fn Job.json(self) -> Text {
  day_off = "mon tue wed thu fri sat sun".words().list()[@day_off]
  var fields = """
    "days": ["mon-sun"], "except": ["{day_off}"], "hours": {hours_text(@start, @start + @length)}
    """
  if @is_shift {
    fields += """
      , "shorter_hours": {hours_text(@shorter_start(), @shorter_start() + @shorter_length)},
      "commute_minutes": {@commute}, "step_minutes": {@step}
      """
    if @commute_home != @commute { fields += ", \"commute_home_minutes\": {@commute_home}" }
    if not @is_fixed {
      fields += ", \"may_move_within\": {hours_text(@opens(), @closes())}"
    }
  }

  "\{{fields}}"
}

fn jobs_json(jobs: [Job]) -> Text { "[{jobs.map(job => job.json()).join(", ")}]" }

fn World.member_json(self, member: Member) -> Text {
  excused = if member.excused_day is some(day) { "\"{@date(day)}\"" } else { "" }
  """
    \{"name": "{member.name}", "fasting": {member.is_fasting}, "not_fasting_on": [{excused}],
     "shifts": {jobs_json(member.jobs.filter(job => job.is_shift))},
     "school_runs": {jobs_json(member.jobs.filter(job => not job.is_shift))},
     "sleep": \{"night": {hours_text(member.bedtime, member.bedtime + member.night_length)},
       "naps": {jobs_json(member.naps)},
       "needs_minutes": {member.needs}, "shortest_minutes": {member.shortest_sleep}}}
    """
}

fn World.family_json(self) -> Text {
  """
    \{"time_zone": "Europe/London", "first_days": ["{@date(0)}", "{@date(1)}"],
     "meals": \{"suhoor_minutes": {@suhoor}, "suhoor_window_minutes": {@suhoor_window},
       "iftar_minutes": {@iftar}, "break_minutes": {@work_break}},
     "people": [{@members.map(member => @member_json(member)).join(", ")}]}
    """
}

// Writes both files, and reads them as the command does.
pub fn World.read_files(self) -> (Household, Timetable) {
  household = Household.read(@family_json())
  rows = @rows.map((day, (dawn, sunset)) => (@date(day), "{clock_text(dawn)},{clock_text(sunset)}"))
  timetable = Timetable.read(timetable_csv(rows), household.time_zone)
  (household, timetable)
}

pub fn random_job(edit rng: random.Rng) -> Job {
  length = 10 + rng.below(60)
  run = Job { is_shift: false, day_off: rng.below(7), start: rng.below(1440), length }
  if rng.below(3) == 0 { return run }

  shorter_length = 60 + rng.below(540)
  commute = rng.below(90)
  Job {
    ..run,
    is_shift: true,
    length: shorter_length + rng.below(120),
    shorter_length,
    commute,
    commute_home: commute,
    room_before: rng.below(200),
    room_after: rng.below(200),
    step: [1, 5, 15][rng.below(3)],
  }
}

fn february_row(day: Int) -> (Int, Int) { (338 - 2 * day, 1022 + 2 * day) }

// A job that leaves or gets back at an edge of Tuesday's iftar, within a minute, or in its middle.
pub fn evening_job(edit rng: random.Rng) -> Job {
  job = Job { ..random_job(edit rng), is_fixed: rng.below(4) == 0 }
  edge = february_row(1).1 + [-1, 0, 1, 15, 30, 44, 45, 46][rng.below(8)]
  if rng.below(3) > 0 { return Job { ..job, start: edge + job.commute } }
  Job {
    ..job,
    start: edge - job.commute - if job.is_shift { job.shorter_length } else { job.length },
  }
}

// A job that leaves at 14:00 or a minute later, so that a person's jobs often leave together.
pub fn afternoon_job(edit rng: random.Rng) -> Job {
  job = Job { ..random_job(edit rng), is_fixed: rng.below(2) == 0 }
  Job { ..job, start: 14 * 60 + rng.below(3) / 2 + job.commute }
}

// Five days from Monday 8 February 2027, with the usual meals and nights.
pub fn february(edit rng: random.Rng, draw_job: fn(edit random.Rng) -> Job) -> World {
  var members = List<Member>()
  for name in ["Amina", "Yusuf", "Maryam"] {
    jobs = List.filled_by(rng.below(4), _ => draw_job(edit rng))
    members.push(Member { name, is_fasting: rng.below(4) > 0, jobs })
  }

  World { members, rows: Map.of([0, 1, 2, 3, 4], day => (day, february_row(day))) }
}

fn pick(edit rng: random.Rng, choices: [Int]) -> Int { choices[rng.below(choices.size)] }

// Mostly a number in the usual range, and sometimes one of the extremes.
fn usually(edit rng: random.Rng, low: Int, high: Int, extremes: [Int]) -> Int {
  if rng.below(4) == 0 { pick(edit rng, extremes) } else { low + rng.below(high - low + 1) }
}

// A job that leaves or gets back within a minute of one of these times of day.
fn varied_job(edit rng: random.Rng, edges: [Int], is_shift: Bool) -> Job {
  var job = Job {
    is_shift,
    day_off: rng.below(7),
    start: 0,
    length: usually(edit rng, 10, 90, [1, 300]),
  }

  if is_shift {
    job.shorter_length = usually(edit rng, 60, 600, [1, 20, 1440])
    job.length = min(job.shorter_length + usually(edit rng, 0, 180, [0, 1440]), 1440)
    job.shorter_delay =
      usually(edit rng, -60, 120, [0, -719, 720, rng.below(1440), rng.below(1440)])
    job.commute = usually(edit rng, 0, 60, [0, 0, 0, 1440])
    job.commute_home = usually(edit rng, 0, 60, [0, job.commute, job.commute, 1440])
    job.is_fixed = rng.below(4) == 0
    job.room_before = min(usually(edit rng, 0, 300, [0, 1440]), 1440 - job.shorter_length)
    job.room_after =
      min(usually(edit rng, 0, 300, [0, 1440]), 1440 - job.shorter_length - job.room_before)
    job.step = pick(edit rng, [1, 1, 7, 15, 60])
  }

  edge = pick(edit rng, edges) + rng.below(3) - 1 - job.shorter_delay
  away = job.commute_home + if is_shift { job.shorter_length } else { job.length }
  job.start = pick(edit rng, [edge + job.commute, edge - away, rng.below(1440)]).floor_mod(1440)
  job
}

fn varied_member(edit rng: random.Rng, name: Name, today: Int, edges: [Int]) -> Member {
  Member {
    name,
    is_fasting: rng.below(5) > 0,
    jobs: List.filled_by(rng.below(4), _ => varied_job(edit rng, edges, rng.below(3) > 0)),
    excused_day: today - 2 + rng.below(6),
    bedtime: usually(edit rng, 20 * 60, 26 * 60, [0, 1, 9 * 60, 16 * 60, 23 * 60]) % 1440,
    night_length: usually(edit rng, 360, 720, [60, 480, 1440, 1440]),
    naps: List.filled_by(rng.below(3), _ => varied_job(edit rng, edges, false)),
    needs: pick(edit rng, [0, 420, 1440, 1440]),  // Sleep is only reported if it falls short.
    shortest_sleep: usually(edit rng, 10, 90, [0, 1, 240, 600]),
  }
}

// The days around `today`, with short and long nights, missing rows, and often a clock change.
pub fn varied(edit rng: random.Rng, today: Int) -> World {
  dawn = usually(edit rng, 60, 420, [0, 10, 716])
  sunset = max(dawn + 1440 - usually(edit rng, 300, 900, [5, 25, 110]), 720)
  suhoor_window = usually(edit rng, 45, 240, [1, 600, 1440])
  var world = World {
    members: [],
    rows: Map(),
    change: Change.all[rng.below(3)],
    sunday: today - 1 + rng.below(3),
    suhoor: min(usually(edit rng, 10, 60, [1, 1440]), suhoor_window),
    suhoor_window,
    iftar: usually(edit rng, 20, 120, [1, 600, 1440]),
    work_break: usually(edit rng, 5, 30, [1, 120, 1440]),
  }

  for day in today - 4..=today + 4 {
    row = (dawn + rng.below(4), sunset + rng.below(4))
    is_skipped = world.change == :forward
      and [row.0, row.1].any(time_of_day => 60 <= (day - world.sunday) * 1440 + time_of_day < 120)
    if rng.below(8) > 0 and not is_skipped { world.rows[day] = row }
  }

  edges = [
    dawn,
    dawn - world.suhoor,
    dawn - suhoor_window,
    sunset,
    sunset,
    sunset + world.iftar,
    90,
  ]
  for name in ["Amina", "Yusuf", "Maryam"] {
    world.members.push(varied_member(edit rng, name, today, edges))
  }

  world
}

// Shifts in any order, each of which starts about when another ends. The first ends near `edge`.
fn handovers(edit rng: random.Rng, edge: Int, break_minutes: Int) -> List<Job> {
  var jobs = List<Job>(), start = edge - 300 + rng.below(3)
  count = 1 + rng.below(5)
  for at in 0..count {
    is_long = at == 0 or (at == count - 1 and rng.below(2) == 0)
    length = if is_long { 300 } else { 1 + rng.below(break_minutes.ceil_div(2)) }
    jobs.push(Job {
      is_shift: true,
      day_off: rng.below(7),
      start: start.floor_mod(1440),
      length,
      shorter_length: length,
      commute: pick(edit rng, [0, 0, 1, 30]),
      commute_home: pick(edit rng, [0, 0, 1, 30]),
      is_fixed: rng.below(2) == 0,
      room_before: rng.below(200),
      room_after: rng.below(200),
    })

    start += length + pick(edit rng, [-2, 0, 0, 0, 1, 5])
  }

  rng.shuffle(edit jobs)
  jobs
}

// A varied world in which everyone's shifts hand over during a break for suhoor or for iftar.
pub fn with_handovers(edit rng: random.Rng, today: Int) -> World {
  var world = varied(edit rng, today)
  (dawn, sunset) = world.rows.get(today) else return world
  break_minutes = world.work_break
  for edit member in world.members {
    edge = pick(edit rng, [dawn - break_minutes, sunset, sunset])
    member.jobs = handovers(edit rng, edge, break_minutes)
  }

  world
}

// A movable shift that overlaps an iftar at `sunset`, on the road or at work.
fn late_job(edit rng: random.Rng, sunset: Int, iftar: Int) -> Job {
  var job = varied_job(edit rng, [sunset], true)
  spare = 1440 - job.shorter_length
  job.is_fixed = false
  job.room_before = min(usually(edit rng, 30, 400, [0, 1440]), spare)
  job.room_after = min(usually(edit rng, 30, 400, [0, 1440]), spare - job.room_before)
  overlap = usually(edit rng, 1, 180, [1, 30])
  ends_late = sunset + overlap - job.commute_home - job.shorter_length
  starts_early = sunset + iftar - overlap + job.commute
  job.start = (pick(edit rng, [ends_late, starts_early]) - job.shorter_delay).floor_mod(1440)
  job
}

// A shift that leaves at `leaves` once it has moved to end at `sunset`.
fn long_job(edit rng: random.Rng, leaves: Int, sunset: Int) -> Job {
  length = (sunset - leaves).clamp(1, 1200)
  Job {
    is_shift: true,
    day_off: rng.below(7),
    start: (sunset - length + 1 + rng.below(120)).floor_mod(1440),
    length,
    shorter_length: length,
    room_before: 200,
  }
}

// A varied world with a row for each day that could be in Ramadan, whose days lengthen or shorten.
// Yusuf has a shift that's often late, and the clocks may change near `today`.
pub fn whole_month(edit rng: random.Rng, today: Int) -> World {
  var world = varied(edit rng, today)
  dawn = usually(edit rng, 200, 420, [200, 650])
  sunset = usually(edit rng, 900, 1300, [790, 1400])
  drift = pick(edit rng, [-2, 0, 1, 2])
  days = List.filled_by(31 + rng.below(2), day => day)
  world.rows = Map.of(days, day => (day, (dawn - drift * day, sunset + drift * day + rng.below(2))))

  edges = [dawn, dawn - world.suhoor, dawn - world.suhoor_window, sunset, sunset + world.iftar]
  for edit member in world.members {
    member.jobs = List.filled_by(rng.below(3), _ => varied_job(edit rng, edges, rng.below(2) > 0))
  }

  // Moved for iftar, a long shift leaves about when the earliest suhoor would end.
  (dawn_today, sunset_today) = (dawn - drift * today, sunset + drift * today)
  earliest_end = dawn_today - world.suhoor_window + world.suhoor
  edit yusuf = world.members[1]
  yusuf.jobs.truncate(rng.below(3))  // Too many others would seldom leave it room to move.
  yusuf.jobs.push(
    if rng.below(3) == 0 {
      long_job(edit rng, earliest_end + rng.below(5) - 2, sunset_today)
    } else {
      late_job(edit rng, sunset_today, world.iftar)
    }
  )

  rng.shuffle(edit yusuf.jobs)
  world
}
