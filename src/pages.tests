import random
import ./household { Person, Shift }
import ./report
import ./samples {
  adult, daily_shift, date, days, expect_panic_in_wrong_zone, family_of, monday, steady_timetable,
}
import ./worlds { World }

fn late_on(listed: Str) -> Shift { Shift { ..daily_shift("12:00-20:00"), days: [days(listed)] } }

// Amina is at work for iftar on Mondays, and Yusuf on Mondays and Tuesdays.
fn family() -> Household {
  family_of([
    adult([late_on("mon")]),
    Person { ..adult([late_on("mon-tue")]), name: "Yusuf" },
    Person { ..adult(), name: "Idris" },
  ])
}

fn dates_for(name: Str, only: time.Date? = none) -> List<Text> {
  for_person(family(), steady_timetable(30), name, only).map(day => "{day.date}"[5..])
}

test "a page has just the dates with their own lines" {
  expect dates_for("Amina") == ["02-08", "02-15", "02-22", "03-01", "03-08"]
  expect dates_for("Yusuf").size == 10
  expect dates_for("Idris").is_empty()
}

test "a page for one date looks at no other, and is empty outside Ramadan" {
  expect dates_for("Amina", date("2027-02-15")) == ["02-15"]
  expect dates_for("Amina", date("2027-02-16")).is_empty()
  expect dates_for("Amina", date("2027-03-15")).is_empty()
}

test "a date on a page keeps someone's own lines and the whole family's meals" {
  times = steady_timetable(30)
  day = planner.plan_day(family(), times, monday())
  [suhoor, iftar, hers, his] = day.notes else panic("not two meals and two breaks")
  expect for_person(family(), times, "Amina", monday())
    == [DayPlan { ..day, notes: [suhoor, iftar, hers] }]
  expect for_person(family(), times, "Yusuf", monday())
    == [DayPlan { ..day, notes: [suhoor, iftar, his] }]
}

test "the name for a page has to be spelled exactly" {
  name = each("amina", "Amin", "Amina ", "")
  expect dates_for(name) fails UnknownName { name: given } and given == name
}

test "a page refuses a timetable that was read in another zone than the family's" {
  expect_panic_in_wrong_zone((abroad, times) => { _ = for_person(abroad, times, "Amina") })
}

fn is_own_line(line: Str, name: Str) -> Bool {
  line.starts_with("    {name} ")
    or line.starts_with("    No permitted shift move would have {name} home")
}

// Makes a page as they would with a pencil, by crossing out lines of the printed plan.
fn crossed_out(plan: Str, name: Str) -> Text {
  shared = ["    Suhoor ", "    Iftar ", "    The timetable has no row for the day "]
  var dates = List<Text>()
  for printed in plan.split_text("\n\n") {
    lines = printed.lines()
    if printed.contains("    The timetable has no row for this date.") {
      dates.push("{lines.join("\n")}\n")
      continue
    }

    if not lines.any(line => is_own_line(line, name)) { continue }

    var kept = "{lines[0]}\n", label = ""
    for line in lines[1..] {
      if not line.starts_with("    ") {
        label = "{line}\n"
      } else if is_own_line(line, name) or shared.any(start => line.starts_with(start)) {
        kept.add("{label}{line}\n")
        label = ""
      }
    }

    dates.push(kept)
  }

  if dates.is_empty() { "{name} has nothing to arrange.\n" } else { dates.join("\n") }
}

// With a third first day, two labels can share a month without either being certain.
fn compare_with_pencil(world: World, today: Int) {
  (as_written, times) = world.read_files()
  household = Household { ..as_written, first_days: [1, 0, 2].map(day => world.date(day)) }
  plan = report.show(planner.plan(household, times), household)
  one_day = report.show([planner.plan_day(household, times, world.date(today))], household)
  for member in world.members {
    name = member.name
    expect report.show_page(for_person(household, times, name), name, household)
      == crossed_out(plan, name)
    expect report.show_page(for_person(household, times, name, world.date(today)), name, household)
      == crossed_out(one_day, name)
  }
}

test "a page is the printed plan with the rest crossed out" (seed: u64) {
  var rng = random.new(seed)
  compare_with_pencil(worlds.february(edit rng, worlds.evening_job), 1)
  for today in [2, 29] { compare_with_pencil(worlds.varied(edit rng, today), today) }
}
