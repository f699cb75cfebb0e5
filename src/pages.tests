import sim
import tasks
import ./household { Person, Shift }
import ./samples { adult, daily_shift, date, days, family_of, monday, steady_timetable }
import ./wall_clock { WallClock }

fn late_on(listed: Str) -> Shift { Shift { ..daily_shift("12:00-20:00"), days: [days(listed)] } }

// Amina is at work for iftar on Mondays, and Yusuf on Mondays and Tuesdays.
fn family() -> Household {
  family_of([
    adult([late_on("mon")]),
    Person { ..adult([late_on("mon-tue")]), name: "Yusuf" },
    Person { ..adult(), name: "Idris" },
  ])
}

fn dates_for(name: Str, only: time.Date? = none) -> List<Text> {
  for_person(family(), steady_timetable(30), name, only).map(day => "{day.date}"[5..])
}

test "a page has just the dates with their own lines" {
  expect dates_for("Amina") == ["02-08", "02-15", "02-22", "03-01", "03-08"]
  expect dates_for("Yusuf").size == 10
  expect dates_for("Idris").is_empty()
}

test "a page for one date looks at no other, and is empty outside Ramadan" {
  expect dates_for("Amina", date("2027-02-15")) == ["02-15"]
  expect dates_for("Amina", date("2027-02-16")).is_empty()
  expect dates_for("Amina", date("2027-03-15")).is_empty()
}

test "a date keeps their own lines and the whole family's meals" {
  times = steady_timetable(30)
  day = planner.plan_day(family(), times, monday())
  [suhoor, iftar, hers, his] = day.notes else panic("not two meals and two breaks")
  expect for_person(family(), times, "Amina", monday())
    == [DayPlan { ..day, notes: [suhoor, iftar, hers] }]
  expect for_person(family(), times, "Yusuf", monday())
    == [DayPlan { ..day, notes: [suhoor, iftar, his] }]
}

test "a name has to be spelled exactly" {
  name = each("amina", "Amin", "Amina ", "")
  expect dates_for(name) fails UnknownName { name: given } and given == name
}

test "a timetable that was read in another zone than the family's is refused" {
  sim.allow_panics(1)
  paris = WallClock.read("Europe/Paris") else panic("no such zone")
  abroad = Household { ..family(), time_zone: paris }
  in_london = steady_timetable(30)
  expect tasks.isolated(() => for_person(abroad, in_london, "Amina").size) fails tasks.StopReport {
    ..,
  }
}
