import ./household { Person, Sleep }
import ./samples {
  adult, daily, daily_shift, date, family_of, hours, monday, on_monday, ramadan, shown,
  steady_timetable, timetable_of,
}

fn monday_advice(people: [Person]) -> List<Advice> {
  advise(family_of(people), steady_timetable(30), ramadan(), monday())
}

test "each meal lists who is home and who is away" {
  yusuf = Person { ..adult([daily_shift("09:00-17:00", 20)]), name: "Yusuf" }
  expect monday_advice([adult(), yusuf]) == [
    :sitting(Sitting {
      meal: :suhoor,
      span: on_monday("05:00-05:30"),
      home: ["Amina", "Yusuf"],
      away: [],
    }),
    :sitting(Sitting {
      meal: :iftar,
      span: on_monday("17:00-17:45"),
      home: ["Amina"],
      away: ["Yusuf"],
    }),
    :take_food("Yusuf", :iftar),
    :part_of_iftar("Yusuf", on_monday("17:20-17:45")),
  ]
}

test "there's no advice outside the month, or without the day's times" {
  family = family_of([adult()])
  expect advise(family, steady_timetable(31), ramadan(), date("2027-03-10")).is_empty()
  expect advise(family, steady_timetable(29), ramadan(), date("2027-03-09")) == [:no_times]
}

test "a long meal doesn't run through a missing date into the fast beyond it" {
  lengths = MealLengths { suhoor_minutes: 1440, suhoor_window_minutes: 1440, iftar_minutes: 1440 }
  family = Household { ..family_of([adult()]), meals: lengths }
  times = timetable_of([(date("2027-02-10"), "00:30,23:00"), (monday(), "02:00,25:00")])
  meal_times = ["2027-02-08", "2027-02-10"]
    .flat_map(day => advise(family, times, ramadan(), date(day)))
    .filter_map(advice => if advice is :sitting(sitting) { shown(sitting.span) } else { none })
  expect meal_times == ["02:00-02:00", "01:00-00:30", "01:00-00:30", "23:00-23:00"]
}

test "only someone who is fasting needs a break" {
  worker = adult([daily_shift("12:00-20:00")])
  expect monday_advice([worker]).has(:work_break("Amina", :iftar, on_monday("17:00-17:15")))
  expect monday_advice([Person { ..worker, fasting: false }]).all(advice => advice is :sitting(_))
}

test "someone who misses the shared suhoor may still eat at home" {
  back_late = Person { ..adult([daily_shift("20:00-04:45")]), name: "Yusuf" }
  expect monday_advice([adult([daily_shift("04:30-13:00")]), back_late])
    .has(:own_suhoor("Amina", on_monday("04:00-04:30")))
}

test "sleep falls short only below what the person needs" {
  // They sleep from 22:00 until a suhoor that ends as they leave.
  expect not monday_advice([adult([daily_shift("05:30-13:00")])])
    .any(advice => advice is :short_sleep(_, _, _))
  expect monday_advice([adult([daily_shift("05:29-13:00")])]).has(:short_sleep("Amina", 419, 420))
}

test "an iftar from two dates before can break sleep" {
  // Wednesday's sleep counts from 01:00 on Tuesday, when Monday's iftar still has 4 h 30 min to go.
  sleeper = Person { ..adult(), sleep: Sleep { night: hours("01:00-01:00"), needs_minutes: 1440 } }
  family = Household { ..family_of([sleeper]), meals: MealLengths { iftar_minutes: 1440 } }
  expect advise(family, steady_timetable(30), ramadan(), date("2027-02-10"))
    .has(:short_sleep("Amina", 11 * 60 + 30, 1440))
}

test "a suhoor from two dates ahead can break sleep" {
  // Monday's sleep counts until 23:00 on Tuesday, and Wednesday's suhoor begins at 22:30.
  sleep = Sleep { night: hours("23:00-24:00"), naps: [daily("22:00-23:00")] }
  lengths = MealLengths { suhoor_minutes: 420, suhoor_window_minutes: 420 }
  family = Household { ..family_of([Person { ..adult(), sleep }]), meals: lengths }
  expect advise(family, steady_timetable(30), ramadan(), monday())
    .has(:short_sleep("Amina", 30, 420))
}

test "suhoor doesn't wake someone who isn't fasting" {
  child = Person { ..adult(), sleep: Sleep { needs_minutes: 600 } }
  expect monday_advice([child]).has(:short_sleep("Amina", 570, 600))
  expect monday_advice([Person { ..child, fasting: false }]).all(advice => advice is :sitting(_))
}

// The night lasts from 00:03 to 00:23, so suhoor and iftar both need cutting short.
fn midsummer_timetable(dates: [time.Date]) -> Timetable {
  timetable_of(dates.map(day => (day, "00:23,24:03")))
}

test "whichever rows are missing, a meal in a fast comes with a warning of it" {
  today = days_after(monday(), each(0, 1, 2, 15, 27, 28, 29))
  kept = [-2, -1, 1, 2].filter(_ => each(true, false)).map(days => days_after(today, days))
  given = advise(family_of([adult()]), midsummer_timetable(kept + [today]), ramadan(), today)

  truth = midsummer_timetable(ramadan().dates())
  for (day, warning) in [(-1, Advice.no_times_before), (1, Advice.no_times_after)] {
    is_broken = truth.fast_on(days_after(today, day)) is some(fast) and given.any(advice => {
      advice is :sitting(meal) and meal.span.overlaps(Span { start: fast.dawn, end: fast.sunset })
    })

    expect given.has(warning) == is_broken
  }
}

test "minutes after the next dawn aren't lost from a break" {
  // A break of 30 minutes from 00:03 would pass dawn, which is at 00:23.
  times = midsummer_timetable(ramadan().dates())
  shift = daily_shift("18:00-00:10")
  for (run, needs_food) in [("00:22-01:00", true), ("00:23-01:00", false)] {
    family = Household {
      ..family_of([adult([shift], [daily(run)])]),
      meals: MealLengths { break_minutes: 30 },
    }

    expect advise(family, times, ramadan(), monday()).has(:take_food("Amina", :iftar)) == needs_food
  }
}
