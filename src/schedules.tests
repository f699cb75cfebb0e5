import ./samples { adult, daily, daily_shift, days, hours, on_monday, schedule_of, shown }

fn home_on_monday(person: Person) -> List<Text> {
  schedule_of(person).home_during(on_monday("00:00-24:00")).map(span => shown(span))
}

test "commutes and school runs count as time away" {
  shift = Shift { ..daily_shift("10:00-17:00", 30), commute_home_minutes: 45 }
  expect home_on_monday(adult([shift], [daily("08:10-08:45")]))
    == ["00:00-08:10", "08:45-09:30", "17:45-00:00"]
  expect home_on_monday(adult([Shift { ..shift, except: [days("mon")] }])) == ["00:00-00:00"]
}

test "shorter hours begin with the first shift that starts in Ramadan" {
  shift = Shift { ..daily_shift("21:00-07:00"), shorter_hours: hours("23:00-05:00") }
  expect home_on_monday(adult([shift])) == ["07:00-23:00"]
}

test "someone who arrives as a meal begins is home for it" {
  person = adult([daily_shift("09:00-16:30", 30)])
  expect schedule_of(person).is_home_for(on_monday("17:00-17:45"))
  expect not schedule_of(person).is_home_for(on_monday("16:59-17:45"))
}
