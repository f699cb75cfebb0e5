import ./samples { date, hours, london }

test "a time has minutes, and may lack its leading zero" {
  expect ClockTime.read("5:40") == ClockTime { minutes: 340 }
  expect ClockTime.read("24:03") == ClockTime { minutes: 1443 }
  expect ClockTime.read(each("", "5", "5:4", "05:60", "48:00", "-1:00", "05:40:10", "5:40pm"))
    is none
}

test "a time reads back as it's printed" (reading: ClockTime) {
  expect ClockTime.read("{reading}") == reading
}

test "hours that don't end after they start end on the next day" {
  expect hours("09:00-17:30") == Hours { start: 540, end: 1050 }
  expect hours("22:00 - 06:00") == Hours { start: 1320, end: 1800 }
  expect hours("16:00-24:00") == hours("16:00-00:00")
  expect hours("09:00-05:00").minutes() == 20 * 60
  expect hours("08:00-08:00").minutes() == 1440
  expect "{hours("22:00-06:00")}" == "22:00-06:00"
  expect Hours.read(each("09:00", "09:00-", "24:00-06:00", "22:00-30:00")) is none
}

test "a night is an hour shorter or longer when the clocks change" {
  night = hours("22:00-06:00")
  expect london().span(date("2025-03-28"), night).minutes() == 480
  expect london().span(date("2025-03-29"), night).minutes() == 420
  expect london().span(date("2025-10-25"), night).minutes() == 540
}

test "a skipped time counts as the moment of the jump" {
  clock = london()
  expect clock.skips(date("2025-03-30"), ClockTime { minutes: 90 })
  expect clock.show(clock.span(date("2025-03-30"), hours("01:30-02:15")).start) == "02:00"
  expect clock.span(date("2025-03-30"), hours("01:10-01:50")).minutes() == 0
}

test "the clock shows the time that it was given" (reading: ClockTime) {
  clock = london()
  day = date(each("1840-06-01", "2025-03-30", "2025-10-26", "2027-02-08", "9998-12-31"))
  if clock.skips(day, reading) { return }
  expect clock.show(clock.minute(day, reading.minutes))
    == "{ClockTime { minutes: reading.minutes % 1440 }}"
}

// The clocks go back by an hour, half an hour or two hours, or at midnight, or they go forward.
test "a time is printed plainly just if the family could enter it that way" {
  (name, day_text) = each(
    ("Europe/London", "2025-10-26"),
    ("Australia/Lord_Howe", "2025-04-06"),
    ("Antarctica/Troll", "2025-10-26"),
    ("Africa/Cairo", "2025-10-30"),
    ("America/Havana", "2025-11-02"),
    ("Europe/London", "2025-03-30"),
  )

  clock = WallClock.read(name) else panic("no such zone")
  day = date(day_text)
  var seen = Set<Text>()
  for minute in clock.minute(day, 0)..clock.minute(day, minutes_per_day) {
    text = clock.show(minute)
    reading = try ClockTime.read(text.first_bytes(5))
    expect (text == "{reading}") == (clock.minute(day, reading.minutes) == minute)
    expect seen.add(text)
  }
}

expect WallClock.read("Europe/Bradford") is none
