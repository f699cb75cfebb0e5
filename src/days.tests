import ./samples { date, days }

// The 8th is a Monday.
fn in_week(text: Str) -> List<Int> {
  date("2027-02-08")
    .through(date("2027-02-14"))
    .filter(day => days(text).has(day))
    .map(day => Int(day.day))
}

test "weekdays and dates, alone or as ranges" {
  expect in_week("Fri") == [12]
  expect in_week("mon-wed") == [8, 9, 10]
  expect in_week("sat-tue") == [8, 9, 13, 14]
  expect in_week("2027-02-13") == [13]
  expect in_week("2027-02-09..2027-02-11") == [9, 10, 11]
  expect Days.read(each("", "friday", "mon-", "2027-02-30", "2027-02-11..2027-02-09")) is none
}

test "a day that's both listed and excepted is left out" {
  expect selects([days("mon-fri")], [days("2027-02-09")], date("2027-02-08"))
  expect not selects([days("mon-fri")], [days("2027-02-09")], date("2027-02-09"))
}

test "days read back as they're printed" (given: Days) { expect Days.read("{given}") == given }
