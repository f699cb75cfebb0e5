import random
import ./samples { date, london }

fn read(rows: Str) -> Timetable { Timetable.read("date,dawn,sunset\n{rows}", london()) }

fn shown(timetable: Timetable, day: Str) -> Text? {
  fast = try timetable.fast_on(date(day))
  "{timetable.clock.show(fast.dawn)} {timetable.clock.show(fast.sunset)}"
}

test "times come back as they were given, and a missing date isn't guessed" {
  timetable = read("2027-02-10, 5:34, 17:06\n2027-02-08,05:38,17:02\n")
  expect shown(timetable, "2027-02-08") == "05:38 17:02"
  expect shown(timetable, "2027-02-10") == "05:34 17:06"
  expect shown(timetable, "2027-02-09") is none
}

test "a spreadsheet's export may have other columns" {
  text = "\u{feff}day,date,dawn,dhuhr,sunset\r\nMon,2027-02-08,05:38,12:20,17:02\r\n"
  expect shown(Timetable.read(text, london()), "2027-02-08") == "05:38 17:02"
}

test "a cell that's ignored may be longer than the CSV library's usual limit on a row" {
  text = "date,dawn,sunset,notes\n2027-02-08,05:38,17:02,{"x".repeat(1024 * 1024)}\n"
  expect shown(Timetable.read(text, london()), "2027-02-08") == "05:38 17:02"
}

test "a fast knows the nights on either side, even if the sun sets after midnight" {
  timetable = read("2016-06-20,01:50,24:03\n2016-06-21,01:51,24:04\n")
  first = timetable.fast_on(date("2016-06-20")) else panic("it has a row")
  second = timetable.fast_on(date("2016-06-21")) else panic("it has a row")
  expect first.previous_sunset is none and first.next_dawn == second.dawn
  expect second.previous_sunset == first.sunset and second.next_dawn is none
  expect second.dawn - first.sunset == 108
}

test "a row that can't be right is refused" {
  expect read("2027-02-08,05:38,05:45") fails BadRow { fault: :early_sunset, .. }
  expect read("2027-02-08,17:02,17:38") fails BadRow { fault: :late_dawn, .. }
  expect read("2027-02-08,12:00,17:38") fails BadRow { fault: :late_dawn, .. }
  expect read("2027-02-08,05:38,29:38") fails BadRow { fault: :no_night, .. }
  expect read("2027-02-09,01:00,23:00\n2027-02-08,05:38,25:00") fails BadRow {
    fault: :no_night,
    ..,
  }

  expect read("2025-03-30,01:30,19:30") fails BadRow { fault: :skipped, .. }
  expect read("2027-02-08,05:38,17:02\n2027-02-08,05:38,17:03") fails BadRow {
    fault: :repeated,
    ..,
  }

  expect read("2027-02-08,05:38,") fails csv.RecordError { line: 2, .. }
  expect read("9999-12-31,05:38,24:02") fails csv.RecordError { line: 2, .. }
}

// What could be typed in a column that's ignored. Each of these is one whole cell.
const whole_cells: List<Text> = ["", "jamaat", "06:05", `""`, `""""`, `"6:05, in the hall"`]

// Each of these opens a quote that its line doesn't close.
const open_cells: List<Text> = [`"`, `"`, `"""`, `"as above`, "\"a\nb\"", "\"a\r\nb\"", "\"a\rb\""]

test "each date has the times on its own line, or the first broken row is named" (seed: u64) {
  var rng = random.new(seed)
  ending = ["\n", "\r\n"][rng.below(2)]
  other_column = rng.below(4)
  header: List<Text> = ["date", "dawn", "sunset"]
  days: List<List<Text>> = List.filled_by(5, at => ["2027-02-1{at}", "05:4{at}", "17:0{at}"])
  var text: Text = ["", "\u{feff}"][rng.below(2)], first_broken: Int? = none
  for row in [header] + days {
    if rng.below(4) == 0 { text.add(ending) }
    is_broken = rng.below(6) == 0
    if is_broken and first_broken is none { first_broken = text.count("\n") + 1 }
    choices = if is_broken { open_cells } else { whole_cells }
    var cells = copy row
    cells.insert(other_column, choices[rng.below(choices.size)])
    text.add("{cells.join(",")}{ending}")
  }

  if first_broken is some(broken) {
    expect Timetable.read(text, london()) fails error and "{error}".contains("on line {broken} ")
    return
  }

  timetable = Timetable.read(text, london())
  for day in days { expect shown(timetable, day[0]) == "{day[1]} {day[2]}" }
}

test "headings may repeat in any order, except for the three that are read" (seed: u64) {
  var rng = random.new(seed)
  var columns: List<(Text, Text)> = [("date", "2027-02-10"), ("dawn", "05:45"), ("sunset", "17:07")]
  repeated = ["date", "dawn", "sunset"].get(rng.below(6))
  if repeated is some(name) { columns.push((name, "12:00")) }
  for _ in 0..rng.below(6) {
    columns.push((["jamaat", "zuhr", "sunset jamaat", ""][rng.below(4)], "13:00"))
  }

  rng.shuffle(edit columns)
  headings = columns.map(((name, _)) => ["{name}", " {name}\t", "\"{name}\""][rng.below(3)])
  text = "{headings.join(",")}\n{columns.map(((_, cell)) => cell).join(",")}\n"
  if repeated is some(name) {
    expect Timetable.read(text, london()) fails error
      and "{error}" == "{name}: two columns have the same name, on line 1"
  } else {
    expect shown(Timetable.read(text, london()), "2027-02-10") == "05:45 17:07"
  }
}
