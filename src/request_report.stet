// A person's requests as text.
part of report

// `name` and `household` are the ones that the requests were made for.
pub fn show_requests(found: [Request], name: Str, household: Household) -> Text {
  shown_name = printf.replace_control_chars(name)
  if found.is_empty() { return "{shown_name} has no change of hours to ask for.\n" }

  months = possible_months(household)
  found
    .map(request => (earliest_day(request.notes), show_request(request, shown_name, months)))
    .sorted()
    .map(((_, text)) => text)
    .join("\n")
}

fn earliest_day(notes: [EffectNote]) -> Int {
  notes.map(note => note.date.day_number()).min() else panic("a request or a group has a note")
}

fn show_request(request: Request, name: Str, months: [Month]) -> Text {
  groups = request.notes
    .group_by(note => note.holds_for)
    .map((_, notes) => (not notes[0].is_certain, earliest_day(notes), show_group(notes, months)))
  "{request_heading(request, name)}\n{groups.sorted().map(((_, _, text)) => text).join("")}"
}

fn request_heading(request: Request, name: Str) -> Text {
  hours = request.shift.ramadan_hours()
  offset = request.offset else return "{name}'s {hours} shift: no permitted move would help."
  asked = Hours { start: hours.start + offset, end: hours.end + offset }
  "{name}'s {hours} shift: ask to work {asked}, {show_offset(offset)}."
}

// The notes all hold for the same months.
fn show_group(notes: [EffectNote], months: [Month]) -> Text {
  var text = label_line(notes[0].holds_for, notes[0].is_certain, months)
  for effect in Effect.all {
    line = notes.filter(note => note.effect == effect)
    if line.is_empty() { continue }
    text.add("    {line_title(effect, line)}: {show_dates(line.map(note => note.date))}.\n")
  }

  text
}

fn line_title(effect: Effect, line: [EffectNote]) -> Text {
  match effect {
    :moved => "Days to move, to be home for all of iftar"
    :blocked => "Blocked by another shift or a school run"
    :still_late => "Would still miss some of iftar"
    :loses_suhoor => "Loses suhoor at home"
    :loses_sleep => {
      most = line.map(note => note.lost_sleep_minutes).max() else panic("a line has a date")
      "Loses needed sleep, up to {show_minutes(most)} a day"
    }
  }
}

// Joins consecutive dates, as in "9 Feb to 12 Feb, 15 Feb".
fn show_dates(dates: [time.Date]) -> Text {
  var runs = List<(time.Date, time.Date)>()
  for date in dates.sorted() {
    if edit runs.last() is some(run) and time.days_between(run.1, date) == 1 {
      run.1 = date
    } else {
      runs.push((date, date))
    }
  }

  runs
    .map(((first, last)) => {
      if first == last { short_date(first) } else { "{short_date(first)} to {short_date(last)}" }
    })
    .join(", ")
}
