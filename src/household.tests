import sim
import tasks
import ./samples { daily_shift, date, hours }

const family = `
  {
    "time_zone": "Europe/London",
    "first_days": ["2027-02-08"],
    "people": [
      {
        "name": "Amina", "fasting": true, "not_fasting_on": ["2027-02-10..2027-02-12"],
        "shifts": [{"days": ["mon-fri"], "hours": "22:00-06:00", "shorter_hours": "00:00-06:00"}]
      },
      {"name": "Idris", "fasting": false}
    ]
  }
  `

// Returns why the family is refused after this change.
fn refusal(from: Str, to: Str) -> Text {
  _ = Household.read(family.replace(from, to)) catch e { return "{e}" }
  "accepted"
}

test "someone can be excused from some days of the fast" {
  people = Household.read(family).people
  expect people[0].fasts_on(date("2027-02-09"))
  expect not people[0].fasts_on(date("2027-02-10"))
  expect not people[1].fasts_on(date("2027-02-09"))
}

test "shorter hours stay in the same night as the usual ones" {
  shift = Household.read(family).people[0].shifts[0]
  expect shift.ramadan_hours() == Hours { start: 1440, end: 1800 }

  early = Shift { ..shift, hours: hours("00:30-08:30"), shorter_hours: hours("23:00-05:00") }
  expect early.ramadan_hours() == Hours { start: -60, end: 300 }
}

test "shorter hours at another time of day are on the day that the family listed" {
  evening = Shift { ..daily_shift("08:00-16:00"), shorter_hours: hours("21:00-02:00") }
  expect evening.ramadan_hours() == hours("21:00-02:00")

  morning = Shift { ..daily_shift("17:00-23:00"), shorter_hours: hours("03:00-08:00") }
  expect morning.ramadan_hours() == hours("03:00-08:00")
}

test "shorter hours may be the end of a long shift" {
  day = Shift { ..daily_shift("06:00-22:00"), shorter_hours: hours("18:30-22:00") }
  expect day.ramadan_hours() == hours("18:30-22:00")

  night = Shift { ..daily_shift("15:00-08:00"), shorter_hours: hours("04:00-08:00") }
  expect night.ramadan_hours() == hours("04:00-08:00").days_later(1)
}

test "the employer's limits may open on the evening before the shift" {
  shift = Shift { ..daily_shift("00:30-08:30"), may_move_within: hours("23:00-10:00") }
  expect shift.move_limits() == Hours { start: -60, end: 600 }
}

test "a mistake is refused, with where and why" {
  expect refusal("London", "Leeds").contains("must be the name of a time zone")
  expect refusal(`"2027-02-08"`, "").contains("at least one date")
  expect refusal("Idris", "Amina").contains("the same name")
  expect refusal("Idris", " ").contains("can't be blank")
  expect refusal(`"shifts"`, `"shift"`).contains("shift isn't allowed here")
  expect refusal(`, "fasting": false`, "").contains("people[1].fasting")
  expect refusal("00:00-06:00", "21:00-06:00").contains("longer than hours")
  expect refusal(`"days"`, `"may_move_within": "01:00-09:00", "days"`).contains("doesn't fit")
  expect refusal(`"days"`, `"may_move_within": "20:00-05:59", "days"`).contains("doesn't fit")
  expect refusal(`"days"`, `"may_move_within": "23:00-06:00", "days"`) == "accepted"
  expect refusal(`"mon-fri"`, "").contains("can't be empty")
  expect refusal(`"days"`, `"commute_minutes": -5, "days"`).contains("0 to 1440")
  expect refusal(`"people"`, `"month_lengths": [31], "people"`).contains("29 to 30")
}

test "hours that the family's file couldn't hold can't be built either" {
  sim.allow_panics(1)
  (start, end) = each((0, 1441), (0, 12 * 1440), (1440, 1500), (-1, 60))
  usual = daily_shift("09:00-17:00")
  expect tasks.isolated(() => Shift {
    ..usual,
    hours: Hours { start, end },
  }) fails tasks.StopReport { .. }
}

table HoursField | path: Str {
  shift          | "shifts[0].hours"
  shorter        | "shifts[1].shorter_hours"
  limits         | "shifts[2].may_move_within"
  school_run     | "school_runs[0].hours"
  night          | "sleep.night"
  nap            | "sleep.naps[0].hours"
}

// Returns a family that has `given` in this field, and a whole day in the others. The movable shift
// fills its limits, so that it always fits.
fn family_with(field: HoursField, given: Str) -> Text {
  var text: Text = `
    {"time_zone": "Europe/London", "first_days": ["2027-02-08"], "people": [
      {"name": "Amina", "fasting": true,
       "shifts": [
         {"days": ["mon"], "hours": "<shifts[0].hours>"},
         {"days": ["tue"], "hours": "00:00-24:00", "shorter_hours": "<shifts[1].shorter_hours>"},
         {"days": ["wed"], "may_move_within": "<shifts[2].may_move_within>",
          "hours": "<shifts[2].may_move_within>"}],
       "school_runs": [{"days": ["mon"], "hours": "<school_runs[0].hours>"}],
       "sleep": {"night": "<sleep.night>", "naps": [{"days": ["mon"], "hours": "<sleep.naps[0].hours>"}]}}
    ]}
    `
  for other in HoursField.all {
    text = text.replace("<{other.path}>", if other == field { given } else { "00:00-24:00" })
  }

  text
}

type OneDigit = Int where 0 <= it <= 9

test "any hours are accepted just if both ends have two digits" (start: OneDigit, end: OneDigit) {
  field = each(HoursField.all)
  (start_pad, end_pad) = (each("", " ", "0", "1"), each("", " ", "0", "1"))
  given = "{start_pad}{start}:00-{end_pad}{end}:30"
  text = family_with(field, given)
  if start_pad.is_blank() or end_pad.is_blank() {
    expect Household.read(text) fails error
      and "{error}".contains("people[0].{field.path}")
      and "{error}".contains("use the 24-hour clock with two digits")
  } else {
    expect Household.read(text) succeeds
  }
}
