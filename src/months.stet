// The ways that Ramadan could fall, before the moon has been sighted.
import time
import ./household { Household, MonthLength }
import ./wall_clock { Date, days_after }

pub data Month { first_day: Date, length: MonthLength }

pub fn possible_months(household: Household) -> List<Month> {
  claim every first_day in household.first_days {
    every length in household.month_lengths { result.has(Month { first_day, length }) }
  }

  claim every month in result {
    household.first_days.has(month.first_day) and household.month_lengths.has(month.length)
  }

  household.first_days.flat_map(first_day => {
    household.month_lengths.map(length => Month { first_day, length })
  })
}

pub spec fn could_be_in_ramadan(date: time.Date, household: Household) -> Bool {
  possible_months(household).any(month => month.has(date))
}

// Something is certain only if it holds however Ramadan falls. `holds_for` is what's left of
// `possible` once the months that it doesn't hold for are taken out.
pub fn is_certain(holds_for: [Month], possible: [Month]) -> Bool { holds_for.size == possible.size }

// Returns 1 for the first day, and none for a date outside the month.
pub fn Month.day_number(self, date: time.Date) -> Int? {
  claim if result is some(number) {
    number == time.epoch_day(date) - time.epoch_day(@first_day) + 1
  }

  elapsed = time.days_between(@first_day, date)
  if 0 <= elapsed < @length { elapsed + 1 } else { none }
}

pub fn Month.has(self, date: time.Date) -> Bool {
  claim result == (0 <= time.epoch_day(date) - time.epoch_day(@first_day) < @length)

  @day_number(date) is not none
}

pub fn Month.dates(self) -> List<time.Date> {
  claim every date: time.Date { result.has(date) == @has(date) }

  @first_day.through(days_after(@first_day, @length - 1))
}

test "a month runs from its first day for its length" {
  month = Month { first_day: time.Date { year: 2027, month: 2, day: 8 }, length: 29 }
  expect "{month.dates()[28]}" == "2027-03-08" and month.dates().size == 29
  expect [-1, 0, 28, 29].map(days => month.day_number(days_after(month.first_day, days)))
    == [none, 1, 29, none]
}
