// The days on which something happens: "fri", "mon-fri", "2027-02-13" or "2027-02-15..2027-02-19".
import time

pub type Weekday = mon | tue | wed | thu | fri | sat | sun

pub data DateRange { first: time.Date, last: time.Date } where first <= last

// Weekdays may run past Sunday, as in sun-thu.
pub type Days = weekdays(first: Weekday, last: Weekday) | dates(DateRange)

Days is Shown {
  fn text(self) -> Text {
    match self {
      :weekdays(first, last) => "{first.name}-{last.name}"
      :dates(range) => "{range.first}..{range.last}"
    }
  }
}

pub Days is FromText {
  misfit = "must be days such as fri, mon-fri, 2027-02-13 or 2027-02-15..2027-02-19"

  fn read(text: Str) -> Days? { read_weekdays(text.lower_ascii()) else read_dates(text) }
}

fn read_weekdays(text: Str) -> Days? {
  (first, last) = text.cut('-')
  :weekdays(try Weekday.from_name(first), try Weekday.from_name(last else first))
}

fn read_dates(text: Str) -> Days? {
  (first_text, last_text) = text.cut_text("..")
  first = try time.Date.read(first_text)
  last = try time.Date.read(last_text else first_text)
  if first <= last { :dates(DateRange { first, last }) } else { none }
}

pub fn Days.has(self, date: time.Date) -> Bool {
  claim if self is :weekdays(first, last) {
    today = date.weekday() - 1
    result
      == if Int(first) <= Int(last) {
        Int(first) <= today <= Int(last)
      } else {
        Int(first) <= today or today <= Int(last)
      }
  }

  claim if self is :dates(range) {
    result == (time.epoch_day(range.first) <= time.epoch_day(date) <= time.epoch_day(range.last))
  }

  match self {
    :weekdays(first, last) =>
      (date.weekday() - 1 - Int(first)).floor_mod(7) <= (Int(last) - Int(first)).floor_mod(7)
    :dates(range) => range.first <= date <= range.last
  }
}

pub fn selects(days: [Days], exceptions: [Days], date: time.Date) -> Bool {
  days.any(each => each.has(date)) and not exceptions.any(each => each.has(date))
}
