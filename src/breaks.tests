import ./household { Person }
import ./samples { adult, daily, daily_shift, fast_of, on_monday, schedule_of }

fn suhoor_of(person: Person) -> Provision {
  for_suhoor(schedule_of(person), fast_of("05:30-17:00"), MealLengths {}, on_monday("05:00-05:30"))
}

fn iftar_of(person: Person) -> Provision {
  for_iftar(schedule_of(person), fast_of("05:30-17:00"), MealLengths {})
}

test "suhoor is at home if there's time, or else at work, or else on the way" {
  expect suhoor_of(adult()) == :at_home(on_monday("05:00-05:30"))
  expect suhoor_of(adult([daily_shift("05:00-13:00", 30)])) == :at_home(on_monday("04:00-04:30"))
  expect suhoor_of(adult([daily_shift("22:00-06:00")])) == :work_break(on_monday("05:15-05:30"))
  expect suhoor_of(adult([daily_shift("22:00-05:00", 20)])) == :work_break(on_monday("04:45-05:00"))
  expect suhoor_of(adult([daily_shift("05:20-13:00", 90)])) == :take_food
}

test "a break at work begins at sunset, and ends with the shift at the latest" {
  expect iftar_of(adult([daily_shift("12:00-20:00")])) == :work_break(on_monday("17:00-17:15"))
  expect iftar_of(adult([daily_shift("17:00-23:00")])) == :work_break(on_monday("17:00-17:15"))
  expect iftar_of(adult([daily_shift("09:00-17:05")])) == :work_break(on_monday("17:00-17:05"))
  expect iftar_of(adult([daily_shift("09:00-17:00")])) == :at_home(on_monday("17:00-17:15"))
}

test "a break isn't cut short by one shift's end while another that overlaps it goes on" {
  usual = daily_shift("09:00-17:01")
  overtime = daily_shift("16:00-22:00")
  expect iftar_of(adult([usual, overtime])) == :work_break(on_monday("17:00-17:15"))
  expect iftar_of(adult([overtime, usual])) == :work_break(on_monday("17:00-17:15"))
}

test "someone who is on the road at sunset, or just after it, takes food" {
  expect iftar_of(adult([daily_shift("09:00-17:00", 1)])) == :take_food
  expect iftar_of(adult([daily_shift("17:30-23:00", 25)])) == :take_food
  expect iftar_of(adult([], [daily("16:45-17:10")])) == :take_food
}

test "a stretch at work ends at a gap of one minute, even one that a commute fills" {
  commute = each(0, 30)
  evening = [daily_shift("09:00-17:05", commute), daily_shift("17:06-23:00")]
  expect iftar_of(adult(evening)) == :work_break(on_monday("17:00-17:05"))

  night = [daily_shift("22:00-05:20", commute), daily_shift("05:21-08:00")]
  expect suhoor_of(adult(night)) == :work_break(on_monday("05:05-05:20"))
}
