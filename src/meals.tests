import ./household { Person }
import ./samples { adult, daily_shift, fast_of, monday, on_monday, schedule_of, shown }

fn suhoor_for(people: [Person]) -> Text {
  schedules = people.map(person => schedule_of(person))
  shown(shared_suhoor(monday(), fast_of("05:30-17:00"), MealLengths {}, schedules))
}

test "suhoor ends at dawn unless an earlier one brings more people" {
  early_worker = adult([daily_shift("05:30-13:00", 20)])
  expect suhoor_for([adult()]) == "05:00-05:30"
  expect suhoor_for([adult(), early_worker]) == "04:40-05:10"
  expect suhoor_for([adult(), adult([daily_shift("22:00-06:00")])]) == "05:00-05:30"
}

test "nobody gets up earlier for someone who isn't fasting" {
  expect suhoor_for([adult(), Person { ..adult([daily_shift("05:00-13:00")]), fasting: false }])
    == "05:00-05:30"
}

test "of two times that suit as many people, the later one wins" {
  leaves_early = adult([daily_shift("04:30-13:00")])
  back_late = adult([daily_shift("20:00-04:45")])
  expect suhoor_for([leaves_early, back_late]) == "05:00-05:30"
  expect suhoor_for([leaves_early, leaves_early, back_late]) == "04:00-04:30"
}

test "a short night cuts both meals, so that neither runs into a fast" {
  usual = fast_of("00:15-23:50")
  fast = Fast { ..usual, previous_sunset: usual.dawn - 25, next_dawn: usual.sunset + 25 }
  expect shown(shared_suhoor(monday(), fast, MealLengths {}, [])) == "23:50-00:15"
  expect iftar(fast, MealLengths {}) == on_monday("23:50-00:15")
  expect iftar(usual, MealLengths {}) == on_monday("23:50-00:35")
}
