import ./household { Routine, Shift }
import ./samples { adult, daily, daily_shift, flexible, hours, on_monday, schedule_of }

fn suggested(shifts: [Shift], school_runs: [Routine] = []) -> Suggestion {
  suggest(schedule_of(adult(shifts, school_runs)), on_monday("17:02-17:47"))
}

fn moved(offset: Int, work: Str, goal: Goal = :sunset) -> Suggestion {
  :found(goal, Move { offset, work: on_monday(work) })
}

test "a shift moves just enough to be home at sunset, in the employer's steps" {
  expect suggested([flexible("09:00-17:00", "07:00-19:00")]) == moved(-28, "08:32-16:32")
  expect suggested([flexible("09:00-17:00", "07:00-19:00", 15)]) == moved(-30, "08:30-16:30")
}

test "a move may reach the employer's limit, but not pass it" {
  expect suggested([flexible("09:00-17:00", "08:32-19:00")]) == moved(-28, "08:32-16:32")
  expect suggested([flexible("09:00-17:00", "08:33-19:00")]) == :none_helps(:sunset)
}

test "a move is of a shift's shorter hours, if it has them" {
  shift = Shift { ..flexible("09:00-19:00", "07:00-19:00"), shorter_hours: hours("10:00-17:00") }
  expect suggested([shift]) == moved(-28, "09:32-16:32")
}

test "an evening shift moves to after iftar, and a tie goes to the earlier move" {
  expect suggested([flexible("18:00-02:00", "16:00-04:00")])
    == moved(17, "18:17-02:17", :all_of_iftar)
  expect suggested([flexible("17:00-17:49", "12:00-23:00")]) == moved(-77, "15:43-16:32")
  expect suggested([flexible("17:01-17:50", "12:00-23:00")]) == moved(76, "18:17-19:06")
}

test "a move doesn't run into a school run or another shift" {
  shift = flexible("09:00-17:00", "07:00-19:00")
  expect suggested([shift], [daily("07:30-08:02")]) == moved(-28, "08:32-16:32")
  expect suggested([shift], [daily("07:30-08:03")]) == :none_helps(:sunset)
  expect suggested([shift, daily_shift("05:00-08:15")]) == :none_helps(:sunset)
  expect suggested([shift, shift]) == :none_helps(:sunset)
}

test "no move helps someone who would be on a school run at sunset anyway" {
  expect suggested([flexible("09:00-17:00", "07:00-19:00")], [daily("17:00-17:20")])
    == :none_helps(:sunset)
}

test "a move for all of iftar needs the other outings to miss all of it too" {
  shift = flexible("18:00-22:00", "16:00-24:00")
  later = moved(17, "18:17-22:17", :all_of_iftar)
  expect suggested([shift], [daily("16:40-17:02")]) == later
  expect suggested([shift], [daily("17:03-17:04")]) == :none_helps(:all_of_iftar)
  expect suggested([shift, daily_shift("17:40-17:45")]) == :none_helps(:all_of_iftar)
  expect suggested([shift, daily_shift("17:10-17:20")]) == :none_helps(:all_of_iftar)
  expect suggested([shift, flexible("17:40-17:45", "12:00-24:00")]) == :none_helps(:all_of_iftar)

  early = flexible("17:40-17:50", "12:00-24:00")
  expect suggested([early], [daily("17:47-19:00")]) == moved(-78, "16:22-16:32", :all_of_iftar)
  expect suggested([early], [daily("17:46-19:00")]) == :none_helps(:all_of_iftar)
}

test "a move for sunset is still offered if another outing falls later in iftar" {
  expect suggested([flexible("09:00-17:00", "07:00-19:00")], [daily("17:35-17:45")])
    == moved(-28, "08:32-16:32")
}

test "nothing is suggested for a fixed shift, or one that's out of the way" {
  expect suggested([daily_shift("09:00-18:00")]) == :nothing_to_move
  expect suggested([flexible("08:32-16:32", "07:00-19:00")]) == :nothing_to_move
  expect suggested([daily_shift("17:30-22:00")]) == :nothing_to_move
  expect suggested([flexible("18:17-22:00", "07:00-23:00")], [daily("17:10-17:20")])
    == :nothing_to_move
  expect suggested([daily_shift("09:00-17:10"), flexible("18:00-22:00", "16:00-24:00")])
    == :nothing_to_move
}
