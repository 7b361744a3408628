fn next_round(shift: Shift) -> Round { shift.next_round() else panic("the shift is over") }

test "ten perfect answers make a thousand points, and end the shift" {
  var shift = Shift(42, true, :at_random)
  for number in 1..=10 {
    round = next_round(shift)
    expect round.number() == number and not shift.is_over()
    shift.record(Attempt { round, guess: round.puzzle.answer() })
  }

  expect shift.is_over() and shift.total() == 1000 and shift.next_round() is none
}

test "a round can't be answered twice" {
  var shift = Shift(42, true, :at_random)
  round = next_round(shift)
  shift.record(Attempt { round, guess: none })
  shift.record(Attempt { round, guess: round.puzzle.answer() })
  expect shift.attempts.size == 1 and shift.total() == 0 and shift.attempts[0].suspects().is_empty()
}

// A shift whose first round was answered with this much time left.
pub fn after_first_guess(ms_left: Int, is_timed: Bool = true) -> Shift {
  var shift = Shift(62, is_timed, :at_random)
  shift.record(Attempt { round: next_round(shift), guess: Ratio(1) }, ms_left: ms_left)
  shift
}

test "whole seconds are carried, five at most, and none in practice" {
  (ms_left, carried) = each((0, 0), (999, 0), (1000, 1), (4999, 4), (5000, 5), (12_000, 5))
  shift = after_first_guess(ms_left)
  next = next_round(shift).puzzle
  expect shift.carried_into(next) == carried and shift.seconds_for(next) == 16 + carried
  expect after_first_guess(ms_left, is_timed: false).carried_into(next) == 0
}

// On bench 42, round 2 has 81 teeth to count and round 4 has 80. Twenty seconds would count 80.
test "a round takes too few seconds to count its teeth in" {
  (bench, lesson, carried, seconds) =
    each((42, Lesson.idler, 4, 20), (42, Lesson.first_meeting, 4, 19), (4, Lesson.idler, 0, 16))

  (shift, next) = (after_first_guess(12_000), Round.of(bench, lesson).puzzle)
  expect shift.carried_into(next) == carried and shift.seconds_for(next) == seconds
}
