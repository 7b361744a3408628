fn next_round(shift: Shift) -> Round { shift.next_round() else panic("the shift is over") }

test "ten perfect answers make a thousand points, and end the shift" {
  var shift = Shift(42, true, :at_random)
  for number in 1..=10 {
    round = next_round(shift)
    expect round.number() == number and not shift.is_over()
    shift.record(Attempt { round, guess: round.puzzle.answer() })
  }

  expect shift.is_over() and shift.total() == 1000 and shift.next_round() is none
}

test "a round can't be answered twice" {
  var shift = Shift(42, true, :at_random)
  round = next_round(shift)
  shift.record(Attempt { round, guess: none })
  shift.record(Attempt { round, guess: round.puzzle.answer() })
  expect shift.attempts.size == 1 and shift.total() == 0 and shift.attempts[0].suspects().is_empty()
}
