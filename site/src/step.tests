import ./ratio { Ratio }

const first_round = Round.of(42, :two_wheels)

test "a guess is given as it stands, and only once" {
  var step = Step.opening(first_round)
  expect step.choose(-50)
  expect step.give() == Attempt { round: first_round, guess: Ratio(-1, 2) }
  given = copy step
  expect not step.choose(25) and step.give() is none and step == given
}

test "the latest attempt isn't counted until it's judged" {
  var step = Step.opening(first_round)
  attempts = [step.give() else panic("a round is being asked")]
  expect step.judged(attempts).is_empty()
  step.judge()
  expect step.judged(attempts).size == 1
}

test "with no round left, no move changes anything" {
  var step = Step.opening(none)
  step.judge()
  expect not step.choose(25) and step.give() is none and step == :ended
}
