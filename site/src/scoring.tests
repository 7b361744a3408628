test "a close guess is within a tenth, on either side and in either direction" {
  answer = Ratio(-2)
  expect is_close(Ratio(-18, 10), answer) and is_close(Ratio(-22, 10), answer)
  expect not is_close(Ratio(-179, 100), answer) and not is_close(Ratio(-221, 100), answer)
  expect not is_close(Ratio(2), answer)
}

test "points fall away from full marks to nothing" {
  guesses = [100, 95, 94, 75, 46, 45, 10, 0, -100]
  expect guesses.map(n => points(Ratio(n, 100), Ratio(1))) == [100, 100, 98, 60, 2, 0, 0, 0, 0]
  expect points(Ratio(-2), Ratio(-3, 2)) == 60
}

test "a guess that's further off on the same side never earns more" (a: u8, b: u8, answer: u8) {
  (near, far) = (Int(min(a, b)), Int(max(a, b)))
  wanted = Ratio(Int(answer) + 1)
  expect points(Ratio(wanted.top + near), wanted) >= points(Ratio(wanted.top + far), wanted)
  expect points(Ratio(wanted.top - near), wanted) >= points(Ratio(wanted.top - far), wanted)
}

test "each guess gets its grade" {
  grades = [-20, -22, -15, -30, 20].map(n => grade(Ratio(n, 10), Ratio(-2)))
  expect grades == [:spot_on, :close, :short, :long, :wrong_way]
  expect grade(none, Ratio(-2)) == :unanswered
}

test "a rank begins at its threshold" {
  expect [0, 249, 250, 500, 750, 899, 900, 1000].map(total => Text(rank(total))) == [
    "Sweeper of the shop",
    "Sweeper of the shop",
    "Apprentice",
    "Bench hand",
    "Journeyman",
    "Journeyman",
    "Master clockmaker",
    "Master clockmaker",
  ]
}
