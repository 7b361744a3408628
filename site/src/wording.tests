test "an amount is rounded to the nearest hundredth" {
  expect amount(:travel, Ratio(-5, 12)) == "0.42 turns counterclockwise"
  expect amount(:travel, Ratio(21, 20)) == "1.05 turns clockwise"
  expect amount(:travel, Ratio(999, 1000)) == "1 turn clockwise"
  expect amount(:meeting, Ratio(3, 2)) == "1.5 turns of the crank"
  expect fraction(Ratio(-10, 24)) == "5/12" and fraction(Ratio(6, 2)) == "3"
}
