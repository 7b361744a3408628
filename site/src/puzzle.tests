import ./train { belt, crossed, mesh }

test "a travel has to fit on the dial" {
  expect is_fair(:travel, [mesh(12, 48)]) and not is_fair(:travel, [mesh(11, 48)])
  expect is_fair(:travel, [mesh(40, 16)]) and not is_fair(:travel, [mesh(41, 16)])
}

test "a meeting is between two gears, after 2 to 12 whole turns" {
  expect is_fair(:meeting, [mesh(30, 40)]) and is_fair(:meeting, [belt(12, 36), mesh(30, 40)])
  expect not is_fair(:meeting, [crossed(30, 40)])
  expect not is_fair(:meeting, [mesh(48, 24)])
  expect not is_fair(:meeting, [belt(12, 48), mesh(30, 40)])
  expect not is_fair(:meeting, [belt(30, 12), mesh(30, 40)])
}

test "a train whose teeth could be counted in time isn't asked about" {
  expect own_seconds(:travel, [mesh(18, 30)]) == 12
  expect not is_fair(:travel, [mesh(18, 30)]) and is_fair(:travel, [mesh(18, 32)])
  expect tooth_count([mesh(20, 48), mesh(48, 30), belt(10, 15)]) == 75
  expect not is_fair(:travel, [])
}
