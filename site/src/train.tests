pub fn mesh(driver: Teeth, driven: Teeth) -> Stage { Stage { link: :mesh, driver, driven } }
pub fn belt(driver: Teeth, driven: Teeth) -> Stage { Stage { link: :open_belt, driver, driven } }

pub fn crossed(driver: Teeth, driven: Teeth) -> Stage {
  Stage { link: :crossed_belt, driver, driven }
}

test "gears and crossed belts reverse the motion, and open belts keep it" {
  expect travel([mesh(24, 36)]) == Ratio(-2, 3)
  expect travel([crossed(30, 12)]) == Ratio(-5, 2)
  expect travel([belt(12, 24)]) == Ratio(1, 2)
}

test "an idler's size doesn't matter" (idler: Teeth) {
  stages = [mesh(30, idler), mesh(idler, 20)]
  expect travel(stages) == Ratio(3, 2) and follows_idler(stages, 1)
}

test "a shared axle multiplies the ratios" {
  stages = [mesh(20, 40), mesh(12, 36), crossed(24, 16)]
  expect speeds(stages) == [Ratio(1), Ratio(-1, 2), Ratio(1, 6), Ratio(-1, 4)]
  expect not follows_idler(stages, 0) and not follows_idler(stages, 1)
}

test "marks meet when both wheels have made whole turns" {
  expect meeting([mesh(24, 36)]) == Ratio(3)
  expect meeting([mesh(36, 24)]) == Ratio(2)
  expect meeting([mesh(40, 20)]) == Ratio(1)
  expect meeting([crossed(12, 24), mesh(30, 40)]) == Ratio(8)
  expect meeting([belt(30, 15), mesh(20, 30)]) == Ratio(3, 2)
}

test "the meeting is the one found by stepping a tooth at a time" (a: Teeth, b: Teeth) {
  var (on_driver, on_driven, steps) = (1, 1, 1)
  while on_driver != 0 or on_driven != 0 {
    on_driver = (on_driver + 1) % a
    on_driven = (on_driven + 1) % b
    steps += 1
  }

  expect meeting([mesh(a, b)]) == Ratio(steps, a)
}
