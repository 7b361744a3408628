import ./train { belt, crossed, mesh }

// These points are in teeth, so gears of 20 and 30 teeth mesh when they're 50 apart.
pub fn assemble(stages: [Stage], axles: [(Int, Int)]) -> Machine {
  unit = parts.radius_per_tooth
  Machine.assemble(stages, axles.map(((x, y)) => Point { x: x * unit, y: y * unit }))
}

test "gears have to stand exactly as far apart as their teeth say" {
  expect assemble([mesh(20, 30)], [(0, 0), (30, 40)]).pairs[0].driven.speed == Ratio(-2, 3)
  expect assemble([mesh(20, 30)], [(0, 0), (51, 0)]) fails Fault.misfit
  expect assemble([mesh(20, 30)], [(0, 0), (49, 0)]) fails Fault.misfit
}

test "pulleys can be any distance apart, if they don't rub" {
  expect assemble([belt(20, 30)], [(0, 0), (77, 5)]).pairs.size == 1
  expect assemble([belt(20, 30)], [(0, 0), (50, 0)]) fails Fault.misfit
}

test "three gears that all mesh with each other jam" {
  stages = [mesh(10, 20), mesh(20, 30)]
  expect assemble(stages, [(0, 0), (30, 0), (0, 40)]) fails Fault.jam
  expect assemble(stages, [(0, 0), (30, 0), (80, 0)]).pairs.size == 2
}

test "a ring of four gears could turn, but wasn't meant to close" {
  stages = [mesh(20, 20), mesh(20, 20), mesh(20, 20)]
  expect assemble(stages, [(0, 0), (40, 0), (40, 40), (0, 40)]) fails Fault.overlap
}

// These trains once got through on benches 156, 168 and 39. The gears at the two ends of the belt
// are on one level, and in the same proportion as its pulleys.
test "gears that no stage joins may not mesh, even if their speeds agree" {
  stages = each(
    [mesh(12, 36), crossed(15, 20), mesh(48, 24)],
    [mesh(12, 30), crossed(12, 16), mesh(40, 30)],
    [mesh(30, 45), crossed(15, 10), mesh(30, 40)],
  )
  second = stages[0].driver + stages[0].driven
  third = second + stages[0].driven + stages[2].driver
  fourth = third + stages[2].driver + stages[2].driven
  expect assemble(stages, [(0, 0), (second, 0), (third, 0), (fourth, 0)]) fails Fault.overlap
  expect assemble(stages, [(0, 0), (second, 0), (third + 6, 0), (fourth + 6, 0)]).pairs.size == 3
}

test "the smaller wheel of a shared axle is on top" {
  axles = [(0, 0), (60, 0), (110, 0)]
  expect assemble([mesh(20, 40), mesh(10, 40)], axles).pairs.map(it => it.driver.level) == [0, 1]
  expect assemble([mesh(45, 15), mesh(30, 20)], axles).pairs.map(it => it.driver.level) == [0, -1]
}

test "a wheel may not cover another axle" {
  stages = [mesh(10, 10), mesh(40, 20)]
  expect assemble(stages, [(0, 0), (20, 0), (80, 0)]) fails Fault.overlap
}

test "wheels that are stages apart may not overlap, even on different levels" {
  stages = [mesh(20, 40), mesh(10, 40)]
  expect assemble(stages, [(0, 0), (60, 0), (30, 40)]) fails Fault.overlap
}

test "a belt may not run over another wheel" {
  stages = [mesh(20, 40), crossed(10, 10)]
  expect assemble(stages, [(0, 0), (60, 0), (-60, 20)]) fails Fault.overlap
  expect assemble(stages, [(0, 0), (60, 0), (60, 90)]).pairs.size == 2
}

test "a belt may not cross another belt" {
  stages = [belt(10, 20), belt(10, 20), belt(10, 10)]
  expect assemble(stages, [(0, 0), (200, 0), (150, 100), (50, -100)]) fails Fault.overlap
  expect assemble(stages, [(0, 0), (200, 0), (150, 100), (50, 100)]).pairs.size == 3
}

// With a fixed number of discs, a wheel could sit in the notch between two of them.
test "a belt may not run over a wheel, however long it is" {
  stages = [belt(10, 10), belt(18, 10)]
  expect assemble(stages, [(0, 0), (1600, 0), (each(50, 850, 1550), 0)]) fails Fault.overlap
  expect assemble(stages, [(0, 0), (1600, 0), (1550, 30)]).pairs.size == 2
}
