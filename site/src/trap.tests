import ./generator
import ./train { mesh }

// Each trap's stage, counted from 1, and its figure in hundredths.
fn found(stages: [Stage], slip: Slip) -> List<(Int, Int)> {
  traps(stages, slip)
    .map(it => (it.stage + 1, entry.notches_of(:travel, nearest_guess(it.outcome))))
}

test "a trap has to cost half the points" {
  stages = [mesh(36, 27), mesh(15, 45)]
  expect train.travel(stages) == Ratio(4, 9)
  expect found(stages, :missed_axle) == [(2, 80)]
  expect scoring.points(Ratio(80, 100), Ratio(4, 9)) == 20
  expect found(stages, :ignored_sizes) == [(2, 133)]
  expect scoring.points(Ratio(33, 100), Ratio(4, 9)) == 58
}

test "a stage is no trap if another kind of slip fits its figure too" {
  stages = generator.generate(42, :belt_and_gears).machine.stages
  expect found(stages, :missed_axle) == [(3, -250)]
}

test "a trap's figure is from a quarter turn to three turns" {
  expect found([mesh(16, 48)], :upside_down) == [(1, -300)]
  expect found([mesh(15, 46)], :upside_down).is_empty()
  expect found([mesh(48, 12)], :upside_down) == [(1, -25)]
  expect found([mesh(45, 11)], :upside_down).is_empty()
}

test "a trap may earn 50 points, and no more" {
  expect found([mesh(14, 20)], :ignored_sizes) == [(1, -100)]
  expect found([mesh(15, 21)], :ignored_sizes).is_empty()
}

test "half a hundredth is rounded away from zero" {
  expect nearest_guess(Ratio(-5, 8)) == Ratio(-63, 100)
  expect nearest_guess(Ratio(5, 8)) == Ratio(63, 100)
}
