import ./train { belt, crossed, mesh }

// The ratios are -1/2, -1/3 and -5/2, so the last wheel makes -5/12 of a turn.
fn sample() -> List<Stage> { [mesh(20, 40), mesh(12, 36), crossed(30, 12)] }

fn blamed(question: Question, stages: [Stage], guess: Ratio) -> List<(Int, Slip)> {
  suspects(question, stages, guess).map(it => (it.stage, it.slip))
}

test "each slip changes a stage in its own way" {
  outcomes = Slip.all.map(slip => train.travel(misread(sample(), 1, slip)))
  expect outcomes == [Ratio(5, 12), Ratio(-15, 4), Ratio(-25, 18), Ratio(-5, 4), Ratio(5, 4)]
}

test "a guess that's right, or nearly, blames nothing" {
  expect blamed(:travel, sample(), each(Ratio(-5, 12), Ratio(-9, 20))).is_empty()
}

test "a guess that no slip comes near blames nothing" {
  expect blamed(:travel, sample(), Ratio(3)).is_empty()
}

test "a ratio that's upside down is found" {
  expect blamed(:travel, sample(), Ratio(-17, 10)) == [(0, :upside_down)]
}

test "a slip is blamed up to a tenth away from its outcome, and no further" {
  expect blamed(:travel, sample(), Ratio(-11, 12)) == [(0, :ignored_sizes)]
  expect blamed(:travel, sample(), Ratio(-12, 13)).is_empty()
}

test "the nearer of two slips comes first" {
  expect blamed(:travel, sample(), Ratio(-27, 20)) == [(1, :missed_axle), (1, :ignored_sizes)]
  expect blamed(:travel, sample(), Ratio(-51, 40)) == [(1, :ignored_sizes), (1, :missed_axle)]
}

test "a wrong direction fits every stage, and the crossed belt is suggested first" {
  expect blamed(:travel, sample(), Ratio(5, 12))
    == [(2, :wrong_way), (0, :wrong_way), (1, :wrong_way)]
}

test "a meeting is blamed on sizes, and never on a direction" {
  stages = [belt(12, 24), mesh(30, 40)]
  expect blamed(:meeting, stages, Ratio(6)) == [(1, :upside_down)]
  expect blamed(:meeting, stages, Ratio(4)) == [(0, :ignored_sizes), (0, :skipped)]
  expect blamed(:meeting, stages, Ratio(8)).is_empty()
}

test "each slip is tried at each stage" {
  tried = Set.of(misreadings(:travel, sample()).map(it => (it.stage, it.slip)))
  expect tried.size == 3 * Slip.all.size
}
