test "another number deals another drill" {
  slip = each(Slip.all)
  expect deal(slip, 1).puzzles.all(it => not deal(slip, 2).puzzles.has(it))
}

test "puzzles that break a rule make no drill" {
  sound = deal(:wrong_way, 1).puzzles
  expect Drill.of(:wrong_way, sound) is not none

  var twice = copy sound
  twice[1] = twice[0]
  expect Drill.of(:wrong_way, each(twice, sound.reversed(), sound[..4].list())) is none
}

test "a machine with no shared axle can't be in a drill of missed axles" {
  var puzzles = deal(:missed_axle, 1).puzzles
  puzzles[0] = generator.generate(42, :idler)
  expect Drill.of(:missed_axle, puzzles) is none
}
