import ./finding
import ./readings
import ./shift { Shift }
import ./wording

test "another number deals another drill" {
  slip = each(Slip.all)
  expect deal(slip, 1).puzzles.all(it => not deal(slip, 2).puzzles.has(it))
}

test "puzzles that break a rule make no drill" {
  sound = deal(:wrong_way, 1).puzzles
  expect Drill.of(:wrong_way, sound) is not none

  var twice = copy sound
  twice[1] = twice[0]
  expect Drill.of(:wrong_way, each(twice, sound.reversed(), sound[..4].list())) is none
}

test "a machine with no shared axle can't be in a drill of missed axles" {
  var puzzles = deal(:missed_axle, 1).puzzles
  puzzles[0] = generator.generate(42, :idler)
  expect Drill.of(:missed_axle, puzzles) is none
}

test "a trap's figure is caught, the answer is right, and a wild guess is neither" (
  slip: Slip,
  number: u16,
) {
  var drill = deal(slip, number)
  for i, puzzle in copy drill.puzzles {
    expect drill.next_round()?.puzzle == puzzle and not drill.is_over()
    (stage, hundredths) = readings.traps_for(puzzle.machine.stages, slip)[0]
    figure = Ratio(hundredths, 100)
    drill.record([figure, puzzle.answer(), figure, Ratio(1000), figure][i])
    told = finding.about_trap(drill, drill.attempts[i])
    if i % 2 == 0 {
      expect told.starts_with("Caught.")
    } else {
      expect told.starts_with(if i == 1 { "Not caught. There was" } else { "There was" })
      expect told.ends_with(
        "stage {stage}, where this slip gives {wording.amount(:travel, figure)}."
      )
    }
  }

  // There's no sixth round to guess.
  drill.record(Ratio(1))
  expect drill.is_over() and drill.caught_count() == 3 and drill.right_count() == 1
}

test "a shift takes no round of a drill" {
  var played = Shift(42, true, :at_random)
  round = deal(:skipped, 1).next_round() else panic("a drill has five rounds")
  played.record(Attempt { round, guess: Ratio(1) })
  expect played.attempts.is_empty()
}
