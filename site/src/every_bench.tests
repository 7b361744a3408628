// Each machine that a player can be given, put through the checks that the other tests only try on
// a sample. A fault can be as rare as one machine in a thousand. And the generator tries until it
// succeeds, so only running it shows that it ends.
import ./blame { Slip }
import ./drill { last_drill }
import ./entry
import ./generator
import ./lessons { Lesson }
import ./puzzle { Puzzle }
import ./readings
import ./scene { Scene }
import ./shift { Round, last_bench }
import ./tag_spots

test "every machine of every bench keeps the rules" {
  set_time_limit(20m)
  (bench, lesson) = (each(1..=last_bench), each(Lesson.all))
  puzzle = generator.generate(bench, lesson)
  generator.check_follows_a_plan(puzzle, lesson)
  readings.check_findings(Round { topic: :lesson(lesson), puzzle })

  // Its clock is given all that a quick guess can carry into it.
  check_machine(puzzle, shift.after_first_guess(12_000).seconds_for(puzzle))
}

test "every machine of every drill keeps the rules, and holds a trap" {
  set_time_limit(20m)
  (number, slip) = (each(1..=last_drill), each(Slip.all))
  for puzzle in drill.deal(slip, number).puzzles {
    generator.check_could_be_a_shifts_travel(puzzle)
    expect not readings.traps_for(puzzle.machine.stages, slip).is_empty()
    readings.check_traps(puzzle.machine.stages, slip)
    check_machine(puzzle, puzzle.seconds())
  }
}

fn check_machine(puzzle: Puzzle, seconds: Int) {
  expect puzzle.machine.stages != generator.showpiece.machine.stages
  entry.check_full_marks_can_be_won(puzzle)

  drawn = Scene.of(puzzle)
  scene.check_shows_the_train(drawn, puzzle.machine.stages)
  scene.check_only_stages_mesh(drawn)
  for turns in [0.0, 0.013, 0.377, 1.0] { scene.check_teeth_face_gaps(drawn, turns) }
  scene.check_wheels_are_clear(drawn)
  scene.check_belts_are_clear(drawn)
  scene.check_too_many_teeth_to_count(drawn, seconds)
  match puzzle.question {
    :travel => scene.check_chalk_travels(drawn, puzzle.answer())
    :meeting => scene.check_marks_meet(drawn, puzzle.answer())
  }

  tag_spots.check_tags_hide_nothing(drawn)
}
