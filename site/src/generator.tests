test "a seed always gives the same puzzle, and another seed gives another" {
  expect generate(7, :masterpiece) == generate(7, :masterpiece)
  expect generate(7, :masterpiece) != generate(8, :masterpiece)
}

fn pieces_of(found: Puzzle) -> List<Piece> {
  stages = found.machine.stages
  List.filled_by(stages.size, i => match stages[i].link {
    :mesh => if train.follows_idler(stages, i) { Piece.idler } else { Piece.gears }
    :open_belt => Piece.belt
    :crossed_belt => Piece.crossed
  })
}

pub fn check_follows_a_plan(found: Puzzle, lesson: Lesson) {
  expect found.question == lesson.question and lesson.plans().has(pieces_of(found))
}

pub fn check_could_be_a_shifts_travel(found: Puzzle) {
  expect found.question == :travel and is_readable(found.machine.stages)
  expect Lesson.all.any(
    lesson => lesson.question == :travel and lesson.plans().has(pieces_of(found))
  )
}

test "each puzzle follows one of its lesson's plans" (seed: u16, lesson: Lesson) {
  check_follows_a_plan(generate(seed, lesson), lesson)
}

test "the later travels go both ways" {
  lesson = each(Lesson.crossed_belt, Lesson.belt_and_gears, Lesson.long_train, Lesson.masterpiece)
  answers = List.filled_by(12, seed => generate(seed, lesson).answer())
  expect answers.any(answer => answer.top > 0) and answers.any(answer => answer.top < 0)
}
