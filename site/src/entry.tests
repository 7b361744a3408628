import ./generator { generate }
import ./lessons { Lesson }
import ./puzzle { Puzzle }
import ./scoring

test "winding past twelve o'clock adds a turn, either way" {
  expect wind(0, -0.25) == -25 and wind(40, -0.4) == 60 and wind(90, 0.1) == 110
  expect wind(-190, -0.1) == -210 and wind(110, -0.05) == 95
}

test "the dial stops at three turns" {
  expect wind(295, 0.2) == 300 and nudge(:travel, -290, "ArrowDown") == -300
}

test "the keys choose a meeting from 1 to 12" {
  expect nudge(:meeting, 0, "ArrowLeft") == 1 and nudge(:meeting, 12, "ArrowUp") == 12
  expect nudge(:meeting, 4, "ArrowRight") == 5 and nudge(:meeting, 4, "x") is none
}

pub fn check_full_marks_can_be_won(found: Puzzle) {
  (least, most) = if found.question == :travel {
    (-dial_end, dial_end)
  } else {
    (1, latest_meeting)
  }

  guesses =
    List.filled_by(most - least + 1, i => guess_of(found.question, least + i)).filter_map(it => it)
  answer = found.answer()
  expect guesses.any(guess => scoring.points(guess, answer) == 100)
}

test "every puzzle has a guess that earns full marks" (seed: u16, lesson: Lesson) {
  check_full_marks_can_be_won(generate(seed, lesson))
}
