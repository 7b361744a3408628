// How good a guess is. It's judged in proportion to the answer, as the eye judges sizes.
import ./ratio { Ratio }

pub const full_marks = 100

pub table Grade | title: Str {
  spot_on       | "Spot on"
  close         | "Close"
  short         | "Too few turns"
  long          | "Too many turns"
  wrong_way     | "The wrong way"
  unanswered    | "Out of time"
}

// Whether a guess is within a tenth of an answer.
pub fn is_close(guess: Ratio, answer: Ratio) -> Bool {
  spec guessed = guess.top * answer.bottom
  spec wanted = answer.top * guess.bottom
  claim result
    == (9 * wanted <= 10 * guessed <= 11 * wanted or 11 * wanted <= 10 * guessed <= 9 * wanted)

  error = guess.top * answer.bottom - answer.top * guess.bottom
  10 * error.abs() <= answer.top.abs() * guess.bottom
}

pub fn goes_same_way(guess: Ratio, answer: Ratio) -> Bool {
  guess.top > 0 and answer.top > 0 or guess.top < 0 and answer.top < 0
}

// The smaller of the two as a percentage of the larger, rounded down.
spec fn percent_of(a: Ratio, b: Ratio) -> Int {
  (left, right) = (a.top.abs() * b.bottom, b.top.abs() * a.bottom)
  if left == right { 100 } else if left < right { 100 * left / right } else { 100 * right / left }
}

// The smaller of the guess and the answer is taken as a percentage of the larger. From 95 percent
// up that earns full marks, and each percent below costs two points.
pub fn points(guess: Ratio, answer: Ratio) -> Int {
  claim 0 <= result <= full_marks
  claim if guess == answer and answer.top != 0 { result == full_marks }
  claim if result == full_marks { is_close(guess, answer) }
  claim if guess.top * answer.top <= 0 { result == 0 }
  claim if guess.top * answer.top > 0 {
    result == (2 * percent_of(guess, answer) - 90).clamp(0, 100)
  }

  if not goes_same_way(guess, answer) { return 0 }
  (guessed, wanted) = (guess.top.abs() * answer.bottom, answer.top.abs() * guess.bottom)
  percent = 100 * min(guessed, wanted) / max(guessed, wanted)
  (full_marks - 2 * (95 - percent)).clamp(0, full_marks)
}

pub fn grade(entered: Ratio?, answer: Ratio) -> Grade {
  claim (result == :unanswered) == (entered is none)

  claim if entered is some(given) { (result == :wrong_way) == (given.top * answer.top <= 0) }

  // The verdict goes by the grade, and what counts as right by `is_close`, so these have to agree.
  claim if entered is some(given) and result != :wrong_way {
    (result is :spot_on | :close) == is_close(given, answer)
      and (result == :spot_on) == (points(given, answer) == full_marks)
  }

  // Nobody is told that they went too far when they fell short, or the other way about.
  claim if entered is some(given) and result is :short | :long {
    (result == :short) == (given.top.abs() * answer.bottom < answer.top.abs() * given.bottom)
  }

  guess = entered else return :unanswered
  if not goes_same_way(guess, answer) { return :wrong_way }
  if points(guess, answer) == full_marks { return :spot_on }
  if is_close(guess, answer) { return :close }
  if guess.abs().is_at_most(answer.abs()) { :short } else { :long }
}

// What the clockmaker makes of a whole shift, by its total.
pub table rank(total: Int) -> Str {
  900..=1000 => "Master clockmaker"
  750..=899  => "Journeyman"
  500..=749  => "Bench hand"
  250..=499  => "Apprentice"
  else       => "Sweeper of the shop"
}
