// A plain model of what the player is told. It pairs each sentence with the sum that the sentence
// describes, and shares no code with blame.stet, book.stet, finding.stet, train.stet or trap.stet.
import ./blame { Slip }
import ./book { Mark }
import ./entry { dial_end }
import ./finding
import ./generator { generate }
import ./lessons { Lesson }
import ./puzzle { Question, latest_meeting }
import ./ratio { Ratio }
import ./scoring
import ./shift { Attempt, Round }
import ./train { Stage }
import ./trap
import ./wording { amount, fraction }

data Reading { stage_number: Int, slip: Slip, words: Text, outcome: Ratio }

// Each step is a stage's two tooth counts, of which the first is negative if it reverses.
fn answer_for(question: Question, steps: [(Int, Int)]) -> Ratio {
  var top = 1, bottom = 1
  for (driver, driven) in steps[..steps.size - 1] {
    top *= driver
    bottom *= driven
  }

  (driver, driven) = steps[steps.size - 1]
  match question {
    :travel => Ratio(top * driver, bottom * driven)
    :meeting => Ratio(driven / driven.gcd(driver) * bottom, top.abs())
  }
}

fn sign_of(stage: Stage) -> Int {
  if stage.link == :open_belt { 1 } else { -1 }
}

fn steps_of(stages: [Stage]) -> List<(Int, Int)> {
  stages.map(stage => (sign_of(stage) * stage.driver, Int(stage.driven)))
}

// Each thing that the player might be told of a stage, and the step that they'd have taken it for.
fn slips_at(stages: [Stage], index: Int) -> List<(Slip, Text, (Int, Int))> {
  stage = stages[index]
  (sign, driver, driven) = (sign_of(stage), Int(stage.driver), Int(stage.driven))
  place = "stage {index + 1}"
  direction = match stage.link {
    :mesh => "missed that the gears of {place} turn opposite ways"
    :crossed_belt => "read the crossed belt of {place} as an open one"
    :open_belt => "taken the open belt of {place} to reverse the motion"
  }

  ratios = "×{fraction(Ratio(driver, driven))} as ×{fraction(Ratio(driven, driver))}"
  var slips: List<(Slip, Text, (Int, Int))> = [
    (:wrong_way, direction, (-sign * driver, driven)),
    (:upside_down, "reversed the ratio of {place}, reading {ratios}", (sign * driven, driver)),
    (:ignored_sizes, "overlooked that the wheels of {place} differ in size", (sign, 1)),
    (:skipped, "overlooked {place} altogether", (1, 1)),
  ]
  if index > 0 {
    before = stages[index - 1].driven
    wheels = "a wheel of {driver} teeth takes over from one of {before}"
    slips.push(
      (
        :missed_axle,
        "overlooked the shared axle at {place}, where {wheels}",
        (sign * before, driven),
      )
    )
  }

  slips
}

fn readings_of(question: Question, stages: [Stage]) -> List<Reading> {
  var readings = List<Reading>()
  for index in 0..stages.size {
    for (slip, words, step) in slips_at(stages, index) {
      var steps = steps_of(stages)
      steps[index] = step
      readings.push(Reading {
        stage_number: index + 1,
        slip,
        words,
        outcome: answer_for(question, steps),
      })
    }
  }

  readings
}

fn is_within_a_tenth(guess: Ratio, outcome: Ratio) -> Bool {
  share = Ratio(guess.top * outcome.bottom * outcome.top, guess.bottom * outcome.top * outcome.top)
  Ratio(9, 10).is_at_most(share) and share.is_at_most(Ratio(11, 10))
}

fn mark_for(answer: Ratio, readings: [Reading], guess: Ratio) -> Mark {
  if is_within_a_tenth(guess, answer) { return :right }
  kinds = Slip.all.filter(slip => {
    readings.any(it => it.slip == slip and is_within_a_tenth(guess, it.outcome))
  })

  if kinds.size == 1 { :slip(kinds[0]) } else { :other_miss }
}

fn check_finding(round: Round, readings: [Reading], notches: Int) {
  question = round.puzzle.question
  guess = entry.guess_of(question, notches) else return
  expect book.mark(question, round.puzzle.machine.stages, guess)
    == mark_for(round.puzzle.answer(), readings, guess)
  told = finding.explain(Attempt { round, guess })
  expect (told is none) == is_within_a_tenth(guess, round.puzzle.answer())
  text = told else return

  fitting = readings.filter(it => is_within_a_tenth(guess, it.outcome))
  expect text.starts_with("No single misread stage") == fitting.is_empty()
  if fitting.is_empty() { return }

  (sentence, rest) = text.cut_text(". Read that way, it comes to ")
  named = fitting.first_where(it => sentence == "You may have {it.words}")
    else panic("{text} That doesn't fit a guess of {amount(question, guess)}.")
  (figure, others) = (rest else "").cut_text(" Misreading stage ")
  expect figure == "{amount(question, named.outcome)}."
  for number in 1..=round.puzzle.machine.stages.size {
    also_fits = number != named.stage_number and fitting.any(it => it.stage_number == number)
    expect (others else "").contains("{number}") == also_fits
  }
}

fn notches_for(question: Question, outcome: Ratio) -> Int {
  match question {
    :travel => (100 * outcome.top / outcome.bottom).clamp(-dial_end, dial_end)
    :meeting => (outcome.top / outcome.bottom).clamp(1, latest_meeting)
  }
}

// Checks the round's answer, and then guesses as someone would who had made each slip.
pub fn check_findings(round: Round) {
  (question, stages) = (round.puzzle.question, round.puzzle.machine.stages)
  expect round.puzzle.answer() == answer_for(question, steps_of(stages))
  readings = readings_of(question, stages)
  for notches in Set.of(readings.map(it => notches_for(question, it.outcome))) {
    check_finding(round, readings, notches)
  }
}

test "whatever the guess, the words describe a misreading that fits it, and the mark is right" (
  seed: u16,
  lesson: Lesson,
) {
  round = Round { topic: :lesson(lesson), puzzle: generate(seed, lesson) }
  readings = readings_of(lesson.question, round.puzzle.machine.stages)
  (least, most) = if lesson.question == :travel {
    (-dial_end, dial_end)
  } else {
    (1, latest_meeting)
  }

  for notches in least..=most { check_finding(round, readings, notches) }
}

// Each trap's stage number, and its figure in hundredths.
pub fn traps_for(stages: [Stage], slip: Slip) -> List<(Int, Int)> {
  (answer, readings) = (answer_for(:travel, steps_of(stages)), readings_of(:travel, stages))
  var found = List<(Int, Int)>()
  for it in readings {
    exact = F64(100 * it.outcome.top) / F64(it.outcome.bottom)
    if it.slip != slip or not 25.0 <= exact.abs() <= 300.0 { continue }
    hundredths = exact.round().to_int() else panic("it's on the dial")
    guess = Ratio(hundredths, 100)
    if scoring.points(guess, answer) <= 50 and mark_for(answer, readings, guess) == :slip(slip) {
      found.push((it.stage_number, hundredths))
    }
  }

  found
}

// The figure is compared as the player reads it.
pub fn check_traps(stages: [Stage], slip: Slip) {
  expect trap.traps(stages, slip).map(it => (it.stage + 1, amount(:travel, it.outcome)))
    == traps_for(stages, slip).map(it => (it.0, amount(:travel, Ratio(it.1, 100))))
}

test "every trap is found, and nothing else is" (seed: u16, lesson: Lesson, slip: Slip) {
  check_traps(generate(seed, lesson).machine.stages, slip)
}
