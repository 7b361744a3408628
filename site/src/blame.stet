// Which stage the player may have misread. Each stage is misread on purpose, in each of the usual
// ways, and the question is answered again for the train that results.
import ./puzzle { Question }
import ./ratio { Ratio }
import ./scoring { is_close }
import ./train { Stage }

// Where several slips explain a guess equally well, or are equally common, the earliest here leads.
pub table Slip  | title: Str        | advice: Str {
  wrong_way     | "Wrong direction" | "Count the reversals first: one for each mesh, and one for each crossed belt."
  upside_down   | "Reversed ratio"  | "Ask which wheel drives, since small driving large always slows things down."
  missed_axle   | "Missed axle"     | "Where two wheels share an axle, carry on from the one that drives the next."
  ignored_sizes | "Sizes ignored"   | "Compare the two wheels of every pair, since the smaller always turns further."
  skipped       | "Stage skipped"   | "Follow the motion from the crank to the chalk, one pair of wheels at a time."
}

// A misreading of one stage, and the answer that it leads to.
pub data Suspect { stage: Int, slip: Slip, outcome: Ratio }

spec fn reverses(stage: Stage) -> Bool { stage.link != :open_belt }

// Whether `seen` is the stage at `index` with this slip made, and no other. It follows the words
// that finding.stet tells the player.
spec fn is_as_told(stages: [Stage], index: Int, slip: Slip, seen: Stage) -> Bool {
  real = stages[index]
  keeps_direction = reverses(seen) == reverses(real)
  match slip {
    // "missed that the gears turn opposite ways", or the like for a belt
    :wrong_way => not keeps_direction and seen.driver == real.driver and seen.driven == real.driven
    // "reversed the ratio"
    :upside_down => keeps_direction and seen.driver == real.driven and seen.driven == real.driver
    // "overlooked the shared axle, where a wheel of 15 teeth takes over from one of 27"
    :missed_axle => keeps_direction
      and seen.driven == real.driven
      and seen.driver == (if index == 0 { real.driver } else { stages[index - 1].driven })
    // "overlooked that the wheels differ in size"
    :ignored_sizes => keeps_direction and seen.driver == seen.driven
    // "overlooked it altogether"
    :skipped => not reverses(seen) and seen.driver == seen.driven
  }
}

// Whether the stage has the very thing that the player is said to have missed.
spec fn is_there_to_miss(stages: [Stage], index: Int, slip: Slip) -> Bool {
  match slip {
    :upside_down | :ignored_sizes => stages[index].driver != stages[index].driven
    :missed_axle => index > 0 and stages[index].driver != stages[index - 1].driven
    :wrong_way | :skipped => true
  }
}

// Whether making the suspect's slip at its stage, and reading the rest rightly, gives its outcome.
pub spec fn accounts_for(question: Question, stages: [Stage], suspect: Suspect) -> Bool {
  Suspect { stage, slip, outcome } = suspect
  if not 0 <= stage < stages.size { return false }
  seen = misread(stages, stage, slip)
  seen == stages.with_item_at(stage, seen[stage])
    and is_as_told(stages, stage, slip, seen[stage])
    and is_there_to_miss(stages, stage, slip)
    and outcome == question.answer(seen)
}

// The train as the player would have seen it, had they made this slip at one stage.
fn misread(stages: [Stage], index: Int, slip: Slip) -> List<Stage> {
  require 0 <= index < stages.size
  claim result.size == stages.size
  claim every i in 0..stages.size { i == index or result[i] == stages[i] }
  claim is_as_told(stages, index, slip, result[index])
  claim if not is_there_to_miss(stages, index, slip) { result == stages }

  stage = stages[index]
  var seen: List<Stage> = stages
  seen[index] = match slip {
    :wrong_way => Stage {
      ..stage,
      link: if stage.link == :open_belt { :crossed_belt } else { :open_belt },
    }
    :upside_down => Stage { ..stage, driver: stage.driven, driven: stage.driver }
    :missed_axle => if index == 0 {
      stage
    } else {
      Stage { ..stage, driver: stages[index - 1].driven }
    }
    :ignored_sizes => Stage { ..stage, driven: stage.driver }
    :skipped => Stage { ..stage, link: :open_belt, driven: stage.driver }
  }

  seen
}

// Each slip at each stage.
pub fn misreadings(question: Question, stages: [Stage]) -> List<Suspect> {
  claim every it in result {
    0 <= it.stage < stages.size
      and it.outcome == question.answer(misread(stages, it.stage, it.slip))
  }

  claim every it in result {
    it.outcome == question.answer(stages) or accounts_for(question, stages, it)
  }

  claim every index in 0..stages.size {
    every slip: Slip {
      any it in result { it.stage == index and it.slip == slip }
    }
  }

  var all = List<Suspect>()
  for index in 0..stages.size {
    for slip in Slip.all {
      all.push(Suspect {
        stage: index,
        slip,
        outcome: question.answer(misread(stages, index, slip)),
      })
    }
  }

  all
}

// The misreadings that come close to the guess, with the likeliest first.
pub fn suspects(question: Question, stages: [Stage], guess: Ratio) -> List<Suspect> {
  require stages.size > 0
  spec answer = question.answer(stages)
  claim every it in result {
    accounts_for(question, stages, it) and is_close(guess, it.outcome)
  }

  claim every it in result { miss(guess, result[0].outcome) <= miss(guess, it.outcome) }

  claim every it in misreadings(question, stages) {
    is_close(guess, answer) or not is_close(guess, it.outcome) or result.has(it)
  }

  // Nobody is told off for a good guess, or for a slip that would have made no difference.
  claim if is_close(guess, answer) { result.is_empty() }
  claim every it in result { it.outcome != answer }

  if is_close(guess, question.answer(stages)) { return [] }
  var found = misreadings(question, stages).filter(it => is_close(guess, it.outcome))
  found.sort_by(it => (miss(guess, it.outcome), Int(it.slip), plainness(stages[it.stage])))
  found
}

// How far a guess is from an outcome, in thousandths of that outcome.
fn miss(guess: Ratio, outcome: Ratio) -> Int {
  spec apart = 1000 * (guess.top * outcome.bottom - outcome.top * guess.bottom).abs()
  spec whole = outcome.top.abs() * guess.bottom
  claim result * whole <= apart < (result + 1) * whole

  error = guess.top * outcome.bottom - outcome.top * guess.bottom
  1000 * error.abs() / (outcome.top.abs() * guess.bottom)
}

// A wrong direction fits every stage alike, so the one that's easiest to get wrong goes first.
fn plainness(stage: Stage) -> Int {
  match stage.link {
    :crossed_belt => 0
    :open_belt => 1
    :mesh => 2
  }
}
