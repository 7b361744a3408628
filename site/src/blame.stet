// Which stage the player may have misread. Each stage is misread on purpose, in each of the usual
// ways, and the question is answered again for the train that results.
import ./puzzle { Question }
import ./ratio { Ratio }
import ./scoring { is_close }
import ./train { Stage }

// Where several slips explain a guess equally well, the earliest here is suggested.
pub type Slip = wrong_way | upside_down | missed_axle | ignored_sizes | skipped

// A misreading of one stage, and the answer that it leads to.
pub data Suspect { stage: Int, slip: Slip, outcome: Ratio }

// The train as the player would have seen it, had they made this slip at one stage.
fn misread(stages: [Stage], index: Int, slip: Slip) -> List<Stage> {
  require 0 <= index < stages.size
  claim result.size == stages.size
  claim every i in 0..stages.size { i == index or result[i] == stages[i] }

  stage = stages[index]
  var seen: List<Stage> = stages
  seen[index] = match slip {
    :wrong_way => Stage {
      ..stage,
      link: if stage.link == :open_belt { :crossed_belt } else { :open_belt },
    }
    :upside_down => Stage { ..stage, driver: stage.driven, driven: stage.driver }
    :missed_axle => if index == 0 {
      stage
    } else {
      Stage { ..stage, driver: stages[index - 1].driven }
    }
    :ignored_sizes => Stage { ..stage, driven: stage.driver }
    :skipped => Stage { ..stage, link: :open_belt, driven: stage.driver }
  }

  seen
}

// Each slip at each stage.
fn misreadings(question: Question, stages: [Stage]) -> List<Suspect> {
  claim every it in result {
    0 <= it.stage < stages.size
      and it.outcome == question.answer(misread(stages, it.stage, it.slip))
  }

  var all = List<Suspect>()
  for index in 0..stages.size {
    for slip in Slip.all {
      all.push(Suspect {
        stage: index,
        slip,
        outcome: question.answer(misread(stages, index, slip)),
      })
    }
  }

  all
}

// The misreadings that come close to the guess, with the likeliest first.
pub fn suspects(question: Question, stages: [Stage], guess: Ratio) -> List<Suspect> {
  require stages.size > 0
  spec answer = question.answer(stages)
  claim every it in result {
    0 <= it.stage < stages.size
      and it.outcome == question.answer(misread(stages, it.stage, it.slip))
      and is_close(guess, it.outcome)
  }

  claim every it in misreadings(question, stages) {
    is_close(guess, answer) or not is_close(guess, it.outcome) or result.has(it)
  }

  // Nobody is told off for a good guess, or for a slip that would have made no difference.
  claim if is_close(guess, answer) { result.is_empty() }
  claim every it in result { it.outcome != answer }

  if is_close(guess, question.answer(stages)) { return [] }
  var found = misreadings(question, stages).filter(it => is_close(guess, it.outcome))
  found.sort_by(it => (miss(guess, it.outcome), Int(it.slip), plainness(stages[it.stage])))
  found
}

// How far a guess is from an outcome, in thousandths of that outcome.
fn miss(guess: Ratio, outcome: Ratio) -> Int {
  error = guess.top * outcome.bottom - outcome.top * guess.bottom
  1000 * error.abs() / (outcome.top.abs() * guess.bottom)
}

// A wrong direction fits every stage alike, so the one that's easiest to get wrong goes first.
fn plainness(stage: Stage) -> Int {
  match stage.link {
    :crossed_belt => 0
    :open_belt => 1
    :mesh => 2
  }
}
