// A question about a machine, which the player can answer but has no time to count out.
import ./machine { Machine }
import ./ratio { Ratio }
import ./train { Stage }

// How far does the last wheel go in one turn of the crank? Or, how many turns of the crank pass
// before the marks on the last two gears meet again?
pub type Question = travel | meeting

// The dial for a travel goes this many turns each way.
pub const most_travel = 3
pub const latest_meeting = 12

// Nobody counts small teeth faster than this.
const teeth_per_second = 4

pub fn Question.answer(self, stages: [Stage]) -> Ratio {
  require stages.size > 0

  match self {
    :travel => train.travel(stages)
    :meeting => train.meeting(stages)
  }
}

pub type Puzzle { pub readonly question: Question, pub readonly machine: Machine }
  claim can_be_entered(@question, @question.answer(@machine.stages))
  claim if @question == :meeting { @machine.stages[@machine.stages.size - 1].link == :mesh }
  claim tooth_count(@machine.stages) > teeth_per_second * own_seconds(@question, @machine.stages)

// This is none if the question wouldn't be a fair one to ask of this machine.
pub fn Puzzle.of(question: Question, take machine: Machine) -> Puzzle? {
  claim (result is none) == not is_fair(question, machine.stages)
  claim if result is some(made) { made.question == question and made.machine == old machine }

  if not is_fair(question, machine.stages) { return none }
  Puzzle { question, machine }
}

// The claims are about the wheels that stand on the bench.
pub fn Puzzle.answer(self) -> Ratio {
  spec last = @machine.pairs[@machine.pairs.size - 1]
  claim if @question == :travel { result == last.driven.speed }
  claim if @question == :meeting {
    last.link == :mesh and train.is_first_meeting(last.driver.speed, last.driven.speed, result)
  }

  @question.answer(@machine.stages)
}

pub fn Puzzle.seconds(self) -> Int { own_seconds(@question, @machine.stages) }

pub spec fn Puzzle.can_be_counted_in(self, seconds: Int) -> Bool {
  tooth_count(@machine.stages) <= 4 * seconds
}

// How many seconds can be added to its own, and still leave too little time to count.
pub fn Puzzle.most_extra_seconds(self) -> Int {
  (tooth_count(@machine.stages) - 1) / teeth_per_second - @seconds()
}

pub fn is_fair(question: Question, stages: [Stage]) -> Bool {
  last = stages.last() else return false
  (question == :travel or last.link == :mesh)
    and can_be_entered(question, question.answer(stages))
    and tooth_count(stages) > teeth_per_second * own_seconds(question, stages)
}

// A travel is at least a quarter of a turn, and stops half a turn short of the dial's end, so that
// there's room to overshoot. A meeting is a whole number of turns.
fn can_be_entered(question: Question, answer: Ratio) -> Bool {
  (top, bottom) = (answer.top.abs(), answer.bottom)
  match question {
    :travel => 4 * top >= bottom and 2 * top <= (2 * most_travel - 1) * bottom
    :meeting => bottom == 1 and 2 <= answer.top <= latest_meeting
  }
}

// A round's time, before any is carried into it.
fn own_seconds(question: Question, stages: [Stage]) -> Int {
  (if question == :meeting { 11 } else { 8 }) + 4 * stages.size
}

// An idler's teeth are left out, since there's no need to count them.
fn tooth_count(stages: [Stage]) -> Int {
  var count = 0
  for i, stage in stages {
    count += stage.driven
      + (if train.follows_idler(stages, i) { -stage.driver } else { stage.driver })
  }

  count
}
