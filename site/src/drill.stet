// Five travels, each with a trap for the one slip that's being worked on.
import random
import ./blame { Slip }
import ./book { RightCount }
import ./generator
import ./lessons { Lesson }
import ./puzzle { Puzzle }
import ./ratio { Ratio }
import ./shift { Attempt, Round }
import ./topic { drill_length }
import ./trap

const stage_counts: List<Int> = [2, 2, 3, 3, 4]

// Like benches, drills are numbered, so that each one that can be dealt can be tested.
pub const last_drill = 9999

pub type Drill {
  pub readonly slip: Slip,
  pub readonly puzzles: List<Puzzle>,
  pub readonly attempts: List<Attempt> = [],
}
  claim @puzzles.size == 5
  claim every i, it in @puzzles {
    it.question == :travel and it.machine.stages.size == [2, 2, 3, 3, 4][i]
  }
  claim every it in @puzzles { not trap.traps(it.machine.stages, @slip).is_empty() }
  claim every later in 0..5 {
    every earlier in 0..later {
      @puzzles[earlier].machine.stages != @puzzles[later].machine.stages
    }
  }
  claim (any it in @puzzles { it.answer().top > 0 }) and any it in @puzzles { it.answer().top < 0 }
  claim @puzzles.count(has_belt) >= 2
  claim @attempts.size <= 5
  claim every i, it in @attempts { it.round.puzzle == @puzzles[i] }

fn has_belt(puzzle: Puzzle) -> Bool { puzzle.machine.stages.any(stage => stage.link != :mesh) }

// This is none unless the puzzles make a drill for this slip.
fn Drill.of(slip: Slip, take puzzles: List<Puzzle>) -> Drill? {
  if puzzles.size != drill_length { return none }
  for i, it in puzzles {
    stages = it.machine.stages
    if it.question != :travel or stages.size != stage_counts[i] { return none }
    if trap.traps(stages, slip).is_empty() { return none }
    if puzzles[..i].any(earlier => earlier.machine.stages == stages) { return none }
  }

  goes_both_ways = puzzles.any(it => it.answer().top > 0) and puzzles.any(it => it.answer().top < 0)
  if goes_both_ways and puzzles.count(has_belt) >= 2 { Drill { slip, puzzles } } else { none }
}

pub fn deal(slip: Slip, number: Int) -> Drill {
  claim result.slip == slip

  // The first streams of each number are its bench's.
  var rng = random.stream(number, Lesson.all.size + Int(slip))
  loop {
    var puzzles = List<Puzzle>()
    for count in stage_counts { puzzles.push(generator.with_trap(edit rng, count, slip)) }
    if Drill.of(slip, puzzles) is some(dealt) { return dealt }
  }
}

pub fn Drill.is_over(self) -> Bool { @attempts.size == drill_length }

pub fn Drill.next_round(self) -> Round? {
  Round { topic: :drill(@slip, @attempts.size), puzzle: try @puzzles.get(@attempts.size) }
}

pub fn Drill.record(edit self, guess: Ratio) {
  round = @next_round() else return
  @attempts.push(Attempt { round, guess })
}

pub fn Drill.catches(self, attempt: Attempt) -> Bool { attempt.mark() == some(:slip(@slip)) }
pub fn Drill.caught_count(self) -> Int { @attempts.count(it => @catches(it)) }
pub fn Drill.right_count(self) -> RightCount { @attempts.count(it => it.is_right()) }
