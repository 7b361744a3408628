// The slip book: what each of the player's latest guesses counts for.
import json { Json }
import ./blame { Slip, misreadings }
import ./puzzle { Question }
import ./ratio { Ratio }
import ./scoring { is_close }
import ./topic { drill_length }
import ./train { Stage }

const guesses_kept = 50
const fewest_for_a_habit = 3

pub type Mark = right | slip(Slip) | other_miss

// Whether some misreading fits the guess, and all that fit are this slip.
pub spec fn fits_alone(question: Question, stages: [Stage], guess: Ratio, slip: Slip) -> Bool {
  (any it in misreadings(question, stages) { it.slip == slip and is_close(guess, it.outcome) })
    and every it in misreadings(question, stages) {
      it.slip == slip or not is_close(guess, it.outcome)
    }
}

pub fn mark(question: Question, stages: [Stage], guess: Ratio) -> Mark {
  require stages.size > 0
  spec is_right = is_close(guess, question.answer(stages))
  claim (result == :right) == is_right
  claim every slip: Slip {
    (result == :slip(slip)) == (not is_right and fits_alone(question, stages, guess, slip))
  }

  if is_close(guess, question.answer(stages)) { return :right }
  fitting = misreadings(question, stages).filter(it => is_close(guess, it.outcome))
  first = fitting.first() else return :other_miss
  if fitting.all(it => it.slip == first.slip) { :slip(first.slip) } else { :other_miss }
}

// How many of a drill's guesses were right.
pub type RightCount = Int where 0 <= it <= drill_length

// The oldest mark comes first. `drilled` has each slip's last finished drill.
pub type Book {
  pub readonly marks: List<Mark> = [],
  pub readonly drilled: Map<Slip, RightCount> = Map(),
}
  claim @marks.size <= guesses_kept

pub Book is Json

pub fn Book.new() -> Book { Book {} }

pub fn Book.enter(edit self, latest: Mark) {
  spec before = old @marks
  claim @marks == (if before.size < 50 { before[..] } else { before[1..] }) + [latest]
  claim identical(@drilled, old @drilled)

  if @marks.size == guesses_kept { _ = @marks.remove(0) }
  @marks.push(latest)
}

pub fn Book.note_drill(edit self, slip: Slip, right: RightCount) {
  claim @marks == old @marks
  claim every other: Slip {
    @drilled.get(other) == if other == slip { some(right) } else { (old @drilled).get(other) }
  }

  @drilled[slip] = right
}

pub fn Book.count(self, wanted: Mark) -> Int { @marks.count(it => it == wanted) }

// The commonest comes first, and ties go in the order of `Slip`.
pub fn Book.ranked(self) -> List<Slip> {
  claim result.size == 5 and every slip: Slip { result.has(slip) }
  claim every i in 1..result.size {
    (above, below) = (@count(:slip(result[i - 1])), @count(:slip(result[i])))
    above > below or above == below and Int(result[i - 1]) < Int(result[i])
  }

  Slip.all.sorted_by(slip => (-@count(:slip(slip)), Int(slip)))
}

pub fn Book.usual_slip(self) -> Slip? {
  claim every slip: Slip {
    (result == slip)
      == (@count(:slip(slip)) >= 3
        and every other: Slip { other == slip or @count(:slip(other)) < @count(:slip(slip)) })
  }

  order = @ranked()
  (most, next) = (@count(:slip(order[0])), @count(:slip(order[1])))
  if most >= fewest_for_a_habit and most > next { order[0] } else { none }
}
