// How far a shift or a drill has got. Both go through their rounds in the same steps.
import ./entry
import ./shift { Attempt, Round }

// `notches` is the guess that's being made. An attempt is judged once its verdict has been shown.
pub type Step =
  | asking(round: Round, notches: Int)
  | revealing(attempt: Attempt, is_judged: Bool)
  | ended

// What the player can do in a round. `judge` comes when the machine has run.
pub type Move = choose(notches: Int) | give | judge | go_on

// The next round's question, or the end if there isn't one.
pub fn Step.opening(next: Round?, notches: Int = 0) -> Step {
  if next is some(round) { :asking(round, notches) } else { :ended }
}

// Returns false if no round is being asked.
pub fn Step.choose(edit self, notches: Int) -> ignorable Bool {
  :asking(round, _) = self else return false
  self = :asking(round, notches)
  true
}

// Gives the guess as it stands. This is none if no round is being asked.
pub fn Step.give(edit self) -> Attempt? {
  :asking(round, notches) = self else return none
  attempt = Attempt { round, guess: entry.guess_of(round.puzzle.question, notches) }
  self = :revealing(attempt, false)
  attempt
}

pub fn Step.judge(edit self) {
  if self is :revealing(attempt, _) { self = :revealing(attempt, true) }
}

// The attempts whose verdicts have been shown. Only the latest can be waiting for one.
pub fn Step.judged(self, attempts: [Attempt]) -> [Attempt] {
  if self is :revealing(_, false) { attempts[..attempts.size - 1] } else { attempts }
}
