// The keys that make a guess. The arrows move it, and Enter gives it.
import ./entry
import ./puzzle { Question }
import ./step { Move, Step }

// Only a round that's being asked takes keys.
pub fn move_in(step: Step, event: KeyEvent) -> Move? {
  :asking(round, notches) = step else return none
  take_move(event, round.puzzle.question, notches)
}

// A key that makes a move is kept from doing anything else.
pub fn take_move(event: KeyEvent, question: Question, notches: Int) -> Move? {
  if event.alt or event.ctrl or event.meta { return none }
  move: Move = if event.key == "Enter" {
    // The Enter that went on with a shift may still be held down.
    if notches == 0 or event.repeat { return none }
    :give
  } else {
    :choose(try entry.nudge(question, notches, event.key))
  }

  event.prevent_default()
  move
}
