// The slip book and its drills. They're drawn in place of the game's first screen or day book,
// which is left as it is underneath. So a drill and a shift never get in each other's way.
import widgets/dialog
import ./blame { Slip }
import ./drill { Drill, deal, last_drill }
import ./game
import ./kept_book
import ./step { Move, Step }

// A drill takes the book's place. It isn't kept.
pub type Desk = closed | book | drill(Drill, Step)

pub var desk = Desk.closed
var drill_number = 0

pub fn open_book() {
  kept_book.read_again()
  @desk = :book
}

pub fn close_book() { @desk = :closed }

pub action ask_to_clear() {
  skip if running

  is_sure = await dialog.confirm(
    "Clear the book?",
    detail: "Its guesses and drill results will be lost. Your best score and your shift will stay.",
    accept: "Clear",
    decline: "Keep it",
    is_destructive: true,
  )

  if is_sure { kept_book.clear() }
}

pub fn start_drill(slip: Slip) {
  claim never uses Storage.set

  // Any drill may come next but the last one.
  @drill_number = 1 + (@drill_number + Random.below(last_drill - 1)) % last_drill
  dealt = deal(slip, @drill_number)
  @desk = :drill(dealt, Step.opening(dealt.next_round()))
}

pub fn make(move: Move) {
  // A drill saves nothing but its result.
  claim never uses Storage.set except [kept_book.note_drill]

  match move {
    :choose(notches) => if edit @desk is :drill(_, step) { step.choose(notches) }
    :give => answer()
    :judge => if edit @desk is :drill(_, step) { step.judge() }
    :go_on => go_on()
  }
}

fn go_on() {
  claim never uses Storage.set

  if edit @desk is :drill(drill, step) { step = Step.opening(drill.next_round()) }
}

// A drill has no clock, so its rounds can't end without a guess.
fn answer() {
  claim never uses Storage.set except [kept_book.note_drill]

  :drill(drill, step) = @desk else return
  var (played, next) = (copy drill, copy step)
  played.record(next.give()?.guess else return)
  @desk = :drill(played, next)
  if played.is_over() { kept_book.note_drill(played) }
}

pub fn leave_drill() {
  claim never uses Storage.set

  @desk = :closed
  game.set_aside()
}
