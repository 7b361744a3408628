// The slip book and its drills. They're drawn in place of the game's first screen or day book,
// which is left as it is underneath. So a drill and a shift never get in each other's way.
import widgets/dialog
import ./blame { Slip }
import ./drill { Drill, deal, last_drill }
import ./entry
import ./game
import ./kept_book
import ./keys
import ./shift { Attempt, Round }

pub type Step = asking(Round) | revealing(Attempt) | ended

pub var is_book_open = false

// A drill is drawn in place of the book. It isn't kept.
pub var drill: Drill? = none
pub var step = Step.ended
var drill_number = 0

// The guess that's being made, and how many of the drill's attempts have had their verdict shown.
pub var notches = 0
pub var judged_count = 0

pub live is_asking = @drill is not none and @step is :asking(_)

pub fn open_book() {
  kept_book.read_again()
  @drill = none
  @is_book_open = true
}

pub fn close_book() { @is_book_open = false }

pub action ask_to_clear() {
  skip if running

  is_sure = await dialog.confirm(
    "Clear the book?",
    detail: "Its guesses and drill results will be lost. Your best score and your shift will stay.",
    accept: "Clear",
    decline: "Keep it",
    is_destructive: true,
  )

  if is_sure { kept_book.clear() }
}

pub fn start_drill(slip: Slip) {
  claim never uses Storage.set

  // Any drill may come next but the last one.
  @drill_number = 1 + (@drill_number + Random.below(last_drill - 1)) % last_drill
  @drill = deal(slip, @drill_number)
  @judged_count = 0
  go_on()
}

pub fn go_on() {
  claim never uses Storage.set

  @notches = 0
  @step = if @drill?.next_round() is some(round) { :asking(round) } else { :ended }
}

pub fn set_notches(chosen: Int) { @notches = chosen }

pub fn press(event: KeyEvent) {
  claim never uses Storage.set except [kept_book.note_drill]

  if not @is_asking { return }
  move = keys.take_move(event, :travel, @notches) else return
  match move {
    :choose(chosen) => set_notches(chosen)
    :give => answer()
  }
}

pub fn answer() {
  // A drill saves nothing but its result.
  claim never uses Storage.set except [kept_book.note_drill]

  :asking(round) = @step else return
  guess = entry.guess_of(:travel, @notches) else return
  if edit @drill is some(playing) { playing.record(guess) }
  @step = :revealing(Attempt { round, guess })
  if @drill is some(played) and played.is_over() { kept_book.note_drill(played) }
}

pub fn show_verdict() { @judged_count = @drill?.attempts.size else 0 }

pub fn leave_drill() {
  claim never uses Storage.set

  @drill = none
  @is_book_open = false
  game.step_aside()
}
