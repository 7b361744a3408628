// The shift that's being played, and the screen that's showing.
import browser
import router
import ./best_score
import ./bookmark { Bookmark, Place }
import ./clock { Timer }
import ./entry
import ./kept_book
import ./kept_shift
import ./keys
import ./shift { Attempt, BenchNumber, Round, Shift, last_bench }

pub type Screen = welcome | asking(Round) | revealing(Attempt) | summary

pub var screen = Screen.welcome
pub var shift = Shift(1, true, :at_random)

pub live is_clock_running = @shift.is_timed and @screen is :asking(_)

// The guess that's being made in the round that's being asked.
pub var notches = 0

// That round's clock as it began or last ticked, and when that was.
pub var timer = Timer {}
var ticked_at = Clock.monotonic()

// How many of the shift's attempts have had their verdict shown.
pub var judged_count = 0

// The bench that a friend's link names. It's good until a timed shift on that bench is finished.
pub live invitation = bench_named(router.query("bench") else "")

fn bench_named(text: Str) -> BenchNumber? { BenchNumber.of(try text.to_int()) }

// The page's own address, without any bench.
pub fn page_address() -> Text { "{window.location.origin}{window.location.pathname}" }

pub fn start(is_timed: Bool = true) {
  @shift = match @invitation {
    some(bench) => Shift(bench, is_timed, :from_link)
    none => Shift(1 + Random.below(last_bench), is_timed, :at_random)
  }

  @judged_count = 0
  go_on()
}

// Takes up the kept shift where it was left.
pub fn resume() {
  give_way_to_other_tabs()
  kept = kept_shift.latest else return
  @shift = kept.shift()
  @judged_count = @shift.attempts.size
  match kept.place {
    :asking(kept_notches, kept_ms) => {
      open_next()
      @notches = kept_notches
      @timer.ms_left = min(@timer.ms_left, kept_ms)
      if @is_clock_running and @timer.ms_left == 0 { return answer() }
    }
    :revealing => {
      @judged_count -= 1
      look_back(@judged_count)
    }
    :summary => @screen = :summary
  }

  keep()
}

// Whatever moves the shift on has to call this, so that the move is saved before it's drawn. If
// another tab has the shift by now, the move comes to nothing, and this returns false.
fn keep() -> ignorable Bool {
  place: Place? = match @screen {
    :welcome => none
    :asking(_) => :asking(@notches, clock.to_keep(@timer.ms_left))
    :revealing(_) => :revealing
    :summary => :summary
  }

  // A tab that was frozen may not have heard that another has taken the shift.
  if kept_shift.catch_up() {
    @screen = :welcome
    return false
  }

  if best_score.record_ahead_of_shift() {
    kept_shift.save(place.map(it => Bookmark.of(@shift, it)))
  }

  true
}

// The shift belongs to the tab that last changed it.
pub fn give_way_to_other_tabs() {
  if kept_shift.catch_up() { @screen = :welcome }
}

// Back may bring a page back just as it was left, without loading it. The shift waits there too.
task step_away {
  loop {
    await Window.wait_for(["pagehide"])
    if kept_shift.latest is not none { @screen = :welcome }
  }
}

pub fn go_on() {
  open_next()
  keep()
}

fn open_next() {
  @notches = 0
  if @shift.next_round() is some(round) {
    seconds = @shift.seconds_for(round.puzzle)
    @timer = Timer { seconds, carried: @shift.carried_into(round.puzzle), ms_left: 1000 * seconds }
    @ticked_at = Clock.monotonic()
    @screen = :asking(round)
  } else {
    @screen = :summary
  }
}

pub fn tick(gap_ms: Int) {
  @ticked_at = Clock.monotonic()
  if not @is_clock_running or gap_ms == 0 { return }
  @timer.ms_left = clock.after_tick(@timer.ms_left, gap_ms)
  if @timer.ms_left == 0 { answer() } else { keep() }
}

pub fn set_notches(chosen: Int) {
  if @screen is not :asking(_) { return }
  @notches = chosen
  keep()
}

pub fn press(event: KeyEvent) {
  :asking(round) = @screen else return
  move = keys.take_move(event, round.puzzle.question, @notches) else return
  match move {
    :choose(chosen) => set_notches(chosen)
    :give => answer()
  }
}

// Gives the guess as it stands.
pub fn answer() {
  :asking(round) = @screen else return
  attempt = Attempt { round, guess: entry.guess_of(round.puzzle.question, @notches) }

  // The crank is turned between ticks, and by then the last spare second may not be a whole one.
  gap_ms = (Clock.monotonic() - @ticked_at).ms()
  @shift.record(attempt, ms_left: clock.after_tick(@timer.ms_left, gap_ms))
  @screen = :revealing(attempt)
  if not keep() { return }
  if attempt.mark() is some(mark) { kept_book.enter(mark) }
  if @shift.is_over() { finish() }
}

fn finish() {
  if not @shift.is_timed { return }
  best_score.update_older_form(@shift)
  if @invitation == @shift.bench { router.replace("/") }
}

pub fn show_verdict() { @judged_count = @shift.attempts.size }

// This isn't kept, so a reload goes back to the day book.
pub fn look_back(index: Int) { @screen = :revealing(@shift.attempts[index]) }

pub fn leave() {
  @screen = :welcome
  keep()
}

// Goes to the first screen, and leaves the shift to be gone on with.
pub fn step_aside() { @screen = :welcome }
