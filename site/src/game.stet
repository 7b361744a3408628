// The shift that's being played.
import browser
import router
import ./best_score
import ./bookmark { Bookmark, Place }
import ./clock { Timer }
import ./kept_book
import ./kept_shift
import ./shift { BenchNumber, Shift, last_bench }
import ./step { Move, Step }

pub var shift = Shift(1, true, :at_random)

// This is none while the shift is set aside, or if there's no shift at all.
pub var step: Step? = none

pub live is_clock_running = @shift.is_timed and @step is some(:asking(_, _))

// The round's clock as it began or last ticked, and when that was.
pub var timer = Timer {}
var ticked_at = Clock.monotonic()

// The bench that a friend's link names. It's good until a timed shift on that bench is finished.
pub live invitation = bench_named(router.query("bench") else "")

fn bench_named(text: Str) -> BenchNumber? { BenchNumber.of(try text.to_int()) }

// The page's own address, without any bench.
pub fn page_address() -> Text { "{window.location.origin}{window.location.pathname}" }

pub fn start(is_timed: Bool = true) {
  @shift = match @invitation {
    some(bench) => Shift(bench, is_timed, :from_link)
    none => Shift(1 + Random.below(last_bench), is_timed, :at_random)
  }

  go_on()
}

// Takes up the kept shift where it was left.
pub fn resume() {
  give_way_to_other_tabs()
  kept = kept_shift.latest else return
  @shift = kept.shift()
  match kept.place {
    :asking(notches, ms_left) => {
      open_next(notches: notches)
      @timer.ms_left = min(@timer.ms_left, ms_left)
      if @is_clock_running and @timer.ms_left == 0 { return answer() }
    }
    :revealing => @step = :revealing(@shift.attempts[@shift.attempts.size - 1], false)
    :summary => @step = :ended
  }

  keep()
}

// Whatever moves the shift on has to call this, so that the move is saved before it's drawn. If
// another tab has the shift by now, the move comes to nothing, and this returns false.
fn keep() -> ignorable Bool {
  place: Place? = match @step {
    none => none
    some(:asking(_, notches)) => :asking(notches, clock.to_keep(@timer.ms_left))
    some(:revealing(_, _)) => :revealing
    some(:ended) => :summary
  }

  // A tab that was frozen may not have heard that another has taken the shift.
  if kept_shift.catch_up() {
    set_aside()
    return false
  }

  if best_score.record_ahead_of_shift() {
    kept_shift.save(place.map(it => Bookmark.of(@shift, it)))
  }

  true
}

// The shift belongs to the tab that last changed it.
pub fn give_way_to_other_tabs() {
  if kept_shift.catch_up() { set_aside() }
}

// Back may bring a page back just as it was left, without loading it. The shift waits there too.
task watch_for_page_hide {
  loop {
    await Window.wait_for(["pagehide"])
    if kept_shift.latest is not none { set_aside() }
  }
}

fn go_on() {
  open_next()
  keep()
}

fn open_next(notches: Int = 0) {
  @step = Step.opening(@shift.next_round(), notches: notches)
  some(:asking(round, _)) = @step else return
  seconds = @shift.seconds_for(round.puzzle)
  @timer = Timer { seconds, carried: @shift.carried_into(round.puzzle), ms_left: 1000 * seconds }
  @ticked_at = Clock.monotonic()
}

pub fn tick(gap_ms: Int) {
  @ticked_at = Clock.monotonic()
  if not @is_clock_running or gap_ms == 0 { return }
  @timer.ms_left = clock.after_tick(@timer.ms_left, gap_ms)
  if @timer.ms_left == 0 { answer() } else { keep() }
}

pub fn make(move: Move) {
  match move {
    :choose(notches) => if edit @step is some(current) and current.choose(notches) { keep() }
    :give => answer()
    :judge => if edit @step is some(current) { current.judge() }
    :go_on => go_on()
  }
}

// Gives the guess as it stands.
pub fn answer() {
  edit current = @step else return
  attempt = current.give() else return

  // The crank is turned between ticks, and by then the last spare second may not be a whole one.
  gap_ms = (Clock.monotonic() - @ticked_at).ms()
  @shift.record(attempt, ms_left: clock.after_tick(@timer.ms_left, gap_ms))
  if not keep() { return }
  if attempt.mark() is some(mark) { kept_book.enter(mark) }
  if @shift.is_over() { finish() }
}

fn finish() {
  if not @shift.is_timed { return }
  best_score.update_older_form(@shift)
  if @invitation == @shift.bench { router.replace("/") }
}

// This isn't kept, so a reload goes back to the day book.
pub fn look_back(index: Int) { @step = :revealing(@shift.attempts[index], true) }

// Throws the shift away.
pub fn leave() {
  @step = none
  keep()
}

// Stops showing the shift, and leaves what's kept of it to be gone on with.
pub fn set_aside() { @step = none }
