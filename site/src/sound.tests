import test_tabs { BrowserTab, css, open_tab, wait }
import ./helpers { pass_rounds, pass_to_day_book, shift_key, start_drill, text_of }

// Each note that's been played, and when it begins.
data Note { frequency: F64, begins: Moment }
shared type Listener { notes: List<Note> = [] }

Listener is Speaker {
  fn play(edit self, frequency: F64, _volume: F64, _seconds: F64) {
    @notes.push(Note { frequency, begins: Clock.now() })
  }
}

with test_tabs, Speaker = Listener {}

const click = 1900.0
const clock_tick = 950.0
const spot_on_bell = [659.3, 830.6, 987.8, 1318.5]
const falling_bell = [329.6, 246.9]

fn notes_from(start: Moment) -> List<F64> {
  Speaker.notes.filter(note => note.begins >= start).map(note => note.frequency)
}

fn turn_crank(tab: BrowserTab, hundredths: Int) {
  tab.type("Your guess", "{hundredths}")
  wait(100ms)
  tab.click("Turn the crank")
}

test "a run that's watched to its end ratchets, and rings its bell once" {
  tab = open_tab("/?bench=42")
  tab.click("Start a shift")
  turn_crank(tab, -67)
  start = Clock.now()
  wait(5s)
  expect notes_from(start) == List.filled(36, click) + spot_on_bell

  again = Clock.now()
  tab.click("Run again")
  wait(5s)
  expect notes_from(again) == List.filled(36, click)
}

test "each verdict has its bell, and nothing is played with the sound off" {
  is_off = each(false, true)
  (guess, verdict, points, tune) = each(
    (-73, "Close", 92, [659.3, 987.8].list()),
    (-50, "Too few turns", 60, [493.9].list()),
    (-100, "Too many turns", 42, [493.9].list()),
    (67, "The wrong way", 0, falling_bell.list()),
  )

  tab = open_tab("/?bench=42")
  if is_off { tab.click("Turn the sound off") }
  tab.click("Start a shift")
  start = Clock.now()
  turn_crank(tab, guess)
  wait(5s)
  expect text_of(tab, ".verdict, .points") == "{verdict} | +{points} points"

  // The dial clicks once, and the run 36 times.
  expect notes_from(start) == if is_off { [] } else { List.filled(37, click) + tune }
}

test "a round that's left alone ticks through its last five seconds, and ends on falling notes" {
  tab = open_tab("/?bench=42")
  tab.click("Start a shift")
  start = Clock.now()
  wait(50ms)
  for seconds in reverse 1..=12 {
    expect text_of(tab, ".countdown") == "{seconds}"
    expect notes_from(start) == List.filled(max(6 - seconds, 0), clock_tick)
    wait(1s)
  }

  wait(5s)
  expect notes_from(start) == List.filled(5, clock_tick) + List.filled(36, click) + falling_bell
  expect text_of(tab, ".verdict") == "Out of time"
  expect tab.texts(css(".figures > *"))[..2] == ["You said", "nothing"]
  expect text_of(tab, ".finding") == "The time ran out before you'd made a guess."
}

test "the round after a run that was cut short is silent until its dial is moved" {
  tab = open_tab("/?bench=42")
  tab.click("Start a shift")
  turn_crank(tab, -67)
  wait(5s)
  tab.click("Run again")
  tab.click("Next round")
  start = Clock.now()
  wait(5s)
  expect text_of(tab, ".eyebrow") == "Round 2 of 10" and notes_from(start) == []
  tab.press("up")
  expect notes_from(start) == [click]
}

test "a drill that's left as its machine runs makes no more sound" {
  tab = open_tab("/")
  tab.set_frame_rate(10)
  start_drill(tab, :wrong_way)
  turn_crank(tab, 50)
  tab.click("Back to the start")
  start = Clock.now()
  wait(10s)
  expect notes_from(start) == []
}

type Setting = shift | last_round | looking_back | drill
type Phase = first_run | bell_struck | running_again
type Exit = onward | house | other_tab

fn show_run(tab: BrowserTab, setting: Setting) {
  if setting == :drill {
    start_drill(tab, :wrong_way)
  } else {
    tab.click("Practice without the clock")
  }

  if setting == :last_round { pass_rounds(tab, 9) }
  if setting != :looking_back { return turn_crank(tab, -67) }
  pass_to_day_book(tab)
  tab.click("1. Two wheels")
}

fn take_exit(tab: BrowserTab, exit: Exit) {
  match exit {
    :onward => tab.click(css("#onward"))
    :house => {
      tab.click("Back to the start")
      if tab.is_visible("Leave this shift?") { tab.click("Leave") }
    }
    :other_tab => tab.store(:unsent, shift_key, none)
  }
}

test "however and whenever a run's screen goes, no note begins afterward" {
  set_time_limit(120s)
  (setting, phase, exit) = (each(Setting.all), each(Phase.all), each(Exit.all))

  // There's no way onward before the verdict, and another tab doesn't interrupt a drill.
  if (phase, exit) == (:first_run, :onward) or (setting, exit) == (:drill, :other_tab) { return }
  tab = open_tab("/?bench=42")
  tab.set_frame_rate(5)
  show_run(tab, setting)
  shown_at = Clock.now()
  if phase != :first_run { tab.click("Skip") }
  if phase == :running_again { tab.click("Run again") }
  wait(if phase == :bell_struck { 50ms } else { 1050ms })
  expect notes_from(shown_at) != []

  take_exit(tab, exit)
  left_at = Clock.now()
  wait(6s)
  expect tab.count(css(".by-hand")) == 0 and notes_from(left_at) == []
}
