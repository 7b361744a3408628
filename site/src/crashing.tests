// What the first screen says outlasts a crash. test/crash.mjs kills a real browser.
import json
import test_tabs { BrowserTab, open_tab, role }
import ./bookmark { Bookmark, Place }
import ./helpers { go_on, muted_key, open_with, record_prefix, settings_key, shift_key, text_of }

with test_tabs

// Nine guesses on bench 42, and what they earn.
type Form = poor | fair | good

table guesses_in(form: Form) -> List<Int> {
  :poor => [-67, -1, -1, 12, -1, 1, 12, 1, 12]
  :fair => [-67, 125, 44, 12, -1, 1, 12, 1, 12]
  :good => [-67, -125, 150, 3, 108, -104, 3, -87, 3]
}

table total_in(form: Form) -> Int {
  :poor => 100
  :fair => 300
  :good => 552
}

fn shift_at(guesses: List<Int>, place: Place) -> Text {
  json.encode(Bookmark { bench: 42, is_timed: true, deal: :at_random, guesses, place })
}

// Goes on with a shift whose last round runs out at once. That makes no sound, so needs no
// Chromium.
fn finish_shift(tab: BrowserTab, form: Form) {
  tab.store(:unsent, shift_key, shift_at(guesses_in(form), :asking(0, 0)))
  tab.click(go_on)
}

// A crash may undo any write that isn't in `:unsent`, so this undoes all since `open_with`.
fn crash(tab: BrowserTab, settings: Str?) {
  for key in tab.stored_keys(:local) { tab.store(:local, key, none, is_heard: false) }
  tab.store(:local, settings_key, settings, is_heard: false)
  tab.reload()
}

fn check_best(tab: BrowserTab, best: Int?) {
  expect text_of(tab, ".note") == (best.map(it => "Your best is {it} of 1000.") else "")
}

type Step = finishing(Form) | starting_another | switching_sound | crashing
type Steps = List<Step> where it.size <= 5

test "whatever comes before a crash, the best score and the sound setting outlast it" (
  has_settings: Bool,
  steps: Steps,
) {
  set_time_limit(120s)
  settings: Text? = if has_settings { `{"best_total":212,"is_muted":true}` } else { none }
  tab = open_with(settings, frame_rate: 1)
  var best: Int? = if has_settings { 212 } else { none }
  var is_muted = has_settings
  for step in steps + [Step.crashing] {
    match step {
      :finishing(form) => {
        finish_shift(tab, form)
        tab.reload()
        best = max(best else 0, total_in(form))
      }
      :starting_another => {
        tab.click("Start a shift")
        tab.click("Back to the start")
      }
      :switching_sound => {
        tab.click(if is_muted { "Turn the sound on" } else { "Turn the sound off" })
        is_muted = not is_muted
      }
      :crashing => crash(tab, settings)
    }

    check_best(tab, best)
    expect tab.is_visible("Turn the sound on") == is_muted
  }
}

test "a finished shift that outlasted its best score gives it back, for good" {
  tab = open_with(each(none, some(`{"best_total":212}`)), frame_rate: 1)
  tab.store(:unsent, shift_key, shift_at(guesses_in(:good) + [0], :summary))
  check_best(tab, 552)
  tab.click("Start a shift")
  crash(tab, none)
  check_best(tab, 552)
}

test "a best score from before the page was updated outlasts a crash once it's been shown" {
  tab = open_with(`{"best_total":212}`, frame_rate: 1)
  crash(tab, none)
  check_best(tab, 212)
}

test "tabs show each other's best score and sound setting, and a worse shift lowers neither's best" {
  (first, second) = (open_with(none, frame_rate: 1), open_tab("/"))
  finish_shift(first, :good)
  first.click("Turn the sound off")
  check_best(second, 552)
  expect second.is_visible("Turn the sound on")
  finish_shift(second, :fair)
  check_best(first, 552)
  crash(second, none)
  check_best(second, 552)
}

// What a crash took comes back a moment after the page opens, but not to a key that the page has
// written by then.
test "a shift that's started just after a crash doesn't keep the best score from coming back" {
  settings = `{"best_total":212,"is_muted":true}`
  tab = open_with(settings, frame_rate: 1)
  finish_shift(tab, :good)
  taken = tab.stored_keys(:unsent).map(key => (key, tab.stored(:unsent, key)))
  for (key, _) in taken { tab.store(:unsent, key, none, is_heard: false) }
  crash(tab, settings)
  tab.click("Start a shift")
  for (key, text) in taken {
    if tab.stored(:unsent, key) is none { tab.store(:unsent, key, text) }
  }

  tab.click("Back to the start")
  check_best(tab, 552)
}

test "the highest record and today's sound setting are read, over what an older page saved" {
  tab = open_with(`{"best_total":212,"is_muted":true}`)
  for total in [96, 212, 552] {
    tab.store(:unsent, "{record_prefix}{total}", "", is_heard: false)
  }

  tab.store(:unsent, muted_key, "false", is_heard: false)
  tab.reload()
  check_best(tab, 552)
  expect tab.is_visible("Turn the sound off") and text_of(tab, ".primary") == "Start a shift"
}

test "a new best that finds no room is still shown, until the page is reloaded" {
  tab = open_with(`{"best_total":212}`)
  tab.store(:unsent, shift_key, shift_at(guesses_in(:good), :asking(0, 0)))
  tab.set_storage_full(true)
  tab.click(go_on)
  tab.click("Skip")
  tab.click("See the day book")
  expect text_of(tab, ".best") == "Your best against the clock is 552."
  expect tab.texts(role(:alert)).size == 1
  tab.reload()
  check_best(tab, 212)
}
