// The browser keeps a shift when its page goes away.
import json
import test_tabs { BrowserTab, css, open_tab, role, wait }
import ./bookmark { Bookmark }
import ./helpers {
  go_on, guess_travel, open_with, pass_rounds, pass_to_day_book, play_rounds, play_shift,
  quiet_settings, settings_key, shift_key, start_shift, text_of, total_shown,
}

with test_tabs

test "a round comes back from a reload with its points, its guess and its time" {
  tab = start_shift()
  play_rounds(tab, [-67, 125])

  // Round 3 has 21 seconds, with those that were carried over.
  tab.type("Your guess", "44")
  wait(11s)
  tab.reload()
  wait(1m)
  tab.click(go_on)
  expect text_of(tab, ".eyebrow") == "Round 3 of 10" and text_of(tab, ".score") == "200 points"
  expect text_of(tab, ".readout") == "0.44 turns clockwise"
  wait(8950ms)
  expect text_of(tab, ".countdown") == "1"
  wait(1050ms)
  expect text_of(tab, ".countdown") == ""
  wait(5s)
  expect text_of(tab, ".score") == "300 points"
}

// What the clock's dial shows, which is finer than its figure.
fn ms_on_clock(tab: BrowserTab) -> Int? {
  if tab.count(css(".countdown")) == 0 { return none }
  round = try text_of(tab, ".eyebrow").words().list()[1].to_int()
  said = text_of(tab, ".carried")
  carried = if said == "" { 0 } else { said.cut(' ').0.to_int() else panic("{said}") }
  seconds = [12, 16, 16, 15, 16, 20, 19, 24, 23, 28][round - 1] + carried
  offset = try (try tab.attribute(css(".remaining"), "stroke-dashoffset")).to_float()
  ((1.0 + offset) * F64(1000 * seconds)).round().to_int()
}

// The round, its machine, its guess, any verdict and the points, once any run is over.
fn standing(tab: BrowserTab) -> Text {
  if tab.is_visible("Skip") { tab.click("Skip") }
  frame = if tab.count(css(".bench")) == 1 { tab.attribute(css(".bench"), "viewBox") } else { none }
  "{frame else ""} {text_of(tab, ".score, .eyebrow, .carried, .readout, .verdict, .figures, .ledger")}"
}

type Absence = reloading | going_back | closing | opening_another
type Move = nudge | look(tenths: Tenths) | press_on | come_back(Absence)
type Tenths = Int where 0 <= it <= 70
type Answered = Int where 0 <= it <= 9
type Moves = List<Move> where it.size <= 12

fn come_back(tab: BrowserTab, absence: Absence) -> BrowserTab {
  match absence {
    :reloading => tab.reload()
    :going_back => {
      tab.visit("/?bench=7")
      tab.back()
    }
    :closing => {
      tab.close()
      return open_tab("/")
    }
    :opening_another => {
      tab.hide()
      return open_tab("/")
    }
  }

  tab
}

fn check_comes_back(tab: BrowserTab, absence: Absence) -> BrowserTab {
  // A round with under a second left may be over when it comes back, so it's let run out.
  if ms_on_clock(tab) is some(left) and left <= 1000 { wait(1100ms) }
  (before, had) = (standing(tab), ms_on_clock(tab))
  again = come_back(tab, absence)
  again.set_frame_rate(1)
  wait(1500ms)
  expect text_of(again, ".eyebrow") == "" and text_of(again, ".primary") == go_on
  again.click(go_on)
  expect standing(again) == before
  if had is some(most) {
    expect ms_on_clock(again) is some(left) and most - 1000 <= left <= most
  } else {
    expect ms_on_clock(again) is none
  }

  again
}

// This is much quicker than playing the earlier rounds.
fn start_part_way(is_timed: Bool, answered: Answered) -> BrowserTab {
  guesses = List.filled(answered, 3)
  kept = Bookmark { bench: 42, is_timed, deal: :from_link, guesses, place: :asking(0, 12_000) }
  tab = open_with(`{"is_muted": true}`, frame_rate: 1)
  tab.store(:unsent, shift_key, json.encode(kept))
  tab.click(go_on)
  tab
}

test "however a shift is played and interrupted, it comes back as it was" (
  is_timed: Bool,
  answered: Answered,
  moves: Moves,
) {
  set_time_limit(120s)
  var tab = start_part_way(is_timed, answered)
  for move in moves + [Move.come_back(:reloading)] {
    match move {
      :nudge => tab.press("down")
      :look(tenths) => wait(100ms * tenths + 30ms)
      :press_on => {
        if tab.is_visible("Skip") { tab.click("Skip") } else { tab.press("right") }
        if not tab.is_visible("The day book") { tab.click(css(".primary")) }
      }
      :come_back(absence) => tab = check_comes_back(tab, absence)
    }
  }
}

test "short looks between reloads add up to no more than the round's time" {
  set_time_limit(120s)
  look_ms = each(90, 500, 990, 1010, 5000)
  tab = start_shift()
  var looked_ms = 0
  while tab.count(css(".countdown")) == 1 {
    expect looked_ms < 12_000
    wait(1ms * look_ms)
    looked_ms += look_ms
    tab.reload()
    tab.click(go_on)
  }

  tab.click("Skip")
  expect text_of(tab, ".verdict") == "Out of time"
}

test "a round whose guess was in comes back to its run, with no second guess" {
  tab = start_shift()
  tab.type("Your guess", "-50")
  tab.click("Turn the crank")
  wait(1s)
  tab.reload()
  tab.press("enter")
  expect tab.is_visible("The machine runs…") and text_of(tab, ".score") == "0 points"
  tab.press("down")
  wait(5s)
  expect text_of(tab, ".verdict") == "Too few turns" and text_of(tab, ".score") == "60 points"
  expect text_of(tab, ".guessed") == "0.5 turns counterclockwise"
  tab.click("Next round")
  expect text_of(tab, ".eyebrow") == "Round 2 of 10" and text_of(tab, ".countdown") == "20"
}

test "an Enter that's held down on the first screen doesn't give the unfinished guess" {
  tab = start_shift()
  tab.press("up")
  tab.reload()
  tab.key_down("enter")
  tab.key_repeat("enter")
  tab.key_up("enter")
  expect text_of(tab, ".readout") == "0.25 turns clockwise"
}

test "the tenth round comes back to its run until the day book has been opened" {
  tab = start_shift()
  pass_rounds(tab, 9)
  guess_travel(tab, 75)
  _ = check_comes_back(tab, :reloading)
  tab.click("See the day book")
  _ = check_comes_back(tab, :reloading)
}

test "a finished shift comes back to its day book, even from a look back at a round" {
  tab = start_shift()
  play_shift(tab)
  if each(false, true) { tab.click("2. The idler") }
  tab.reload()
  expect text_of(tab, ".note") == ""
  tab.click(go_on)
  expect text_of(tab, ".eyebrow") == "Bench No. 42" and text_of(tab, ".total") == "622 of 1000"
  expect text_of(tab, ".score") == "622 points"
  expect tab.is_visible("A shift from a link sets no record.") and text_of(tab, ".best") == ""
}

test "a shift dealt at random still counts after a reload" {
  tab = start_shift()
  play_shift(tab)
  tab.click("Start another shift")
  pass_rounds(tab, 4)
  tab.reload()
  tab.click(go_on)
  pass_to_day_book(tab, rounds_left: 6)
  expect text_of(tab, ".best") == "Your best against the clock is {total_shown(tab)}."
}

test "the house button throws the kept shift away" {
  tab = start_shift()
  rounds = each(0, 1, 10)
  if rounds == 10 { play_shift(tab) } else { pass_rounds(tab, rounds) }
  tab.click("Back to the start")
  if rounds == 1 { tab.click("Leave") }
  expect text_of(tab, ".primary") == "Start a shift"
  wait(1s)
  tab.reload()
  expect text_of(tab, ".primary") == "Start a shift" and tab.is_focused("Start a shift")
}

test "starting another asks first just if the kept shift is unfinished and has a guess in" {
  set_time_limit(120s)
  (guesses, button) = (each(0, 1, 9, 10), each("Start a shift", "Practice without the clock"))
  tab = start_part_way(true, max(guesses - 1, 0))
  tab.press("up")
  if guesses > 0 { tab.press("enter") }
  tab.reload()
  tab.click(button)
  if guesses is 1 | 9 {
    expect text_of(tab, "dialog h2, dialog p") == "Leave this shift? | Its score will be lost."
    tab.click("Leave")
  }

  _ = check_comes_back(tab, :reloading)
  expect text_of(tab, ".eyebrow") == "Round 1 of 10" and text_of(tab, ".readout") == "No guess yet"
  expect (ms_on_clock(tab) is not none) == (button == "Start a shift")
}

test "staying keeps the shift that another would have replaced" {
  tab = start_part_way(true, 4)
  before = standing(tab)
  tab.visit("/?bench=7")
  tab.click("Start a shift")
  tab.click("Stay")
  tab.click(go_on)
  expect standing(tab) == before
}

test "a guess in one tab leaves no other with the round to guess again" {
  first = start_part_way(each(true, false), 2)
  second = open_tab("/")
  second.click(go_on)
  guess_travel(second, -100)
  expect text_of(first, ".eyebrow") == "" and text_of(first, ".primary") == go_on
  first.click(go_on)
  expect standing(first) == standing(second) and text_of(first, ".verdict") == "The wrong way"
}

test "tabs that take a round from each other share its one clock" {
  set_time_limit(120s)
  tabs = [start_part_way(true, 0), open_tab("/"), open_tab("/")]
  for tab in tabs { tab.set_frame_rate(1) }
  var looks = 0
  while tabs[looks % 3].count(css(".countdown")) == 1 {
    expect looks * 750 < 12_000 and tabs.count(tab => text_of(tab, ".eyebrow") != "") == 1
    wait(750ms)
    looks += 1
    tabs[looks % 3].click(go_on)
  }

  expect standing(tabs[looks % 3]).contains("Out of time")
}

type LateMove = nudging | guessing | waiting | leaving

test "a tab that missed another's guess can do nothing more with the shift" {
  tab = start_shift(address: "/")
  pass_rounds(tab, 9)
  tab.press("up")
  here = bookmark.read(tab.stored(:unsent, shift_key) else "") else panic("nothing is kept")
  finished = Bookmark { ..here, guesses: here.guesses + [1], place: :revealing }
  newer = json.encode(finished)
  tab.store(:unsent, shift_key, newer, is_heard: false)
  match each(LateMove.all) {
    :nudging => tab.press("up")
    :guessing => tab.press("enter")
    :waiting => wait(200ms)
    :leaving => {
      tab.click("Back to the start")
      tab.click("Leave")
    }
  }

  expect text_of(tab, ".primary") == go_on and tab.stored(:unsent, shift_key) == newer

  // The best is the other tab's total, and this one has noted none of its own.
  expect text_of(tab, ".note") == "Your best is {finished.shift().total()} of 1000."
  expect tab.stored(:local, settings_key) is none
}

test "a question about leaving goes when another tab takes the shift" {
  first = start_part_way(true, 2)
  first.click("Back to the start")
  expect first.is_visible("Leave this shift?")
  open_tab("/").click(go_on)
  expect not first.is_visible("Leave this shift?")
  first.click(go_on)
  expect text_of(first, ".eyebrow") == "Round 3 of 10" and not first.is_visible("Leave this shift?")
}

test "with full storage or a kept shift that can't be read, the game plays and the rest survives" {
  is_full = each(true, false)
  tab = open_with(quiet_settings)
  if is_full { tab.set_storage_full(true) } else { tab.store(:unsent, shift_key, `{"bench":`) }
  tab.visit("/?bench=42")
  expect text_of(tab, ".primary") == "Start a shift"
  tab.click("Start a shift")
  play_shift(tab)
  expect text_of(tab, ".total") == "622 of 1000" and tab.texts(role(:alert)).is_empty()
  tab.reload()
  expect text_of(tab, ".note") == "Your best is 700 of 1000."
    and tab.is_visible("Turn the sound on")
  expect tab.is_visible(go_on) == not is_full
}

test "storage that fills up part way leaves no older shift to go back to" {
  tab = start_part_way(each(true, false), 2)
  tab.set_storage_full(true)
  wait(1s)
  guess_travel(tab, -100)
  expect text_of(tab, ".verdict") == "The wrong way"
  tab.reload()
  expect text_of(tab, ".primary") == "Start a shift"
}

test "a shift is kept again once there's room, or after its text is damaged" {
  tab = start_part_way(true, 2)
  if each(true, false) { tab.set_storage_full(true) } else { tab.store(:unsent, shift_key, "?") }
  guess_travel(tab, 44)
  tab.set_storage_full(false)
  tab.click("Next round")
  _ = check_comes_back(tab, :reloading)
}
