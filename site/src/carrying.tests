// Spare seconds are carried into the next round. These tests play bench 62, whose rounds have 12,
// 16, 16, 15, 16, 20, 19, 24, 23 and 28 seconds of their own, and teeth enough for five more.
import test_tabs { BrowserTab, css, open_tab, wait }
import ./helpers {
  go_on, guess_meeting, guess_travel, pass_rounds, play_rounds, shift_key, start_drill, start_shift,
  text_of,
}

with test_tabs

const five_carried = "5 seconds carried over"

// This stops at the guess's run.
fn guess_first_round_after(time: Duration) -> BrowserTab {
  tab = start_shift(address: "/?bench=62")
  check_begins_with(tab, 12, "")
  wait(time)
  tab.type("Your guess", "-167")
  tab.click("Turn the crank")
  tab
}

fn next_round(tab: BrowserTab) {
  if tab.is_visible("Skip") { tab.click("Skip") }
  tab.click("Next round")
}

fn check_begins_with(tab: BrowserTab, seconds: Int, words: Str) {
  expect text_of(tab, ".countdown") == "{seconds}" and text_of(tab, ".carried") == words
  expect tab.screen().contains("carried") == (words != "")

  // The clock's dial is full.
  expect tab.attribute(css(".remaining"), "stroke-dashoffset")?.to_float() == 0.0
}

test "the whole seconds that were left are carried, however long the verdict is looked at" {
  (time, seconds, words) = each(
    (2s, 21, five_carried),
    (8500ms, 19, "3 seconds carried over"),
    (10500ms, 17, "1 second carried over"),
    (11500ms, 16, ""),
  )

  tab = guess_first_round_after(time)
  wait(30s)
  next_round(tab)
  check_begins_with(tab, seconds, words)
  wait(15s)
  expect text_of(tab, ".carried") == words
}

test "seconds are carried on whatever a guess earned, but not from a round that ran out" {
  tab = guess_first_round_after(2s)
  next_round(tab)
  wait(18500ms)
  guess_travel(tab, -83)
  expect text_of(tab, ".score") == "100 points"
  next_round(tab)
  check_begins_with(tab, 18, "2 seconds carried over")

  tab.type("Your guess", "90")
  wait(17950ms)
  expect text_of(tab, ".countdown") == "1"
  wait(100ms)
  next_round(tab)
  expect text_of(tab, ".score") == "200 points"
  check_begins_with(tab, 15, "")

  guess_meeting(tab, 3)
  next_round(tab)
  check_begins_with(tab, 21, five_carried)
}

test "carried seconds survive a reload, during the run and during the round" {
  tab = guess_first_round_after(8500ms)
  tab.reload()
  tab.click(go_on)
  next_round(tab)
  check_begins_with(tab, 19, "3 seconds carried over")
  wait(1s)
  tab.reload()
  tab.click(go_on)
  expect text_of(tab, ".carried") == "3 seconds carried over"
  wait(16950ms)
  expect text_of(tab, ".countdown") == "1"
  wait(1050ms)
  expect text_of(tab, ".countdown") == ""
}

test "a tab that takes the shift gets the seconds that the other left, and not its own" {
  first = guess_first_round_after(2s)
  second = open_tab("/")
  second.click(go_on)
  next_round(second)
  check_begins_with(second, 21, five_carried)
  wait(19500ms)
  guess_travel(second, 83)
  first.click(go_on)
  next_round(first)
  check_begins_with(first, 17, "1 second carried over")
}

test "quick guesses carry five seconds into every round, and none into another shift" {
  tab = start_shift(address: "/?bench=62")
  for i, guess in [-167, 83, 90, 3, 188, 53, 2, -133, 2, -83] {
    seconds = [12, 21, 21, 20, 21, 25, 24, 29, 28, 33][i]
    check_begins_with(tab, seconds, if i == 0 { "" } else { five_carried })
    wait(1900ms)
    play_rounds(tab, [guess], from: i + 1)
  }

  expect text_of(tab, ".total") == "1000 of 1000"
  tab.click("Start another shift")
  check_begins_with(tab, 12, "")
}

// Bench 4's rounds 2 to 5 have teeth enough for 0, 13, 0 and 4 more seconds.
test "a machine with few teeth takes fewer seconds, and the page says how many it took" {
  tab = start_shift(address: "/?bench=4")
  for (seconds, words) in [(16, ""), (21, five_carried), (15, ""), (20, "4 seconds carried over")] {
    pass_rounds(tab, 1)
    check_begins_with(tab, seconds, words)
  }
}

test "a shift that was saved before seconds were carried goes on with none" {
  tab = open_tab("/")
  tab.click("Turn the sound off")
  older = `{"bench":62,"is_timed":true,"deal":"from_link","guesses":[-167],"place":"revealing"}`
  tab.store(:unsent, shift_key, older)
  tab.reload()
  tab.click(go_on)
  next_round(tab)
  check_begins_with(tab, 16, "")
  pass_rounds(tab, 1)
  check_begins_with(tab, 21, five_carried)
}

test "practice carries nothing" {
  tab = start_shift(button: "Practice without the clock", address: "/?bench=62")
  pass_rounds(tab, 1)
  expect text_of(tab, ".eyebrow, .carried, .countdown") == "Round 2 of 10"
}

test "a drill carries nothing, and leaves a kept shift's seconds alone" {
  tab = guess_first_round_after(2s)
  tab.reload()
  start_drill(tab, :wrong_way)
  pass_rounds(tab, 1)
  expect text_of(tab, ".eyebrow, .carried, .countdown") == "Round 2 of 5"
  tab.click("Back to the start")
  tab.click(go_on)
  next_round(tab)
  check_begins_with(tab, 21, five_carried)
}

test "a second that was begun since the clock's last tick isn't carried" {
  (time, seconds) = each((7s, 21), (7010ms, 20), (9s, 19), (9090ms, 18), (11s, 17), (11050ms, 16))
  tab = guess_first_round_after(time)
  next_round(tab)
  expect text_of(tab, ".countdown") == "{seconds}"
}

test "the time for which a clock waited isn't taken from what's carried" {
  (is_reloaded, time) = each((false, 8950ms), (true, 8450ms))
  tab = start_shift(address: "/?bench=62")
  wait(time)
  if is_reloaded { tab.reload() } else { tab.hide() }
  wait(10s)
  if is_reloaded { tab.click(go_on) } else { tab.show() }
  pass_rounds(tab, 1)
  check_begins_with(tab, 19, "3 seconds carried over")
}
