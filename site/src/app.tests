import test_tabs { BrowserTab, css, open_tab, role, wait }
import ./helpers {
  guess_travel, pass_rounds, pass_to_day_book, play_rounds, start_shift, text_of, total_shown,
}

with test_tabs

test "a machine turns on the first screen" {
  tab = open_tab("/")
  expect tab.count(css(".wheel")) >= 8 and tab.count(css(".chalk-mark")) == 1
  before = tab.attribute(css(".arm"), "d")
  wait(1s)
  expect tab.attribute(css(".arm"), "d") != before
}

test "a link names a bench, and one that makes no sense is ignored" {
  expect text_of(open_tab("/?bench=42"), ".note") == "You've been challenged to bench No. 42."
  tab = open_tab("/?bench={each("0", "10000", "-3", "x", "")}")
  expect text_of(tab, ".note") == ""
  tab.click("Start a shift")
  expect text_of(tab, ".eyebrow") == "Round 1 of 10"
}

test "README.md's first round goes as it says" {
  tab = start_shift(button: "Practice without the clock")
  is_reversed = each(true, false)
  (downs, rights) = if is_reversed { (6, 0) } else { (3, 4) }
  for key in List.filled(downs, "down") + List.filled(rights, "right") { tab.press(key) }
  expect text_of(tab, ".readout")
    == "{if is_reversed { "1.5" } else { "0.67" }} turns counterclockwise"
  tab.press("enter")
  wait(5s)
  expect text_of(tab, ".actual, .ledger small")
    == "0.67 turns counterclockwise | 20 drives 30, reverses"
  expect text_of(tab, ".verdict, .points, .finding")
    == if is_reversed {
      "Too many turns | +0 points | You may have reversed the ratio of stage 1, reading ×2/3 as ×3/2."
        + " Read that way, it comes to 1.5 turns counterclockwise."
    } else {
      "Spot on | +100 points"
    }
}

test "the score at the top waits for the verdict" {
  tab = start_shift()
  tab.type("Your guess", "-50")
  tab.click("Turn the crank")
  expect text_of(tab, ".score") == "0 points" and tab.count(css(".pip.due")) == 10
  tab.click("Skip")
  tab.click("Next round")
  guess_travel(tab, 125)
  expect text_of(tab, ".score") == "160 points"
  expect [".short", ".spot_on", ".due"].map(kind => tab.count(css(".pip{kind}"))) == [1, 1, 8]
}

// Round 1's answer is 0.67 counterclockwise, and a guess of 0 lets its time run out.
test "a round that earned nothing has an empty pip, however it was lost" {
  (guess, points, pip) = each(
    (-31, 2, "short"),
    (-30, 0, "no_points"),
    (-144, 2, "long"),
    (-145, 0, "no_points"),
    (67, 0, "no_points"),
    (0, 0, "no_points"),
  )

  tab = start_shift()
  tab.type("Your guess", "{guess}")
  wait(20s)
  expect text_of(tab, ".score") == "{points} points"
  expect tab.attribute(css(".pip:first-child"), "class") == "pip {pip}"
}

test "leaving a shift asks first, and the next one starts afresh" {
  tab = start_shift()
  guess_travel(tab, -67)
  tab.click("Back to the start")
  tab.click("Stay")
  expect text_of(tab, ".verdict") == "Spot on"
  tab.click("Back to the start")
  tab.click("Leave")
  tab.click("Start a shift")
  expect text_of(tab, ".score") == "0 points" and text_of(tab, ".eyebrow") == "Round 1 of 10"
}

test "the clock stops when its round is left" {
  tab = start_shift()
  tab.click("Back to the start")
  wait(20s)
  expect tab.is_visible("Start a shift")
}

test "the best shift is remembered, and a worse one doesn't replace it" {
  tab = start_shift(address: "/")
  pass_to_day_book(tab)
  (best, bench) = (total_shown(tab), text_of(tab, ".result .eyebrow"))
  expect text_of(tab, ".best") == "Your best against the clock is {best}."
  tab.click("Start another shift")
  play_rounds(tab, [1, 1, 1, 12, 1, 1, 12, 1, 12, 1])
  expect total_shown(tab) < best and text_of(tab, ".result .eyebrow") != bench
  tab.visit("/")
  expect text_of(tab, ".note") == "Your best is {best} of 1000."
}

test "the sound stays off once it's turned off" {
  tab = open_tab("/")
  tab.click("Turn the sound off")
  tab.reload()
  tab.click("Turn the sound on")
  expect tab.is_visible("Turn the sound off")
}

test "a round plays through with the sound on" {
  tab = open_tab("/?bench=42")
  tab.set_frame_rate(4)
  tab.click("Start a shift")
  tab.type("Your guess", "-67")
  wait(17s)
  expect text_of(tab, ".verdict") == "Spot on"
}

test "nothing that's pressed at random breaks the page" {
  set_time_limit(120s)
  start_shift().run_random_steps(60)
}

test "leaving after the last guess asks first, since the day book would be lost" {
  tab = start_shift(button: "Practice without the clock")
  pass_rounds(tab, 9)
  guess_travel(tab, 75)
  tab.click("Back to the start")
  expect text_of(tab, "dialog p") == "Its day book will be lost."
}

fn check_leaving_can_be_declined(tab: BrowserTab) {
  before = tab.screen()
  tab.click("Back to the start")
  expect tab.is_visible("Leave this shift?")
  tab.click("Stay")
  expect tab.screen() == before
}

test "from the first guess on, no screen but the day book itself is left without a question" {
  set_time_limit(120s)
  tab = start_shift(button: each("Start a shift", "Practice without the clock"))
  for round in 1..=10 {
    if round > 1 { check_leaving_can_be_declined(tab) }
    tab.press("up")
    tab.press("enter")
    check_leaving_can_be_declined(tab)
    tab.click("Skip")
    check_leaving_can_be_declined(tab)
    tab.click(if round < 10 { "Next round" } else { "See the day book" })
  }

  tab.click("2. The idler")
  check_leaving_can_be_declined(tab)
  tab.click("Skip")
  tab.click("See the day book")
  tab.click("Back to the start")
  expect tab.is_visible("Practice without the clock")
}

test "a button that has only an icon shows its name to someone who tabs to it" {
  tab = start_shift(button: "Practice without the clock")
  for name in ["Turn the sound on", "Back to the start"] {
    tab.press("shift+tab")
    wait(1s)
    expect tab.is_focused(role(:button, name)) and tab.texts(role(:tooltip)) == [name]
  }
}

test "leaving in a timed round warns that the clock is still running" {
  tab = start_shift()
  pass_rounds(tab, 1)
  tab.click("Back to the start")
  expect text_of(tab, "dialog p") == "Its score will be lost. The clock is still running."
}

fn check_warns_if_time_passes(tab: BrowserTab) {
  expect tab.is_visible("Leave this shift?")
  warns = text_of(tab, "dialog p").contains("The clock is still running.")
  before = text_of(tab, ".countdown")
  wait(1100ms)
  expect warns == (text_of(tab, ".countdown") != before)
}

test "the question says that the clock is running for just as long as it is" {
  set_time_limit(120s)
  tab = start_shift(button: each("Start a shift", "Practice without the clock"))
  pass_rounds(tab, each(1, 3, 9))
  tab.press("up")
  tab.click("Back to the start")
  check_warns_if_time_passes(tab)

  // A timed round runs out behind the question.
  wait(40s)
  check_warns_if_time_passes(tab)
  tab.click("Stay")
  if tab.is_visible("Turn the crank") { tab.click("Turn the crank") }
  tab.click(role(:button, "Back to the start"))
  check_warns_if_time_passes(tab)
}
