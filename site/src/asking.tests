import test_tabs { BrowserTab, css, open_tab, role, wait }
import ./helpers { open_with, pass_rounds, quiet_settings, start_drill, start_shift, text_of }

with test_tabs

test "the crank can't be turned until there's a guess" {
  tab = start_shift()
  expect text_of(tab, ".eyebrow") == "Round 1 of 10" and text_of(tab, ".readout") == "No guess yet"
  expect tab.is_disabled("Turn the crank")
  tab.press("enter")
  expect text_of(tab, ".readout") == "No guess yet"
  tab.type("Your guess", "-67")
  expect text_of(tab, ".readout") == "0.67 turns counterclockwise"
  expect tab.attribute(css(".guess-trail .pointer"), "transform") == "rotate(-241.20)"
  tab.click("Turn the crank")
  expect tab.count(css(".readout")) == 0
}

test "the arrow keys wind the dial, once a press even when the slider has the focus" {
  tab = start_shift()
  for key in ["up", "up", "right"] { tab.press(key) }
  expect text_of(tab, ".readout") == "0.52 turns clockwise"
  tab.press_in("Your guess", "down")
  tab.press("left")
  expect text_of(tab, ".readout") == "0.25 turns clockwise" and tab.value("Your guess") == "25"
}

test "a key that's pressed with Alt, Ctrl or Meta is left to the browser" {
  tab = open_with(quiet_settings)
  if each(false, true) {
    start_drill(tab, :wrong_way)
  } else {
    tab.click("Practice without the clock")
  }

  tab.press("up")
  for held in ["alt", "ctrl", "meta"] {
    for key in ["up", "enter"] {
      tab.press("{held}+{key}")
      expect text_of(tab, ".readout") == "0.25 turns clockwise"
    }
  }

  tab.press("enter")
  expect text_of(tab, ".guessed") == "0.25 turns clockwise"
}

test "when the time runs out, the dial counts as it stands" {
  tab = start_shift()
  expect text_of(tab, ".countdown") == "12"
  tab.type("Your guess", "-67")
  wait(11500ms)
  expect text_of(tab, ".countdown.hurry") == "1"
  wait(11s)
  expect text_of(tab, ".verdict") == "Spot on"
}

test "with no guess, the round is lost, and the next has a fresh clock" {
  tab = start_shift()
  wait(30s)
  expect text_of(tab, ".verdict") == "Out of time"
  tab.click("Next round")
  expect text_of(tab, ".countdown") == "16" and text_of(tab, ".readout") == "No guess yet"
}

// That's four seconds a stage, and eight more for a travel or eleven for a meeting.
test "each round has its own time on the clock" {
  tab = start_shift()
  for i, seconds in [12, 16, 16, 15, 16, 20, 19, 24, 23, 28] {
    if i > 0 { pass_rounds(tab, 1) }
    expect text_of(tab, ".countdown") == "{seconds}"

    // This leaves nothing to carry over.
    wait(1s * seconds - 500ms)
  }
}

test "each question is put, and its control reaches every answer" {
  tab = start_shift()
  expect text_of(tab, ".prompt").starts_with("The crank makes one turn clockwise. How far")
  for (notches, words) in [(-300, "3 turns counterclockwise"), (300, "3 turns clockwise")] {
    tab.type("Your guess", "{notches}")
    expect text_of(tab, ".readout") == words
  }

  pass_rounds(tab, 3)
  expect text_of(tab, ".prompt").ends_with("how many turns of the crank do they next meet?")
  for turns in 2..=12 {
    tab.click("{turns}")
    expect text_of(tab, ".readout") == "{turns} turns of the crank"
  }
}

test "the clock waits while the tab is hidden" {
  tab = start_shift()
  wait(2050ms)
  tab.hide()
  wait(1m)
  tab.show()
  expect text_of(tab, ".countdown") == "10"
}

test "practice has no clock" {
  tab = start_shift(button: "Practice without the clock")
  wait(2m)
  expect tab.count(css(".countdown")) == 0 and text_of(tab, ".readout") == "No guess yet"
}

test "a meeting is guessed in whole turns, by button or by key" {
  tab = start_shift()
  pass_rounds(tab, 3)
  expect tab.count(css(".chalk-mark")) == 2 and tab.is_disabled("Turn the crank")
  tab.click("4")
  expect text_of(tab, ".readout") == "4 turns of the crank"
  tab.press("left")
  expect text_of(tab, ".turn-picker .chosen") == "3"
  tab.press("enter")
  wait(10s)
  expect text_of(tab, ".verdict") == "Spot on"
}

test "the keys still work after the sound is turned off" {
  tab = open_tab("/?bench=42")
  tab.click("Start a shift")
  tab.click("Turn the sound off")
  tab.press("up")
  expect text_of(tab, ".readout") == "0.25 turns clockwise"
}

type Detour = sound_button | staying | title | slate | ticket | tabbing_back

fn take_detour(tab: BrowserTab, detour: Detour) {
  match detour {
    :sound_button => {
      tab.click("Turn the sound on")
      tab.click("Turn the sound off")
    }
    :staying => {
      tab.click("Back to the start")
      tab.click("Stay")
    }
    :title => tab.click(css("h1"))
    :slate => tab.click(css(".ledge"))
    :ticket => tab.click(css(".prompt"))
    :tabbing_back => tab.press("shift+tab")
  }
}

test "wherever the player has been on the page, the arrows and Enter make the guess" {
  set_time_limit(120s)
  (round, guess) = each((2, "0.5 turns clockwise"), (4, "2 turns of the crank"))
  detour = each(Detour.all)
  tab = start_shift()
  pass_rounds(tab, round - 1)
  for _ in 0..2 {
    take_detour(tab, detour)
    tab.press("up")
  }

  tab.press("enter")
  expect text_of(tab, ".guessed") == guess
}

test "Enter on a button of the masthead presses that button, and gives no guess" {
  tab = start_shift()
  pass_rounds(tab, 1)
  tab.press("up")
  tab.press_in("Back to the start", "enter")
  tab.press("up")
  tab.click("Stay")
  expect text_of(tab, ".readout") == "0.25 turns clockwise"
}

test "in a meeting, the arrows keep their meaning after a number is clicked" {
  tab = start_shift()
  pass_rounds(tab, 3)
  for (clicked, key, guess) in [(3, "up", 4), (1, "left", 1), (12, "right", 12), (2, "down", 1)] {
    tab.click("{clicked}")
    tab.press(key)
    expect text_of(tab, ".turn-picker .chosen") == "{guess}"
  }
}

test "in a meeting, each arrow moves each guess by one, wherever the focus is" {
  set_time_limit(120s)
  numbers = List.filled_by(12, i => role(:radio, "{i + 1}"))
  buttons =
    ["Turn the crank", "Back to the start", "Turn the sound on"].map(it => role(:button, it))
  focused = each(numbers + buttons + [css("main")])
  tab = start_shift(button: "Practice without the clock")
  pass_rounds(tab, 3)
  for before in 1..=12 {
    for (key, step) in [("up", 1), ("right", 1), ("down", -1), ("left", -1)] {
      tab.click(numbers[before - 1])
      tab.press_in(focused, key)
      after = if 1 <= before + step <= 12 { before + step } else { before }
      expect text_of(tab, ".turn-picker .chosen") == "{after}"
      expect tab.is_checked(numbers[after - 1])

      // If the focus stayed on another number, Space would undo the arrow.
      if numbers.has(focused) { expect tab.is_focused(numbers[after - 1]) }
    }
  }
}
