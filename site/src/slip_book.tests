import test_tabs { BrowserTab, css, open_tab, role, wait }
import ./helpers {
  book_key, book_shown, go_on, guess_meeting, guess_travel, open_with, play_rounds, play_shift,
  quiet_settings, settings_key, shift_key, start_shift, text_of,
}

with test_tabs

const empty_book = "0 right | 0 other misses"
  + " | Wrong direction 0 | Reversed ratio 0 | Missed axle 0 | Sizes ignored 0 | Stage skipped 0"

fn usual_slip(tab: BrowserTab) -> Text { text_of(tab, ".usual .eyebrow, .usual h3") }

fn book_after_reload(tab: BrowserTab) -> Text {
  tab.reload()
  tab.click("Your slips")
  book_shown(tab)
}

test "the book opens empty from the first screen, and leads back there" {
  tab = open_tab("/")
  tab.click("Your slips")
  expect book_shown(tab) == empty_book and text_of(tab, ".extent").starts_with("No guesses yet.")
  expect Set.of(tab.texts(css(".advice"))).size == 5 and tab.count(css("li > .slip-sketch")) == 5
  tab.click("Back to the start")
  expect tab.is_focused("Start a shift")
}

test "a miss that two kinds fit is an other miss, though its verdict names a stage" {
  tab = start_shift()
  play_shift(tab)
  expect tab.texts(css("td.remark"))[6..8] == List.filled(2, "Too many turns, stage 1?")
  expect text_of(tab, ".habit") == ""
  tab.click("Your slips")
  expect book_shown(tab)
    == "5 right | 4 other misses"
      + " | Wrong direction 1 | Reversed ratio 0 | Missed axle 0 | Sizes ignored 0 | Stage skipped 0"
  expect usual_slip(tab) == "" and text_of(tab, ".extent") == "From your last 10 guesses."
  tab.click("Back to the day book")
  expect text_of(tab, ".total") == "622 of 1000"
}

test "a slip is the usual one until another draws level" {
  tab = start_shift()
  play_rounds(tab, [-150, 20, 25])
  tab.reload()
  tab.click("Your slips")
  expect usual_slip(tab) == "Your usual slip | Reversed ratio 3"
  tab.click("Back to the start")
  tab.click(go_on)
  play_rounds(tab, [3, 60, -42, 6, 80, 3, 150], from: 4)
  expect text_of(tab, ".habit") == ""
  tab.click("Your slips")
  expect book_shown(tab)
    == "2 right | 0 other misses"
      + " | Reversed ratio 3 | Sizes ignored 3 | Missed axle 1 | Stage skipped 1 | Wrong direction 0"
  expect usual_slip(tab) == ""
}

test "reloads and tabs enter each guess once, and a round with none isn't entered" {
  first = start_shift()
  first.type("Your guess", "67")
  first.click("Turn the crank")
  wait(1s)
  first.reload()
  first.click(go_on)
  second = open_tab("/")
  second.set_frame_rate(2)
  second.click(go_on)
  second.click("Skip")
  second.click("Next round")
  wait(25s)
  second.click("Next round")
  second.type("Your guess", "44")
  wait(25s)
  second.click("Back to the start")
  second.click("Leave")
  for tab in [first, second] {
    tab.click("Your slips")
    expect book_shown(tab) == empty_book.replace("0 right", "1 right").replace("tion 0", "tion 1")
  }
}

test "the oldest guesses drop out after fifty" {
  set_time_limit(120s)
  tab = start_shift(button: "Practice without the clock")
  for _ in 0..5 {
    if tab.is_visible("The day book") {
      tab.click("Back to the start")
      tab.click("Practice without the clock")
    }

    play_shift(tab)
  }

  expect text_of(tab, ".habit") == "Your usual slip: Wrong direction"
  expect book_after_reload(tab).starts_with("25 right | 20 other misses | Wrong direction 5 | ")
  expect usual_slip(tab) == "Your usual slip | Wrong direction 5"
  tab.click("Back to the start")
  tab.click("Practice without the clock")
  play_rounds(tab, [-150, 125])
  expect book_after_reload(tab)
    == "25 right | 20 other misses"
      + " | Wrong direction 4 | Reversed ratio 1 | Missed axle 0 | Sizes ignored 0 | Stage skipped 0"
}

test "looking back at a round enters nothing" {
  tab = start_shift()
  play_shift(tab)
  tab.click("2. The idler")
  tab.click("Skip")
  tab.click("See the day book")
  expect book_after_reload(tab).starts_with("5 right | 4 other misses | Wrong direction 1 | ")
}

test "a guess whose time ran out as the page went is entered once, on going on" {
  tab = start_shift()
  tab.type("Your guess", "-67")
  wait(11750ms)
  expect book_after_reload(tab) == empty_book
  for _ in 0..2 {
    tab.click("Back to the start")
    tab.click(go_on)
    expect book_after_reload(tab) == empty_book.replace("0 right", "1 right")
  }
}

test "a guess that comes to nothing, since another tab has the shift, isn't entered" {
  tab = start_shift(button: "Practice without the clock")
  tab.type("Your guess", "-67")
  tab.store(:unsent, shift_key, none, is_heard: false)
  tab.click("Turn the crank")
  expect book_after_reload(tab) == empty_book
}

test "a tab that missed what others entered shows it, and adds to it" {
  tab = open_tab("/?bench=42")
  tab.click("Turn the sound off")
  tab.store(:unsent, book_key, `{"marks":["right",{"slip":"skipped"}]}`, is_heard: false)
  is_playing = each(false, true)
  if is_playing {
    tab.click("Start a shift")
    guess_travel(tab, -67)
    tab.reload()
  }

  tab.click("Your slips")
  right = if is_playing { 2 } else { 1 }
  expect book_shown(tab).starts_with("{right} right | 0 other misses | Stage skipped 1 | ")
}

test "the book stays open when another tab takes the shift, and then leads to the first screen" {
  first = start_shift()
  play_shift(first)
  first.click("Your slips")
  second = open_tab("/?bench=42")
  second.click("Start a shift")
  guess_travel(second, -67)
  expect book_shown(first).starts_with("6 right | 4 other misses | ")
  first.click("Back to the start")
  expect text_of(first, ".primary") == go_on and text_of(second, ".verdict") == "Spot on"
}

test "a book that can't be read starts empty, and the rest survives" {
  too_many = List.filled(51, `"right"`).join(",")
  tab = open_with(quiet_settings)
  tab.store(
    :unsent,
    book_key,
    each(
      "",
      `{"marks":`,
      "null",
      `{"marks":["wrong"]}`,
      `{"marks":["right"],"drilled":[["skipped",6]]}`,
      `{"marks":[` + too_many + "]}",
    ),
  )

  tab.visit("/?bench=42")
  expect book_after_reload(tab) == empty_book
  tab.click("Back to the start")
  tab.click("Start a shift")
  guess_travel(tab, -67)
  expect tab.texts(role(:alert)).is_empty()
  expect book_after_reload(tab) == empty_book.replace("0 right", "1 right")
  tab.visit("/")
  expect text_of(tab, ".note") == "Your best is 700 of 1000." and tab.is_visible(go_on)
}

test "with full storage the game plays on, and the book keeps what it had" {
  tab = start_shift()
  play_rounds(tab, [-67])
  tab.set_storage_full(true)
  play_rounds(tab, [-125], from: 2)
  expect text_of(tab, ".eyebrow") == "Round 3 of 10" and tab.texts(role(:alert)).is_empty()
  expect book_after_reload(tab) == empty_book.replace("0 right", "1 right")
}

test "a guess that found no room is entered once when there's room again" {
  tab = start_shift()
  play_rounds(tab, [-67])
  tab.set_storage_full(true)
  play_rounds(tab, [-125], from: 2)
  tab.set_storage_full(false)
  play_rounds(tab, [150], from: 3)
  expect book_after_reload(tab).starts_with("1 right | 1 other miss | Wrong direction 1 | ")
}

test "an Enter that's held down on the way back from the book starts nothing" {
  tab = open_tab("/")
  tab.press_in("Your slips", "enter")
  tab.press("tab")
  tab.key_down("enter")
  tab.key_repeat("enter")
  tab.key_up("enter")
  expect tab.is_focused("Start a shift")
}

test "what was saved before there was a book survives it, and survives clearing it" {
  shift = `{"bench":42,"is_timed":true,"deal":"at_random",`
    + `"guesses":[-67,125,44],"place":{"asking":[0,9500]}}`
  tab = open_with(quiet_settings)
  tab.store(:unsent, shift_key, shift)
  expect book_after_reload(tab) == empty_book
  tab.click("Back to the start")
  tab.click(go_on)
  expect text_of(tab, ".score") == "300 points"
  guess_meeting(tab, 3)
  expect book_after_reload(tab) == empty_book.replace("0 right", "1 right")

  tab.click("Clear the book")
  tab.click("Clear")
  expect book_shown(tab) == empty_book and book_after_reload(tab) == empty_book
  tab.click("Back to the start")
  expect text_of(tab, ".note") == "Your best is 700 of 1000."
  expect tab.is_visible("Turn the sound on") and tab.stored(:local, settings_key) == quiet_settings
  tab.click(go_on)
  tab.click("Skip")
  expect text_of(tab, ".eyebrow").starts_with("Round 4") and text_of(tab, ".score") == "400 points"
}

test "the book is only cleared on a yes, and even with full storage" {
  tab = start_shift()
  play_rounds(tab, [-67])
  before = book_after_reload(tab)
  tab.set_storage_full(each(false, true))
  answer = each("Keep it", "escape", "enter", "Clear")
  tab.press_in("Clear the book", "enter")
  expect tab.is_visible("Clear the book?")
  if answer is "escape" | "enter" { tab.press(answer) } else { tab.click(answer) }
  after = if answer == "Clear" { empty_book } else { before }
  expect not tab.is_visible("Clear the book?") and book_shown(tab) == after
  expect book_after_reload(tab) == after
}
