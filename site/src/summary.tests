import test_tabs { css, wait }
import ./helpers { play_rounds, play_shift, start_shift, text_of }

with test_tabs

test "the day book has every round, and their total" {
  tab = start_shift()
  play_shift(tab)
  expect text_of(tab, ".total") == "622 of 1000" and text_of(tab, ".result h2") == "Bench hand"
  expect text_of(tab, "td.earned") == "100 | 0 | 0 | 100 | 90 | 100 | 42 | 20 | 100 | 70"
  expect text_of(tab, "td.guess")
    == "0.67 ↺ | 1.25 ↺ | 1.5 ↻ | 3 turns | 1.08 ↻ | 1.04 ↺ | 3 turns | 0.87 ↺ | 3 turns | 0.6 ↻"
  expect text_of(tab, "td.answer")
    == "0.67 ↺ | 1.25 ↻ | 0.44 ↻ | 3 turns | 1.2 ↻ | 1.04 ↺ | 2 turns | 0.48 ↺ | 3 turns | 0.75 ↻"
  expect tab.texts(css("td.remark"))[..5]
    == ["Spot on", "The wrong way, stage 1?", "Too many turns", "Spot on", "Close"]
}

test "a round that ran out with no guess has a line in the day book, and none in the slip book" {
  tab = start_shift()
  wait(20s)
  tab.click("Next round")
  play_rounds(tab, [-125, 150, 3, 108, -104, 3, -87, 3, 60], from: 2)
  expect text_of(tab, ".total") == "522 of 1000"
  expect tab.texts(css("td"))[..5] == ["1. Two wheels", "—", "0.67 ↺", "Out of time", "0"]
  expect tab.count(css(".pip")) == 10 and tab.is_visible("Back to the start")

  tab.click("Your slips")
  expect text_of(tab, ".extent, .tally li")
    == "From your last 9 guesses. | 4 right | 4 other misses"
  expect tab.count(css(".pip")) == 0 and not tab.is_visible("Back to the start")
}

test "looking back at a round changes nothing" {
  tab = start_shift()
  play_shift(tab)
  tab.click("2. The idler")
  tab.click("Skip")
  expect text_of(tab, ".figures dd") == "1.25 turns counterclockwise | 1.25 turns clockwise"
  tab.click("See the day book")
  expect text_of(tab, ".total") == "622 of 1000" and tab.count(css("td.earned")) == 10
}

test "a challenge has the score and the bench" {
  tab = start_shift()
  play_shift(tab)
  tab.click("Challenge a friend")
  copied = tab.copied() else panic("nothing was copied")
  expect copied.contains("I scored 622 of 1000. Try") and copied.ends_with("/?bench=42")
  expect tab.is_visible("Your score and a link have been copied.")
}

test "a challenge from practice says so" {
  tab = start_shift(button: "Practice without the clock")
  play_shift(tab)
  tab.click("Challenge a friend")
  copied = tab.copied() else panic("nothing was copied")
  expect copied.starts_with(
    "Where the Chalk Marks Meet: I scored 622 of 1000 in practice. Try the same machines: http"
  )
  expect copied.ends_with("/?bench=42")
}

test "another shift starts at the first round" {
  tab = start_shift()
  play_shift(tab)
  tab.click("Start another shift")
  expect text_of(tab, ".eyebrow") == "Round 1 of 10" and text_of(tab, ".readout") == "No guess yet"
}
