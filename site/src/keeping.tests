// The browser keeps a shift when its page goes away.
import test_tabs { wait }
import ./helpers { guess_travel, start_shift, text_of }

with test_tabs

const go_on = "Go on with your shift"

test "a round comes back from a reload with its points, its guess and its time" {
  tab = start_shift()
  for guess in [-67, 125] {
    guess_travel(tab, guess)
    tab.click("Next round")
  }

  tab.type("Your guess", "44")
  wait(6s)
  tab.reload()
  wait(1m)
  tab.click(go_on)
  expect text_of(tab, ".eyebrow") == "Round 3 of 10" and text_of(tab, ".score") == "200 points"
  expect text_of(tab, ".readout") == "0.44 turns clockwise"
  wait(8950ms)
  expect text_of(tab, ".countdown") == "1"
  wait(1050ms)
  expect text_of(tab, ".countdown") == ""
  wait(5s)
  expect text_of(tab, ".score") == "300 points"
}
