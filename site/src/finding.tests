import test_tabs { css, wait }
import ./helpers { guess_meeting, guess_travel, pass_rounds, start_shift, text_of }

with test_tabs

// The finding, and the stages that are marked as blamed on the slate and in the ledger.
fn finding_for(round: Int, hundredths: Int) -> (Text, Text) {
  tab = start_shift()
  pass_rounds(tab, round - 1)
  guess_travel(tab, hundredths)
  expect text_of(tab, ".blamed .tag-number") == text_of(tab, ".blamed .stage-number")
  (text_of(tab, ".finding"), text_of(tab, ".blamed .tag-number"))
}

test "a good guess is blamed on nothing" { expect finding_for(1, each(-67, -73)) == ("", "") }

test "a wild guess is blamed on nothing, and the page says so" {
  expect finding_for(1, -290)
    == ("No single misread stage comes near your guess, so none is blamed.", "")
}

test "a reversed ratio is named" {
  expect finding_for(1, -145)
    == (
      "You may have reversed the ratio of stage 1, reading ×2/3 as ×3/2. Read that way, it comes to 1.5 turns counterclockwise.",
      "1",
    )
}

test "an overlooked axle is named" {
  expect finding_for(3, 80)
    == (
      "You may have overlooked the shared axle at stage 2, where a wheel of 15 teeth takes over from one of 27. Read that way, it comes to 0.8 turns clockwise.",
      "2",
    )
}

test "an overlooked stage is named" {
  expect finding_for(2, -50)
    == (
      "You may have overlooked stage 1 altogether. Read that way, it comes to 0.5 turns counterclockwise.",
      "1",
    )
}

test "a wrong direction is put down to the crossed belt, and the other stages are mentioned" {
  expect finding_for(6, 104)
    == (
      "You may have read the crossed belt of stage 3 as an open one. Read that way, it comes to 1.04 turns clockwise. Misreading stage 1 or 2 would fit too.",
      "3",
    )
}

test "a meeting has its findings too" {
  tab = start_shift()
  pass_rounds(tab, 6)
  guess_meeting(tab, 3)
  expect text_of(tab, ".finding")
    == "You may have overlooked that the wheels of stage 1 differ in size. Read that way, it comes to 3 turns of the crank."
}

test "nothing is blamed until the machine has run" {
  tab = start_shift()
  tab.type("Your guess", "67")
  tab.press("enter")
  wait(2s)
  expect tab.count(css(".blamed, .finding")) == 0
  wait(2s)
  expect text_of(tab, ".finding")
    .starts_with("You may have missed that the gears of stage 1 turn opposite ways.")
}
