// What a friend's link does to the next shift, and to the best score.
import json
import test_tabs { BrowserTab }
import ./helpers {
  go_on, guess_travel, open_with, pass_rounds, pass_to_day_book, play_shift, start_shift, text_of,
  total_shown,
}

with test_tabs

test "a bench that was practiced from its link sets no record against the clock" {
  tab = start_shift(button: "Practice without the clock")
  play_shift(tab)
  tab.reload()
  tab.click("Start a shift")
  play_shift(tab)
  expect text_of(tab, ".total") == "622 of 1000" and text_of(tab, ".best") == ""
  expect tab.is_visible("A shift from a link sets no record.")
}

test "only a timed shift on a bench dealt at random raises the best score" {
  set_time_limit(120s)
  (is_timed, is_linked) = (each(true, false), each(true, false))
  before: Int? = each(none, some(1), some(999))
  settings = json.fill(`{"best_total": ?, "is_muted": true}`, before)
  tab = open_with(settings, address: if is_linked { "/?bench=7" } else { "/" })
  tab.click(if is_timed { "Start a shift" } else { "Practice without the clock" })
  pass_to_day_book(tab)
  total = total_shown(tab)
  expect 1 < total < 999
  expect tab.is_visible("A shift from a link sets no record.") == (is_timed and is_linked)

  after: Int? = if is_timed and not is_linked and before != 999 { total } else { before }
  tab.visit("/")
  expect text_of(tab, ".note") == (after.map(best => "Your best is {best} of 1000.") else "")
}

test "practice doesn't use up a friend's link" {
  tab = start_shift(button: "Practice without the clock")
  play_shift(tab)
  tab.click("Start a shift against the clock")
  guess_travel(tab, -67)
  expect text_of(tab, ".ledger small") == "20 drives 30, reverses"
  tab.click("Next round")
  pass_to_day_book(tab, rounds_left: 9)
  expect text_of(tab, ".result .eyebrow") == "Bench No. 42" and tab.address() == "/"
  tab.reload()
  expect text_of(tab, ".invitation") == ""
}

// The address, the first screen and the next shift all have to agree.
fn check_link_is_offered(tab: BrowserTab, is_offered: Bool) {
  expect tab.address() == if is_offered { "/?bench=42" } else { "/" }
  expect tab.is_visible("You've been challenged to bench No. 42.") == is_offered
  tab.click("Practice without the clock")
  pass_to_day_book(tab)
  expect (text_of(tab, ".result .eyebrow") == "Bench No. 42 · Practice") == is_offered
}

test "a link is used up by the last guess of a timed shift, and by nothing less" {
  set_time_limit(120s)
  (is_timed, guesses) = (each(true, false), each(1, 9, 10))
  tab = start_shift(button: if is_timed { "Start a shift" } else { "Practice without the clock" })
  pass_rounds(tab, guesses - 1)
  tab.press("up")
  tab.press("enter")
  tab.click("Back to the start")
  tab.click("Leave")
  check_link_is_offered(tab, not (is_timed and guesses == 10))
}

test "opening a link again offers it again" {
  tab = start_shift()
  play_shift(tab)
  tab.visit("/?bench=42")
  check_link_is_offered(tab, true)
}

test "a link is offered beside a kept shift, and has no say in whether that counts" {
  set_time_limit(120s)
  (began_at, reopened_at) =
    each(("/", "/?bench=7"), ("/?bench=42", "/?bench=7"), ("/?bench=42", "/"))
  tab = start_shift(address: began_at)
  pass_rounds(tab, 1)
  tab.visit(reopened_at)
  expect tab.is_visible("You've been challenged to bench No. 7.") == (reopened_at != "/")
  tab.click(go_on)
  pass_to_day_book(tab, rounds_left: 9)
  expect (text_of(tab, ".best") != "") == (began_at == "/") and tab.address() == reopened_at
}

test "going back to a finished shift's day book doesn't use up its link again" {
  tab = start_shift()
  play_shift(tab)
  tab.visit("/?bench=42")
  tab.click(go_on)
  tab.click("Back to the start")
  check_link_is_offered(tab, true)
}
