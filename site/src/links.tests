// What a friend's link does to the next shift, and to the best score.
import json
import test_tabs { open_blank_tab }
import ./helpers { guess_travel, pass_to_day_book, play_shift, start_shift, text_of, total_shown }

with test_tabs

test "a bench that was practiced from its link sets no record against the clock" {
  tab = start_shift(button: "Practice without the clock")
  play_shift(tab)
  tab.reload()
  tab.click("Start a shift")
  play_shift(tab)
  expect text_of(tab, ".total") == "622 of 1000" and text_of(tab, ".best") == ""
  expect tab.is_visible("A shift from a link sets no record.")
}

test "only a timed shift on a bench dealt at random raises the best score" {
  set_time_limit(120s)
  (is_timed, is_linked) = (each(true, false), each(true, false))
  before: Int? = each(none, some(1), some(999))
  tab = open_blank_tab()
  tab.store(:local, "chalk-marks", json.fill(`{"best_total": ?, "is_muted": true}`, before))
  tab.visit(if is_linked { "/?bench=7" } else { "/" })
  tab.click(if is_timed { "Start a shift" } else { "Practice without the clock" })
  pass_to_day_book(tab)
  total = total_shown(tab)
  expect 1 < total < 999
  expect tab.is_visible("A shift from a link sets no record.") == (is_timed and is_linked)

  after: Int? = if is_timed and not is_linked and before != 999 { total } else { before }
  tab.visit("/")
  expect text_of(tab, ".note") == (after.map(best => "Your best is {best} of 1000.") else "")
}

test "practice doesn't use up a friend's link" {
  tab = start_shift(button: "Practice without the clock")
  play_shift(tab)
  tab.click("Start a shift against the clock")
  guess_travel(tab, -67)
  expect text_of(tab, ".ledger small") == "20 drives 30, reverses"
  tab.click("Next round")
  pass_to_day_book(tab, rounds_left: 9)
  expect text_of(tab, ".result .eyebrow") == "Bench No. 42" and tab.address() == "/"
  tab.reload()
  expect text_of(tab, ".invitation") == ""
}
