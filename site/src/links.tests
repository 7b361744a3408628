// What a friend's link does to the next shift, and to the best score.
import test_tabs
import ./helpers { play_shift, start_shift, text_of }

with test_tabs

test "a bench that was practiced from its link sets no record against the clock" {
  tab = start_shift(button: "Practice without the clock")
  play_shift(tab)
  tab.reload()
  tab.click("Start a shift")
  play_shift(tab)
  expect text_of(tab, ".total") == "622 of 1000" and text_of(tab, ".best") == ""
  expect tab.is_visible("A shift from a link sets no record.")
}
