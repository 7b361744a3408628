// What has to show whole on a phone of 360 by 640.
import test_tabs { BrowserTab, css, open_blank_tab }
import ./blame { Slip }
import ./helpers { guess_travel, open_with, pass_rounds, play_shift, start_shift }

with test_tabs

// The ticket's footer stays put, and covers whatever doesn't fit above it.
fn check_shows_whole(tab: BrowserTab, selector: Str) {
  (ticket, footer) = (tab.bounding_box(css(".ticket")), tab.bounding_box(css(".ticket > footer")))
  boxes = tab.bounding_boxes(css(selector))
  expect not boxes.is_empty() and footer.y + footer.height <= 640.0
  expect boxes.all(box => box.y >= ticket.y and box.y + box.height <= footer.y)
}

test "the first screen shows its four rules, whatever else it has to offer" {
  set_time_limit(120s)
  tab = open_with(each(none, some(`{"best_total": 700}`)), address: each("/", "/?bench=42"))
  tab.resize(360, 640)
  if each(false, true) {
    tab.click("Start a shift")
    tab.reload()
  }

  expect tab.count(css(".crib li")) == 4
  check_shows_whole(tab, "h2, .crib li")
}

test "every round of a shift shows its tip, and any seconds that were carried over" {
  set_time_limit(120s)
  tab = start_shift()
  tab.resize(360, 640)
  for round in 1..=10 {
    if round > 1 { pass_rounds(tab, 1) }
    expect tab.count(css(".carried")) == min(round - 1, 1)
    check_shows_whole(tab, "h2, .carried, .prompt, .tip")
    expect tab.bounding_box(css(".slate")).height >= 220.0
  }
}

test "each drill can be played by touch, and shows its tip, its trap and its end" {
  set_time_limit(120s)
  slip = each(Slip.all)
  tab = open_blank_tab()
  tab.add_touch_screen()
  tab.resize(360, 640)
  tab.visit("/")
  tab.set_frame_rate(10)
  tab.tap("Your slips")
  if Int(slip) >= 3 { tab.scroll_by(css(".ticket"), 0.0, 600.0) }
  tab.tap("Drill: {slip.title}")
  for _ in 0..5 {
    check_shows_whole(tab, "h2, .prompt, .tip")
    tab.tap("Your guess")
    guess_travel(tab, -290)
    check_shows_whole(tab, ".verdict, .figures, .trap-line")
    expect not tab.overflows_horizontally(css("html, .ticket"))
    tab.tap(css("#onward"))
  }

  check_shows_whole(tab, "h2, .drill-tally, .advice")
}

test "the book fits the width of any phone, with buttons that a finger can press" {
  set_time_limit(120s)
  tab = start_shift()
  play_shift(tab)
  tab.click("Your slips")
  for (width, height) in [(320, 520), (360, 640), (568, 320)] {
    tab.resize(width, height)
    expect not tab.overflows_horizontally(css("html, .ticket"))
    expect tab.bounding_boxes(css("button")).all(box => min(box.width, box.height) >= 24.0)
    ticket = tab.bounding_box(css(".ticket"))
    expect ticket.y >= 0.0 and ticket.y + ticket.height <= F64(height)
  }
}
