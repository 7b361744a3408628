// What has to show in windows of each size. Large text is tested by test/large_text.mjs.
import test_tabs { BrowserTab, css, open_blank_tab }
import ./blame { Slip }
import ./helpers { guess_travel, open_with, pass_rounds, play_shift, start_shift, text_of }

with test_tabs

// What phones leave for a page, upright and on their sides, and then tablets and small windows.
const window_sizes: List<(Int, Int)> = [
  (320, 520), (375, 553), (360, 600), (390, 664), (412, 780),
  (568, 320), (667, 331), (844, 340), (915, 400),
  (768, 950), (640, 560), (1024, 520), (1280, 600), (1440, 840),
]

// Each part has to be wholly in the window, and clear of the others. A finger needs 24 pixels, and
// a slider needs room to slide.
fn check_in_view(tab: BrowserTab, width: Int, height: Int, selectors: [Str]) {
  tab.resize(width, height)
  boxes = selectors.flat_map(selector => tab.bounding_boxes(css(selector)))
  for i, box in boxes {
    expect box.x >= 0.0 and box.x + box.width <= F64(width)
    expect box.y >= 0.0 and box.y + box.height <= F64(height)
    expect not boxes[..i].any(other => other.overlaps(box))
  }

  expect tab.bounding_boxes(css("button, input")).all(box => min(box.width, box.height) >= 24.0)
  expect tab.count(css("[type=range]")) == 0 or tab.bounding_box(css("[type=range]")).width >= 100.0
}

test "in any window, a round can be read and answered without scrolling" {
  set_time_limit(120s)
  tab = start_shift()
  pass_rounds(tab, each(0, 3))
  tab.press("down")
  for (width, height) in window_sizes {
    check_in_view(tab, width, height, [
      ".bench", ".countdown", ".prompt", ".readout", "button, input",
    ])
  }
}

test "in any window, carried seconds show, and the round can still be answered without scrolling" {
  set_time_limit(120s)
  tab = start_shift(address: "/?bench=62")

  // Rounds 4 and 10 have the longest titles.
  pass_rounds(tab, each(1, 3, 9))
  expect tab.is_visible("5 seconds carried over")
  for (width, height) in window_sizes {
    check_in_view(tab, width, height, [
      ".bench", "hgroup", ".carried", ".countdown", ".prompt", ".readout", "button, input",
    ])
    expect not tab.overflows_horizontally(css("html, .ticket"))
  }
}

test "in any window, the machine can be turned by hand beside its verdict" {
  set_time_limit(120s)
  tab = start_shift()
  guess_travel(tab, 50)
  for (width, height) in window_sizes {
    check_in_view(tab, width, height, [".bench", ".verdict", ".figures", "button, input"])
  }
}

test "in any window, the first screen shows a kept shift beside a link" {
  set_time_limit(120s)
  tab = start_shift()
  tab.reload()
  for (width, height) in window_sizes {
    check_in_view(tab, width, height, [".bench", ".ticket h2", ".invitation", "button"])
  }
}

test "a round shows the four sketched rules under its tip, just where there's room to spare" {
  set_time_limit(120s)
  tab = start_shift()
  for (width, height, rules) in [(1280, 832, 4), (833, 900, 4), (1280, 831, 0), (832, 900, 0)] {
    tab.resize(width, height)
    tip = tab.bounding_box(css(".tip"))
    expect tab.texts(css(".crib li")).size == rules
    expect rules == 0 or tab.bounding_box(css(".crib")).y >= tip.y + tip.height
  }
}

test "the screens fit a small phone" {
  set_time_limit(120s)
  tab = start_shift()
  tab.resize(340, 640)
  expect not tab.overflows_horizontally(css("html, .ticket"))
  pass_rounds(tab, 9)
  guess_travel(tab, -75)
  expect not tab.overflows_horizontally(css("html, .ticket"))
  tab.click("See the day book")
  expect not tab.overflows_horizontally(css("html, .ticket, .day-book"))
}

// This is what an iPhone SE leaves for a page.
test "on a short phone, the later meetings aren't hidden behind the button" {
  tab = start_shift()
  tab.resize(375, 553)
  pass_rounds(tab, 3)
  twelve = tab.bounding_box(css(".turn-picker label", text: "12"))
  expect twelve.y + twelve.height <= tab.bounding_box("Turn the crank").y
}

// This is for a phone of 360 by 640. The ticket's footer stays put, and covers whatever doesn't fit
// above it.
fn check_shows_whole(tab: BrowserTab, selector: Str) {
  (ticket, footer) = (tab.bounding_box(css(".ticket")), tab.bounding_box(css(".ticket > footer")))
  boxes = tab.bounding_boxes(css(selector))
  expect not boxes.is_empty() and footer.y + footer.height <= 640.0
  expect boxes.all(box => box.y >= ticket.y and box.y + box.height <= footer.y)
}

test "the first screen shows its four rules, whatever else it has to offer" {
  set_time_limit(120s)
  tab = open_with(each(none, some(`{"best_total": 700}`)), address: each("/", "/?bench=42"))
  tab.resize(360, 640)
  if each(false, true) {
    tab.click("Start a shift")
    tab.reload()
  }

  expect tab.count(css(".crib li")) == 4
  check_shows_whole(tab, "h2, .crib li")
}

test "every round of a shift shows its tip, and any seconds that were carried over" {
  set_time_limit(120s)
  tab = start_shift()
  tab.resize(360, 640)
  for round in 1..=10 {
    if round > 1 { pass_rounds(tab, 1) }
    expect tab.count(css(".carried")) == min(round - 1, 1)
    check_shows_whole(tab, "h2, .carried, .prompt, .tip")
    expect tab.bounding_box(css(".slate")).height >= 220.0
  }
}

test "each drill can be played by touch, and shows its tip, its trap and its end" {
  set_time_limit(120s)
  slip = each(Slip.all)
  tab = open_blank_tab()
  tab.add_touch_screen()
  tab.resize(360, 640)
  tab.visit("/")
  tab.set_frame_rate(10)
  tab.tap("Your slips")
  if Int(slip) >= 3 { tab.scroll_by(css(".ticket"), 0.0, 600.0) }
  tab.tap("Drill: {slip.title}")
  for _ in 0..5 {
    check_shows_whole(tab, "h2, .prompt, .tip")
    tab.tap("Your guess")
    guess_travel(tab, -290)
    check_shows_whole(tab, ".verdict, .figures, .trap-line")
    expect not tab.overflows_horizontally(css("html, .ticket"))
    tab.tap(css("#onward"))
  }

  check_shows_whole(tab, "h2, .drill-tally, .advice")
}

test "the book fits the width of any phone, with buttons that a finger can press" {
  set_time_limit(120s)
  tab = start_shift()
  play_shift(tab)
  tab.click("Your slips")
  for (width, height) in [(320, 520), (360, 640), (568, 320)] {
    tab.resize(width, height)
    expect not tab.overflows_horizontally(css("html, .ticket"))
    expect tab.bounding_boxes(css("button")).all(box => min(box.width, box.height) >= 24.0)
    ticket = tab.bounding_box(css(".ticket"))
    expect ticket.y >= 0.0 and ticket.y + ticket.height <= F64(height)
  }
}

test "on a tablet, or a phone on its side, the day book's points and verdicts show whole" {
  set_time_limit(120s)
  tab = start_shift()
  play_shift(tab)
  for (width, height) in [(834, 1194), (844, 390), (900, 700)] {
    tab.resize(width, height)
    expect text_of(tab, "td.earned") == "100 | 0 | 0 | 100 | 90 | 100 | 42 | 20 | 100 | 70"
    expect tab.texts(css("td.remark"))[6] == "Too many turns, stage 1?"
    expect not tab.overflows_horizontally(css("html, main, .ticket, .day-book, td"))
    book = tab.bounding_box(css(".day-book"))
    expect tab.bounding_boxes(css("td"))
      .all(cell => cell.x + cell.width <= book.x + book.width + 0.5)
  }
}
