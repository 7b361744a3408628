// The page tests play bench 42. These are its trains, and their answers as worked out by hand.
//
//    1  mesh 20:30                                                      -2/3
//    2  mesh 45:18, idler 18:36                                         5/4
//    3  mesh 36:27, mesh 15:45                                          4/9
//    4  mesh 32:48                                                      meet after 3
//    5  crossed 32:16, mesh 27:45                                       6/5
//    6  mesh 45:18, mesh 30:24, crossed 10:30                           -25/24
//    7  mesh 36:24, mesh 36:27                                          meet after 2
//    8  mesh 30:40, mesh 32:40, belt 16:12, mesh 24:40                  -12/25
//    9  mesh 40:30, crossed 15:20, mesh 32:24                           meet after 3
//   10  crossed 15:20, mesh 36:45, idler 45:30, belt 20:12, mesh 20:40  3/4
import test_tabs { BrowserTab, css, open_blank_tab, open_tab }
import ./blame { Slip }

pub const go_on = "Go on with your shift"

// These aren't taken from the code, so a key that's changed there fails the tests.
pub const settings_key = "chalk-marks"
pub const shift_key = "chalk-marks-shift"
pub const book_key = "chalk-marks-book"
pub const muted_key = "chalk-marks-muted"
pub const record_prefix = "chalk-marks-best/"

// A best score of 700 and the sound off, as an older page saved them.
pub const quiet_settings = `{"best_total":700,"is_muted":true}`

// Opens the page in a browser that has these settings saved.
pub fn open_with(
  settings: Str?,
  address: Str = "/",
  browser: Str = "tab",
  frame_rate: Int = 10,
) -> BrowserTab {
  tab = open_blank_tab(browser: browser)
  tab.store(:local, settings_key, settings)
  tab.visit(address)
  tab.set_frame_rate(frame_rate)
  tab
}

pub fn start_shift(button: Str = "Start a shift", address: Str = "/?bench=42") -> BrowserTab {
  tab = open_tab(address)
  tab.set_frame_rate(10)

  // The simulated browser has no sound, so a test that made one would have to run in Chromium.
  tab.click("Turn the sound off")
  tab.click(button)
  tab
}

pub fn start_drill(tab: BrowserTab, slip: Slip) {
  tab.click("Your slips")
  tab.click("Drill: {slip.title}")
}

pub fn text_of(tab: BrowserTab, selector: Str) -> Text { tab.texts(css(selector)).join(" | ") }

// Answers the round with one press of an arrow key, and goes on to the next.
pub fn pass_rounds(tab: BrowserTab, count: Int) {
  for _ in 0..count {
    tab.press("up")
    tab.click("Turn the crank")
    tab.click("Skip")
    tab.click("Next round")
  }
}

// Passes the rounds that are left, on any bench, and opens the day book.
pub fn pass_to_day_book(tab: BrowserTab, rounds_left: Int = 10) {
  pass_rounds(tab, rounds_left - 1)
  guess_travel(tab, 25)
  tab.click("See the day book")
}

pub fn total_shown(tab: BrowserTab) -> Int {
  text_of(tab, ".total strong").to_int() else panic("the day book isn't showing")
}

// Gives a guess, in hundredths of a turn, and skips to the verdict.
pub fn guess_travel(tab: BrowserTab, hundredths: Int) {
  tab.type("Your guess", "{hundredths}")
  tab.click("Turn the crank")
  tab.click("Skip")
}

pub fn guess_meeting(tab: BrowserTab, turns: Int) {
  tab.click("{turns}")
  tab.click("Turn the crank")
  tab.click("Skip")
}

// Gives these guesses in turn, and goes on from each. Rounds are numbered as on the page, from 1.
pub fn play_rounds(tab: BrowserTab, guesses: [Int], from: Int = 1) {
  for i, guess in guesses {
    round = from + i
    if round is 4 | 7 | 9 { guess_meeting(tab, guess) } else { guess_travel(tab, guess) }
    tab.click(if round < 10 { "Next round" } else { "See the day book" })
  }
}

// Plays all ten rounds. They earn 100, 0, 0, 100, 90, 100, 42, 20, 100 and 70 points, or 622 in
// all.
pub fn play_shift(tab: BrowserTab) {
  play_rounds(tab, [-67, -125, 150, 3, 108, -104, 3, -87, 3, 60])
}

// The slip book's counts, in the order that it has them.
pub fn book_shown(tab: BrowserTab) -> Text { text_of(tab, ".tally li, .slips h3") }
