import test_tabs { BrowserTab, css, open_tab, role, wait }
import ./blame { Slip }
import ./helpers {
  book_shown, go_on, guess_travel, open_with, pass_rounds, play_rounds, play_shift, quiet_settings,
  settings_key, start_drill, start_shift, text_of,
}
import ./ratio { Ratio }
import ./readings
import ./train { Link, Stage, Teeth }
import ./wording

// This gives each browser the same seed, so that one can scout the drill that another will be
// dealt.
shared type LowestDraw {}

LowestDraw is Random {
  fn below(edit self, n: Int) -> Int { 0 }
  fn bytes(edit self, n: Int) -> List<u8> { List.filled(n, u8(0)) }
}

with test_tabs, Random = LowestDraw {}

fn finish_drill(tab: BrowserTab) {
  pass_rounds(tab, 4)
  guess_travel(tab, 25)
  tab.click("See how you did")
}

// A line of the ledger, such as "Crossed belt" and "32 drives 16, reverses".
fn stage_named(name: Str, detail: Str) -> Stage? {
  words = detail.replace(",", "").words().map(word => word.to_int()).list()
  link: Link = match name {
    "Open belt" => :open_belt
    "Crossed belt" => :crossed_belt
    else => :mesh
  }

  Stage { link, driver: try Teeth.of(try words[0]), driven: try Teeth.of(try words[2]) }
}

// The trains of a page's first drill, as its ledgers give them.
fn scout(slip: Slip) -> List<List<Stage>> {
  tab = open_with(quiet_settings, browser: "scout")
  start_drill(tab, slip)
  var trains = List<List<Stage>>()
  for _ in 0..5 {
    guess_travel(tab, 25)
    (names, details) = (tab.texts(css(".stage-name")), tab.texts(css(".stage small")))
    trains.push(
      List.filled_by(names.size, i => stage_named(names[i], details[i]) else panic("{details[i]}"))
    )
    tab.click(css("#onward"))
  }

  trains
}

fn hundredths_of(stages: [Stage]) -> Int {
  (100.0 * train.travel(stages).to_float()).round().to_int() else panic("it's on the dial")
}

fn trap_text(stages: [Stage], slip: Slip) -> Text {
  (stage, figure) = readings.traps_for(stages, slip)[0]
  amount = wording.amount(:travel, Ratio(figure, 100))
  "There was a trap at stage {stage}, where this slip gives {amount}."
}

test "a trap's figure is caught, and any other guess is told where a trap was" {
  tab = open_with(quiet_settings)
  tab.click("Your slips")
  before = book_shown(tab)
  tab.click("Drill: Missed axle")
  for i, stages in scout(:missed_axle) {
    (_, figure) = readings.traps_for(stages, :missed_axle)[0]
    answer = hundredths_of(stages)
    guess_travel(tab, [answer, answer, figure, figure, -answer][i])
    expect tab.count(css(".ledger .stage")) == [2, 2, 3, 3, 4][i]
    if i is 2 | 3 {
      expect text_of(tab, ".trap-line") == "Caught. That's the slip that you're drilling."
      expect text_of(tab, ".finding").starts_with("You may have overlooked the shared axle")
    } else {
      told = trap_text(stages, :missed_axle)
      expect text_of(tab, ".trap-line") == if i < 2 { "Not caught. {told}" } else { told }
    }

    expect (text_of(tab, ".verdict") == "Spot on") == (i < 2)
    expect (tab.count(css(".blamed, .finding, .blame-ring")) == 0) == (i < 2)
    tab.click(if i < 4 { "Next round" } else { "See how you did" })
  }

  expect text_of(tab, ".drill-tally li") == "2 of 5 right | 2 caught"
  tab.click("Your slips")
  expect book_shown(tab) == before and text_of(tab, ".extent").starts_with("No guesses yet.")
  expect text_of(tab, "hgroup:has(.drilled) > *") == "Missed axle 0 | Last drill: 2 of 5 right"

  book = tab.screen()
  tab.click("Drill: Missed axle")
  pass_rounds(tab, 1)
  tab.reload()
  expect text_of(tab, ".primary") == "Start a shift"
  tab.click("Your slips")
  expect tab.screen() == book
}

test "only a right guess is told that it wasn't caught" {
  trains = scout(:wrong_way)
  tab = open_with(quiet_settings)
  start_drill(tab, :wrong_way)
  for i, stages in trains {
    (answer, told) = (hundredths_of(stages), trap_text(stages, :wrong_way))
    (guess, verdict, line) = [
      (answer, "Spot on", "Not caught. {told}"),
      (-answer, "The wrong way", "Caught. That's the slip that you're drilling."),
      (if answer > 0 { -5 } else { 5 }, "The wrong way", told),
      (answer * 108 / 100, "Close", "Not caught. {told}"),
      (answer * 85 / 100, "Too few turns", told),
    ][i]

    guess_travel(tab, guess)
    expect text_of(tab, ".verdict") == verdict and text_of(tab, ".trap-line") == line
    tab.click(css("#onward"))
  }
}

test "a drill names its slip, has no clock, and gives away no stage until the verdict" {
  set_time_limit(120s)
  slip = each(Slip.all)
  trains = scout(slip)
  tab = open_with(quiet_settings)
  start_drill(tab, slip)
  wait(1m)
  expect text_of(tab, ".eyebrow, h2, .tip") == "Round 1 of 5 | Drill: {slip.title} | {slip.advice}"
  expect tab.count(css(".countdown, .callout, .ledger")) == 0 and tab.count(css(".pip.due")) == 5
  expect tab.is_disabled("Turn the crank") and not tab.screen().contains("stage ")
  tab.type("Your guess", "{hundredths_of(trains[0])}")
  tab.click("Turn the crank")
  wait(1s)
  expect text_of(tab, ".trap-line") == "" and text_of(tab, ".score") == "0 points"
  wait(5s)
  expect text_of(tab, ".trap-line").contains("stage ") and text_of(tab, ".score") == "100 points"
}

test "whichever slip is drilled, a player who always makes it is always caught" {
  set_time_limit(120s)
  slip = each(Slip.all)
  trains = scout(slip)
  tab = open_with(quiet_settings)
  start_drill(tab, slip)
  for stages in trains {
    (_, figure) = readings.traps_for(stages, slip).last() else panic("there's no trap")
    guess_travel(tab, figure)
    tab.click(css("#onward"))
  }

  expect text_of(tab, ".drill-tally li") == "0 of 5 right | 5 caught"
}

test "each slip has its last finished drill, until the book is cleared" {
  trains = scout(:skipped)
  tab = open_with(quiet_settings)
  start_drill(tab, :skipped)
  for stages in trains[..4] {
    guess_travel(tab, hundredths_of(stages))
    tab.click("Next round")
  }

  // The fifth guess finishes it, even if its run isn't watched.
  tab.type("Your guess", "{hundredths_of(trains[4])}")
  tab.press("enter")
  tab.reload()
  tab.click("Your slips")
  expect text_of(tab, ".drilled span") == "5 of 5 right"
  for (slip, results) in [
    (Slip.wrong_way, "0 of 5 right | 5 of 5 right"),
    (Slip.skipped, "0 of 5 right | 0 of 5 right"),
  ] {
    tab.click("Drill: {slip.title}")
    for _ in 0..5 {
      guess_travel(tab, 1)
      tab.click(css("#onward"))
    }

    tab.click("Your slips")
    expect text_of(tab, ".drilled span") == results
  }

  tab.click("Clear the book")
  tab.click("Clear")
  expect text_of(tab, ".drilled") == ""
}

test "with full storage a drill plays to its end, and what was saved survives" {
  tab = start_shift()
  pass_rounds(tab, 1)
  tab.reload()
  tab.set_storage_full(true)
  start_drill(tab, :wrong_way)
  finish_drill(tab)
  expect tab.is_visible("Drill again") and tab.texts(role(:alert)).is_empty()
  tab.reload()
  expect text_of(tab, ".primary") == go_on
}

test "drilling again deals other machines for the same slip, and starts from nothing" {
  tab = open_with(quiet_settings)
  start_drill(tab, :skipped)
  first = tab.attribute(css(".bench"), "viewBox")
  finish_drill(tab)
  tab.click("Drill again")
  expect text_of(tab, ".score, .eyebrow, h2, .readout")
    == "0 points | Round 1 of 5 | Drill: Stage skipped | No guess yet"
  expect tab.attribute(css(".bench"), "viewBox") != first
}

test "drills leave a kept shift, its link and the best score alone" {
  tab = open_with(quiet_settings, address: "/?bench=42")
  tab.click("Start a shift")
  play_rounds(tab, [-67, 125])

  // Round 3 has 21 seconds, with those that were carried over.
  wait(11s)
  tab.reload()
  start_drill(tab, :wrong_way)
  finish_drill(tab)
  start_drill(tab, :upside_down)
  pass_rounds(tab, 1)
  tab.click("Back to the start")
  expect tab.address() == "/?bench=42" and tab.is_visible("You've been challenged to bench No. 42.")
  expect tab.stored(:local, settings_key) == quiet_settings
  tab.click(go_on)
  expect text_of(tab, ".eyebrow") == "Round 3 of 10" and text_of(tab, ".score") == "200 points"
  wait(8950ms)
  expect text_of(tab, ".countdown") == "1"
  wait(1050ms)
  expect text_of(tab, ".countdown") == ""
}

test "from any screen of a drill, the house leads to the first screen, and keeps a day book" {
  set_time_limit(120s)
  tab = start_shift()
  play_shift(tab)
  tab.click("Your slips")
  before = book_shown(tab)
  tab.click("Drill: Sizes ignored")
  match each("asking", "running", "ended") {
    "asking" => pass_rounds(tab, 1)
    "running" => for key in ["up", "enter"] { tab.press(key) }
    else => finish_drill(tab)
  }

  tab.click("Back to the start")
  tab.click(go_on)
  expect text_of(tab, ".total") == "622 of 1000" and text_of(tab, ".score") == "622 points"
  tab.click("Your slips")
  expect book_shown(tab) == before
}

test "a drill and a shift in another tab go on side by side" {
  drilling = start_shift()
  play_shift(drilling)
  start_drill(drilling, :missed_axle)
  playing = open_tab("/?bench=42")
  playing.set_frame_rate(10)
  playing.click("Start a shift")
  for round in 1..=4 {
    drilling.press("down")
    pass_rounds(playing, 1)
    wait(1s)
    expect text_of(drilling, ".eyebrow") == "Round {round} of 5"
    expect text_of(drilling, ".readout") == "0.25 turns counterclockwise"
    guess_travel(drilling, 25)
    drilling.click("Next round")
  }

  drilling.click("Back to the start")
  expect text_of(playing, ".eyebrow") == "Round 5 of 10"
  drilling.click("Your slips")
  expect text_of(drilling, ".extent") == "From your last 14 guesses."
}

test "a drill can be reached, played and left by the keyboard alone" {
  tab = open_with(quiet_settings)
  for key in ["tab", "tab", "enter", "tab", "tab", "tab", "enter"] { tab.press(key) }
  for round in 1..=5 {
    expect text_of(tab, ".eyebrow, h2") == "Round {round} of 5 | Drill: Reversed ratio"

    // An arrow brings the focus back from the masthead.
    for key in ["shift+tab", "up", "right", "enter"] { tab.press(key) }
    wait(5s)
    expect text_of(tab, ".guessed") == "0.27 turns clockwise"
    tab.press("enter")
  }

  for key in ["tab", "tab", "enter", "tab", "enter"] { tab.press(key) }
  expect tab.is_focused("Start a shift")
}

test "nothing that's pressed at random in a drill breaks the page" {
  set_time_limit(120s)
  tab = open_with(quiet_settings)
  start_drill(tab, :upside_down)
  pass_rounds(tab, 3)
  tab.run_random_steps(40)
}
