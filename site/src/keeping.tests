// The browser keeps a shift when its page goes away.
import test_tabs { BrowserTab, css, open_tab, wait }
import ./helpers { guess_travel, pass_rounds, start_shift, text_of }

with test_tabs

const go_on = "Go on with your shift"

test "a round comes back from a reload with its points, its guess and its time" {
  tab = start_shift()
  for guess in [-67, 125] {
    guess_travel(tab, guess)
    tab.click("Next round")
  }

  tab.type("Your guess", "44")
  wait(6s)
  tab.reload()
  wait(1m)
  tab.click(go_on)
  expect text_of(tab, ".eyebrow") == "Round 3 of 10" and text_of(tab, ".score") == "200 points"
  expect text_of(tab, ".readout") == "0.44 turns clockwise"
  wait(8950ms)
  expect text_of(tab, ".countdown") == "1"
  wait(1050ms)
  expect text_of(tab, ".countdown") == ""
  wait(5s)
  expect text_of(tab, ".score") == "300 points"
}

// What the clock's dial shows, which is finer than its figure.
fn ms_on_clock(tab: BrowserTab) -> Int? {
  if tab.count(css(".countdown")) == 0 { return none }
  round = try text_of(tab, ".eyebrow").words().list()[1].to_int()
  seconds = [12, 16, 16, 15, 16, 20, 19, 24, 23, 28][round - 1]
  offset = try (try tab.attribute(css(".remaining"), "stroke-dashoffset")).to_float()
  ((1.0 + offset) * F64(1000 * seconds)).round().to_int()
}

// The round, its machine, its guess, any verdict and the points, once any run is over.
fn standing(tab: BrowserTab) -> Text {
  if tab.is_visible("Skip") { tab.click("Skip") }
  frame = if tab.count(css(".bench")) == 1 { tab.attribute(css(".bench"), "viewBox") } else { none }
  "{frame else ""} {text_of(tab, ".score, .eyebrow, .readout, .verdict, .figures, .ledger")}"
}

type Absence = reloading | going_back | closing
type Move = nudge | look(tenths: Tenths) | press_on | come_back(Absence)
type Tenths = Int where 0 <= it <= 70
type Moves = List<Move> where it.size <= 12

fn come_back(tab: BrowserTab, absence: Absence) -> BrowserTab {
  match absence {
    :reloading => tab.reload()
    :going_back => {
      tab.visit("/?bench=7")
      tab.back()
    }
    :closing => {
      tab.close()
      return open_tab("/")
    }
  }

  tab
}

fn check_comes_back(tab: BrowserTab, absence: Absence) -> BrowserTab {
  // A round with under a second left may be over when it comes back, so it's let run out.
  if ms_on_clock(tab) is some(left) and left <= 1000 { wait(1100ms) }
  (before, had) = (standing(tab), ms_on_clock(tab))
  again = come_back(tab, absence)
  again.set_frame_rate(4)
  wait(3s)
  expect text_of(again, ".eyebrow") == "" and text_of(again, ".primary") == go_on
  again.click(go_on)
  expect standing(again) == before
  if had is some(most) {
    expect ms_on_clock(again) is some(left) and most - 1000 <= left <= most
  } else {
    expect ms_on_clock(again) is none
  }

  again
}

test "however a shift is played and interrupted, it comes back as it was" (
  is_timed: Bool,
  is_late: Bool,
  moves: Moves,
) {
  set_time_limit(120s)
  var tab =
    start_shift(button: if is_timed { "Start a shift" } else { "Practice without the clock" })
  if is_late { pass_rounds(tab, 8) }
  for move in moves + [Move.come_back(:reloading)] {
    match move {
      :nudge => tab.press("down")
      :look(tenths) => wait(100ms * tenths + 30ms)
      :press_on => {
        if tab.is_visible("Skip") { tab.click("Skip") } else { tab.press("right") }
        if not tab.is_visible("The day book") { tab.click(css(".primary")) }
      }
      :come_back(absence) => tab = check_comes_back(tab, absence)
    }
  }
}

test "short looks between reloads add up to no more than the round's time" {
  set_time_limit(120s)
  look_ms = each(90, 500, 990, 1010, 5000)
  tab = start_shift()
  var looked_ms = 0
  while tab.count(css(".countdown")) == 1 {
    expect looked_ms < 12_000
    wait(1ms * look_ms)
    looked_ms += look_ms
    tab.reload()
    tab.click(go_on)
  }

  tab.click("Skip")
  expect text_of(tab, ".verdict") == "Out of time"
}
