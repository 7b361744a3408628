import test_tabs { BrowserTab, open_tab, wait }
import ./helpers { text_of }

// Each note that's been played, and when it begins.
data Note { frequency: F64, begins: Moment }
shared type Listener { notes: List<Note> = [] }

Listener is Speaker {
  fn play(edit self, frequency: F64, _volume: F64, _seconds: F64, delay: F64) {
    delay_ms = (1000.0 * delay).round().to_int() else panic("that's no delay")
    @notes.push(Note { frequency, begins: Clock.now() + 1ms * delay_ms })
  }
}

with test_tabs, Speaker = Listener {}

const click = 1900.0
const spot_on_bell = [659.3, 830.6, 987.8, 1318.5]

fn notes_from(start: Moment) -> List<F64> {
  Speaker.notes.filter(note => note.begins >= start).map(note => note.frequency)
}

fn turn_crank(tab: BrowserTab, hundredths: Int) {
  tab.type("Your guess", "{hundredths}")
  wait(100ms)
  tab.click("Turn the crank")
}

fn start_drill(tab: BrowserTab) {
  tab.click("Your slips")
  tab.click("Drill: Wrong direction")
}

test "a run that's watched to its end ratchets, and rings its bell once" {
  tab = open_tab("/?bench=42")
  tab.click("Start a shift")
  turn_crank(tab, -67)
  start = Clock.now()
  wait(5s)
  expect notes_from(start) == List.filled(36, click) + spot_on_bell

  again = Clock.now()
  tab.click("Run again")
  wait(5s)
  expect notes_from(again) == List.filled(36, click)
}

test "case 7: the round after a run that was cut short is silent until its dial is moved" {
  tab = open_tab("/?bench=42")
  tab.click("Start a shift")
  turn_crank(tab, -67)
  wait(5s)
  tab.click("Run again")
  tab.click("Next round")
  start = Clock.now()
  wait(5s)
  expect text_of(tab, ".eyebrow") == "Round 2 of 10" and notes_from(start) == []
  tab.press("up")
  expect notes_from(start) == [click]
}

test "case 8: a drill that's left as its machine runs makes no more sound" {
  tab = open_tab("/")
  tab.set_frame_rate(10)
  start_drill(tab)
  turn_crank(tab, 50)
  tab.click("Back to the start")
  start = Clock.now()
  wait(10s)
  expect notes_from(start) == []
}
