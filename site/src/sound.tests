import test_tabs { open_tab, wait }

// Each note that's been played, and when it begins.
data Note { frequency: F64, begins: Moment }
shared type Listener { notes: List<Note> = [] }

Listener is Speaker {
  fn play(edit self, frequency: F64, _volume: F64, _seconds: F64, delay: F64) {
    delay_ms = (1000.0 * delay).round().to_int() else panic("that's no delay")
    @notes.push(Note { frequency, begins: Clock.now() + 1ms * delay_ms })
  }
}

with test_tabs, Speaker = Listener {}

const click = 1900.0
const spot_on_bell = [659.3, 830.6, 987.8, 1318.5]

fn notes_from(start: Moment) -> List<F64> {
  Speaker.notes.filter(note => note.begins >= start).map(note => note.frequency)
}

test "a run that's watched to its end ratchets, and rings its bell once" {
  tab = open_tab("/?bench=42")
  tab.click("Start a shift")
  tab.type("Your guess", "-67")
  wait(1s)
  start = Clock.now()
  tab.click("Turn the crank")
  wait(5s)
  expect notes_from(start) == List.filled(36, click) + spot_on_bell
}
