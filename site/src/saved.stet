// What the browser remembers between visits.
import json { Json }
import storage

data Kept { best_total: Int? = none }
Kept is Json

live kept = storage.slot("chalk-marks", Kept {})

// The best total of a shift against the clock.
pub live best_total = @kept.value.best_total

pub fn note_total(total: Int) {
  @kept.change(it => it.best_total = max(it.best_total else total, total))
}
