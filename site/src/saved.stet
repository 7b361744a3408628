// What the browser remembers between visits.
import json { Json }
import storage
import ./shift { Shift }

data Kept { best_total: Int? = none, is_muted: Bool = false }
Kept is Json

live kept = storage.slot("chalk-marks", Kept {})

// The best total of a shift against the clock, on a bench that was dealt at random.
pub live best_total = @kept.value.best_total
pub live is_muted = @kept.value.is_muted

pub fn note_total(finished: Shift) {
  @kept.change(it => it.best_total = finished.best_after(it.best_total))
}

pub fn set_muted(muted: Bool) { @kept.change(it => it.is_muted = muted) }
