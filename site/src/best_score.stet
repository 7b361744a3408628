// The best total of a shift against the clock, on a bench that was dealt at random.
//
// It's saved as a record, and whatever best is shown gets one. The kept shift and an older page's
// settings can each hold a best that has no record yet, so the highest of the three is shown.
import storage
import ./kept_shift
import ./older_settings
import ./shift { Shift, round_count }

// A finished shift that's kept counts, so that it can't outlast its record.
pub live total = if kept_shift.latest is some(kept) and kept.guesses.size == round_count {
  kept.shift().best_after(@highest_saved)
} else {
  @highest_saved
}

live highest_saved = [@records.max(), @older_total].filter_map(it => it).max()

// Today's form. Each record is a key of its own, as in "chalk-marks-best/422", so no write can
// lower the best. Another tab may be behind, and so is this one until what a crash took has been
// put back.
const record_prefix = "chalk-marks-best/"
var records = read_records()
live other_records = storage.watch(record_prefix, on.outside_change: @records = read_records())

fn read_records() -> List<Int> {
  Storage.keys(:unsent).filter_map(key => key.strip_prefix(record_prefix)?.to_int())
}

// Returns false if there's no room for it.
fn record(best: Int?) -> ignorable Bool {
  points = best else return true
  is_recorded = @records.has(points) or Storage.set(:unsent, "{record_prefix}{points}", "")
  @records = read_records()
  is_recorded
}

task record_what_is_shown {
  restart on @total

  record(@total)
}

// This comes before the kept shift is replaced, since that may be all that holds the best. If
// storage is full, the shift is discarded to make room for the record, and this returns false.
pub fn record_ahead_of_shift() -> Bool {
  best = @total
  if record(best) { return true }
  kept_shift.discard()
  record(best)
  false
}

// The older form. It's still kept up to date, because a slot holds a value that it couldn't save.
// So when there's no room for a record or the shift, a new best shows until the page is reloaded.
live older_total = older_settings.slot.value.best_total

pub fn update_older_form(finished: Shift) {
  older_settings.slot.change(it => it.best_total = finished.best_after(it.best_total))
}
