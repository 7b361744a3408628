// What the browser remembers between visits.
import json { Json }
import storage
import ./book { Book, Mark }
import ./bookmark { Bookmark }
import ./drill { Drill }
import ./shift { Shift, round_count }

// A browser that's killed loses its last saves to `:local`, where this is, but none to `:unsent`.
// So the best score is recorded there too, and `is_muted` is only read, as older pages saved it.
data Kept { best_total: Int? = none, is_muted: Bool = false }
Kept is Json

live kept = storage.slot("chalk-marks", Kept {})

live chosen_muted = storage.slot<Bool?>("chalk-marks-muted", none, area: :unsent)
pub live is_muted = @chosen_muted.value else @kept.value.is_muted

pub fn set_muted(muted: Bool) { @chosen_muted.set(muted) }

// Each record is a key of its own, as in "chalk-marks-best/422", so no write can lower the best.
// Another tab may be behind, and so is this one until what a crash took has been put back.
const record_prefix = "chalk-marks-best/"
var records = read_records()
live other_records = storage.watch(record_prefix, on.outside_change: @records = read_records())

fn read_records() -> List<Int> {
  Storage.keys(:unsent).filter_map(key => key.strip_prefix(record_prefix)?.to_int())
}

// The best total of a shift against the clock, on a bench that was dealt at random. A finished
// shift that's kept counts too, so that it can't outlast its record.
pub live best_total = if @kept_shift is some(played) and played.guesses.size == round_count {
  played.shift().best_after(@best_saved)
} else {
  @best_saved
}

live best_saved = [@records.max(), @kept.value.best_total].filter_map(it => it).max()

pub fn note_total(finished: Shift) {
  @kept.change(it => it.best_total = finished.best_after(it.best_total))
}

task record_what_is_shown {
  restart on @best_total

  record(@best_total)
}

// Returns false if there's no room for it.
fn record(best: Int?) -> ignorable Bool {
  total = best else return true
  is_recorded = @records.has(total) or Storage.set(:unsent, "{record_prefix}{total}", "")
  @records = read_records()
  is_recorded
}

// The shift has a key of its own, so that damage to it can't touch the best score or the sound.
// It's in `:unsent`, since a browser that's killed loses its last saves to `:local`, and that would
// give a round a second guess.
pub const shift_key = "chalk-marks-shift"

// What was stored when this tab last read or wrote it.
var shift_text = Storage.get(:unsent, shift_key)
pub live kept_shift = bookmark.read(@shift_text else "")

// Reads the shift again, and returns whether another tab has moved it on, replaced it or left it.
pub fn catch_up() -> Bool {
  latest = Storage.get(:unsent, shift_key)
  if latest == @shift_text { return false }
  @shift_text = latest

  // A text that can't be read is no reason to stop playing.
  latest is none or @kept_shift is not none
}

// Returns false, and saves nothing, if another tab has got there first. A tab that was frozen may
// not have heard of that.
pub fn keep_shift(latest: Bookmark?) -> Bool {
  if catch_up() { return false }
  best = @best_total
  @shift_text = latest.map(it => json.encode(it))
  if not record(best) or not Storage.set(:unsent, shift_key, @shift_text) {
    // The storage is full. An older bookmark mustn't stay, or a reload would go back in time. The
    // best score has the first claim on the room that it leaves.
    _ = Storage.set(:unsent, shift_key, none)
    record(best)
    @shift_text = Storage.get(:unsent, shift_key)
  }

  true
}

// The book has a key of its own too. It's in the shift's area, so that a browser that's killed
// doesn't keep a guess in one and lose it from the other.
const book_key = "chalk-marks-book"
live kept_book = storage.slot(book_key, Book(), area: :unsent, shows_notice: false)
pub live slip_book = @kept_book.value

// A tab that was frozen may not have heard what the others entered.
pub fn read_book_again() { @kept_book.read_again() }

pub fn enter_in_book(mark: Mark) { @kept_book.change(it => it.enter(mark)) }

pub fn note_drill(finished: Drill) {
  @kept_book.change(it => it.note_drill(finished.slip, finished.right_count()))
}

pub fn clear_book() {
  @kept_book.set(Book())

  // Full storage may refuse even an empty book, but removing one takes no room.
  _ = Storage.set(:unsent, book_key, none)
}
