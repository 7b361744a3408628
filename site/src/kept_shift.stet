// The shift that the browser keeps between visits.
import json
import ./bookmark { Bookmark }

// The shift has a key of its own, so that damage to it can't touch the best score or the sound.
// It's in `:unsent`, since a browser that's killed loses its last saves to `:local`, and that would
// give a round a second guess.
pub const key = "chalk-marks-shift"

// What was stored when this tab last read or wrote it.
var text = Storage.get(:unsent, key)
pub live latest = bookmark.read(@text else "")

// Reads the shift again, and returns whether another tab has moved it on, replaced it or left it.
pub fn catch_up() -> Bool {
  stored = Storage.get(:unsent, key)
  if stored == @text { return false }
  @text = stored

  // A text that can't be read is no reason to stop playing.
  stored is none or @latest is not none
}

pub fn save(newer: Bookmark?) {
  @text = newer.map(it => json.encode(it))

  // If storage is full, an older bookmark mustn't stay, or a reload would go back in time.
  if not Storage.set(:unsent, key, @text) { discard() }
}

pub fn discard() {
  _ = Storage.set(:unsent, key, none)
  @text = Storage.get(:unsent, key)
}
