// The slip book that the browser keeps between visits.
import storage
import ./book { Book, Mark }
import ./drill { Drill }

// The book has a key of its own. It's in the shift's area, so that a browser that's killed doesn't
// keep a guess in one and lose it from the other.
const key = "chalk-marks-book"
live slot = storage.slot(key, Book(), area: :unsent, shows_notice: false)
pub live latest = @slot.value

// A tab that was frozen may not have heard what the others entered.
pub fn read_again() { @slot.read_again() }

pub fn enter(mark: Mark) { @slot.change(it => it.enter(mark)) }

pub fn note_drill(finished: Drill) {
  @slot.change(it => it.note_drill(finished.slip, finished.right_count()))
}

pub fn clear() {
  @slot.set(Book())

  // Full storage may refuse even an empty book, but removing one takes no room.
  _ = Storage.set(:unsent, key, none)
}
