// Looking at the slip book. It's drawn in place of the game's first screen or day book, which is
// left as it is underneath.
import ./saved

pub var is_book_open = false

pub fn open_book() {
  saved.read_book_again()
  @is_book_open = true
}

pub fn close_book() { @is_book_open = false }
