// Looking at the slip book. It's drawn in place of the game's first screen or day book, which is
// left as it is underneath.
import widgets/dialog
import ./saved

pub var is_book_open = false

pub fn open_book() {
  saved.read_book_again()
  @is_book_open = true
}

pub fn close_book() { @is_book_open = false }

pub action ask_to_clear() {
  skip if running

  is_sure = await dialog.confirm(
    "Clear the book?",
    detail: "Its guesses and drill results will be lost. Your best score and your shift will stay.",
    accept: "Clear",
    decline: "Keep it",
    is_destructive: true,
  )

  if is_sure { saved.clear_book() }
}
