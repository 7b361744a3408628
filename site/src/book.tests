import ./entry
import ./generator
import ./lessons { Lesson }

fn marks_on_bench_42(guesses: [Int]) -> List<Mark> {
  List.filled_by(guesses.size, i => {
    asked = generator.generate(42, Lesson.all[i])
    guess = entry.guess_of(asked.question, guesses[i]) else panic("zero is no guess")
    mark(asked.question, asked.machine.stages, guess)
  })
}

fn book_of(marks: [Mark]) -> Book {
  var book = Book()
  for it in marks { book.enter(it) }
  book
}

// Two stages fit round 2's guess, and two kinds fit those of rounds 7 and 8.
test "a miss counts for a slip if one kind fits it, at however many stages" {
  expect marks_on_bench_42([-67, -125, 150, 3, 108, -104, 3, -87, 3, 60]) == [
    :right, :slip(:wrong_way), :other_miss, :right, :right,
    :right, :other_miss, :other_miss, :right, :other_miss,
  ]
}

test "a guess is right up to a tenth away from the answer, and no further" {
  expect [-59, -60, -73, -74].flat_map(guess => marks_on_bench_42([guess]))
    == [:other_miss, :right, :right, :other_miss]
}

test "the book has the last fifty marks" (marks: List<Mark>) {
  all = List.filled(45, Mark.right) + marks
  expect book_of(all).marks == all[max(all.size - 50, 0)..]
}

test "an empty book lists the slips in the order for ties" {
  expect Book().ranked() == [:wrong_way, :upside_down, :missed_axle, :ignored_sizes, :skipped]
  expect Book().usual_slip() is none
}

test "a usual slip needs three, and more than any other slip" {
  (skipped, upside_down, usual) = each((2, 0, false), (3, 0, true), (3, 2, true), (3, 3, false))
  book = book_of(
    List.filled(skipped, Mark.slip(:skipped))
      + List.filled(upside_down, Mark.slip(:upside_down))
      + List.filled(9, Mark.other_miss)
  )

  expect book.usual_slip() == if usual { some(Slip.skipped) } else { none }
  expect book.ranked()[0] == if skipped > upside_down { Slip.skipped } else { Slip.upside_down }
}

// Browsers hold texts like this one, so it has to go on being read.
const sample = `{"marks":["right",{"slip":"wrong_way"},"other_miss"],"drilled":[["missed_axle",2]]}`

test "a saved text gives its book" {
  var book = book_of([:right, :slip(:wrong_way), :other_miss])
  book.note_drill(:missed_axle, 2)
  expect json.encode(book) == sample and json.try_decode<Book>(sample) == book
}
