// What's kept of a shift, so that it can be gone on with. The bench's number gives its machines,
// and the guesses give its points.
import json { Json }
import ./clock { SpareSeconds }
import ./entry
import ./lessons { Lesson }
import ./shift { Attempt, BenchNumber, Deal, Round, Shift, round_count }

// `asking` is the round after the last guess, and `revealing` is the round of that guess.
pub type Place = asking(notches: Int, ms_left: Int) | revealing | summary

// Each guess is in notches, so a round that had none is a zero.
pub data Bookmark {
  bench: BenchNumber,
  is_timed: Bool,
  deal: Deal,
  guesses: List<Int>,
  place: Place,
  spare_seconds: SpareSeconds = 0,
}

pub Bookmark is Json { is_saved = true }

pub fn Bookmark.of(played: Shift, place: Place) -> Bookmark {
  guesses =
    played.attempts.map(attempt => entry.notches_of(attempt.round.puzzle.question, attempt.guess))
  Bookmark {
    bench: played.bench,
    is_timed: played.is_timed,
    deal: played.deal,
    guesses,
    place,
    spare_seconds: played.spare_seconds,
  }
}

// Whether the shift has a guess in, and isn't finished.
pub fn Bookmark.is_under_way(self) -> Bool { 0 < @guesses.size < round_count }

pub fn Bookmark.shift(self) -> Shift {
  require @guesses.size <= round_count
  claim result.bench == @bench and result.is_timed == @is_timed and result.deal == @deal
  claim result.attempts.size == @guesses.size
  claim if @is_timed and @guesses.size > 0 { result.spare_seconds == @spare_seconds }
  claim every i, attempt in result.attempts {
    attempt.round == Round.of(@bench, Lesson.all[i])
      and attempt.guess == entry.guess_of(Lesson.all[i].question, @guesses[i])
  }

  var replayed = Shift(@bench, @is_timed, @deal)
  for i, notches in @guesses {
    lesson = Lesson.all[i]
    guess = entry.guess_of(lesson.question, notches)
    attempt = Attempt { round: Round.of(@bench, lesson), guess }

    // Only what the last guess left matters.
    replayed.record(attempt, ms_left: 1000 * @spare_seconds)
  }

  replayed
}

// This is none unless the text holds a shift that could have been played.
pub fn read(text: Str) -> Bookmark? {
  claim if result is some(found) { found.guesses.size <= round_count }

  found = try json.try_decode<Bookmark>(text)
  if found.makes_sense() { found } else { none }
}

fn Bookmark.makes_sense(self) -> Bool {
  if @guesses.size > round_count { return false }
  if @spare_seconds > 0 and (not @is_timed or @guesses.is_empty()) { return false }
  for i, notches in @guesses {
    if not entry.can_reach(Lesson.all[i].question, notches) { return false }
  }

  match @place {
    :asking(notches, ms_left) => Lesson.all.get(@guesses.size) is some(lesson)
      and entry.can_reach(lesson.question, notches)
      and ms_left >= 0
    :revealing => @guesses.size > 0
    :summary => @guesses.size == round_count
  }
}
