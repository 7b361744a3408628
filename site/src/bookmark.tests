import ./puzzle { Question }

// Browsers hold texts like this one, so it has to go on being read.
const sample = `{"bench":42,"is_timed":true,"deal":"from_link",`
  + `"guesses":[-67,0,50],"place":{"asking":[3,9500]},"spare_seconds":4}`

test "a saved text gives its shift, with the points that its guesses earned" {
  found = read(sample) else panic("it wasn't read")
  expect found.place == :asking(3, 9500) and json.encode(found) == sample
  expect found.shift().spare_seconds == 4
  expect found.shift().attempts.map(attempt => attempt.points()) == [100, 0, 86]
}

test "a text from before seconds were carried gives the same shift, with none to spare" {
  older = `{"bench":42,"is_timed":true,"deal":"from_link",`
    + `"guesses":[-67,0,50],"place":{"asking":[3,9500]}}`
  newer = read(sample) else panic("it wasn't read")
  expect read(older) == Bookmark { ..newer, spare_seconds: 0 }
}

type Dialed = Int where -300 <= it <= 300
type MsLeft = Int where 0 <= it <= 12_000
type Dialings = List<(Dialed, MsLeft)> where it.size <= 10

fn notches_for(question: Question, dialed: Dialed) -> Int {
  if question == :travel { dialed } else { dialed.floor_mod(13) }
}

test "any shift that can be played reads back the same" (bench: BenchNumber, dialings: Dialings) {
  var played = Shift(bench, true, :at_random)
  for (dialed, ms_left) in dialings {
    round = played.next_round() else panic("a shift has ten rounds")
    notches = notches_for(round.puzzle.question, dialed)
    check_reads_back(played, :asking(notches, 0))
    guess = entry.guess_of(round.puzzle.question, notches)
    played.record(Attempt { round, guess }, ms_left: ms_left)
    check_reads_back(played, :revealing)
  }

  if played.is_over() { check_reads_back(played, :summary) }
}

fn check_reads_back(played: Shift, place: Place) {
  found = read(json.encode(Bookmark.of(played, place))) else panic("it wasn't read")
  expect found.shift() == played and found.place == place
}

test "a text that no shift could have left isn't read" {
  (part, damaged) = each(
    (sample[..], ""),
    (sample[..], "null"),
    (`]},"spare_seconds":4}`, "]"),
    ("42", "10000"),
    (`"deal":"from_link",`, ""),
    ("50]", "50,13]"),
    ("50]", "50,1,1,1,1,1,1,1]"),
    ("50]", "50,1,1,1,1,1,1,1,1]"),
    ("-67", "-301"),
    ("-67", "-9223372036854775808"),
    ("-67", "9223372036854775807"),
    ("[3,", "[13,"),
    ("[3,", "[-1,"),
    ("9500", "-1"),
    (":4}", ":6}"),
    (":4}", ":-1}"),
    ("true", "false"),
    ("-67,0,50", ""),
    (`{"asking":[3,9500]}`, `"summary"`),
  )

  expect read(sample.replace(part, damaged)) is none
}

test "there's no run to come back to before the first guess" {
  expect read(json.encode(Bookmark.of(Shift(42, true, :at_random), :revealing))) is none
}
