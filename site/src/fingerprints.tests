// A bench's number gives the same ten machines for good, since links and kept shifts depend on it.
// If a test here fails, an edit has changed a machine. Mend the edit, and never the fingerprints.
import codec
import sha256 { Sha256 }
import ./ratio { Ratio }
import ./scene { DrawnWheel, Scene }
import ./shift { Attempt, BenchNumber, Round, Shift, last_bench }
import ./train { Stage }

// They're dealt as a player gets them, so that the way from a number to its seed is covered too.
fn rounds_of(bench: BenchNumber) -> List<Round> {
  var played = Shift(bench, true, :from_link)
  while played.next_round() is some(round) { played.record(Attempt { round, guess: none }) }
  played.attempts.map(attempt => attempt.round)
}

fn describe_wheel(wheel: DrawnWheel) -> Text {
  kind = if wheel.is_gear { "gear" } else { "pulley" }
  place = "{wheel.center.x.to_fixed(3)} {wheel.center.y.to_fixed(3)}"
  "{kind} of {wheel.teeth} at {place} on level {wheel.level}, chalked {wheel.chalk is not none}"
}

// The question, its answer, the train, and where each wheel is drawn.
fn describe(round: Round) -> Text {
  answer = round.puzzle.answer()
  var words = "round {round.number()}: {round.puzzle.question.name} {answer.top}/{answer.bottom}\n"
  for i, drawn in Scene.of(round.puzzle).stages {
    link = round.puzzle.machine.stages[i].link
    words.add("{link.name}: {describe_wheel(drawn.driver)}; {describe_wheel(drawn.driven)}\n")
  }

  words
}

const benches_per_fingerprint = 250

const fingerprints: List<Text> = [
  "a79717821ecdf90d", "0e7c458d688f3125", "add38bc2d5841cf3", "1920c64ad23daca8",
  "16d56af57a16c3d4", "d71db9971b242e2d", "0069b6ff7b7d230f", "146197eee43d7e19",
  "d29465475c1fb19c", "785d320c70678cea", "da7b5577b73a2d83", "6713f2310c85b669",
  "74457c63a8784555", "43f3690714226534", "40520296edce64ff", "3ed7493673e6c819",
  "8573ad526b46233f", "eaef625d397a413b", "81891cfb6d1c269f", "2a50d6cdc8dd2c99",
  "5ba7251124682ba4", "02c478bfa8c99a95", "ad1e7f9aa5b5f9ff", "145469f63c82f04d",
  "5eeb1575644ae377", "d272f8580ac2a7c9", "84e39aaa129a569a", "700b0ebcbbaddfbc",
  "00254eec3cd4ef6f", "9439d1fd6ab58d31", "db631095ceb9b9c8", "687c129c5a7b6896",
  "f031397e145e51c8", "bd1a616eca48649c", "781148f0915993cc", "2161736f3153d384",
  "a47cdca00894af27", "669c6b30933cc15d", "4d3dc44057fffa57", "78f655c85097bc9c",
]

fn fingerprint(block: Int) -> Text {
  var hash = Sha256()
  first = block * benches_per_fingerprint + 1
  for bench in first..min(first + benches_per_fingerprint, last_bench + 1) {
    for round in rounds_of(bench) { hash.add(describe(round)) }
  }

  codec.hex(hash.digest()[..8])
}

test "every bench has the ten machines that it has always had" {
  set_time_limit(20m)
  expect fingerprints.size == last_bench.ceil_div(benches_per_fingerprint)
  block = each(0..fingerprints.size)
  expect fingerprint(block) == fingerprints[block]
}

test "bench 4's seventh round is a belt and two gears, whose marks meet after 2 turns" {
  seventh = rounds_of(4)[6].puzzle
  expect seventh.question == :meeting and seventh.answer() == Ratio(2)
  expect seventh.machine.stages == [
    Stage { link: :open_belt, driver: 32, driven: 16 },
    Stage { link: :mesh, driver: 36, driven: 48 },
  ]
}
