// One game: a round of each lesson, in order.
import ./blame { Suspect }
import ./book { Mark }
import ./clock { SpareSeconds, most_carried }
import ./generator
import ./lessons { Lesson }
import ./puzzle { Puzzle }
import ./ratio { Ratio }
import ./scoring { Grade, full_marks }
import ./topic { Topic }

pub const last_bench = 9999

// A bench's number settles all of its machines, so a friend can be sent the same ones.
pub type BenchNumber = Int where 1 <= it <= last_bench

pub const round_count = Lesson.all.size
pub const perfect_total = round_count * full_marks

pub data Round { topic: Topic, puzzle: Puzzle }

pub fn Round.of(bench: BenchNumber, lesson: Lesson) -> Round {
  Round { topic: :lesson(lesson), puzzle: generator.generate(bench, lesson) }
}

pub fn Round.number(self) -> Int { @topic.number() }

// The guess is none if the time ran out before one was made.
pub data Attempt { round: Round, guess: Ratio? }

pub fn Attempt.answer(self) -> Ratio { @round.puzzle.answer() }
pub fn Attempt.grade(self) -> Grade { scoring.grade(@guess, @answer()) }

pub fn Attempt.points(self) -> Int {
  spec answer = @round.puzzle.answer()
  claim if @guess is some(given) { result == scoring.points(given, answer) } else { result == 0 }

  guess = @guess else return 0
  scoring.points(guess, @answer())
}

pub fn Attempt.suspects(self) -> List<Suspect> {
  spec puzzle = @round.puzzle
  claim every it in result {
    blame.accounts_for(puzzle.question, puzzle.machine.stages, it)
      and @guess is some(given)
      and scoring.is_close(given, it.outcome)
      and not scoring.is_close(given, puzzle.answer())
  }

  // None is left out or put in another order on its way to the page.
  claim if @guess is some(given) {
    result == blame.suspects(puzzle.question, puzzle.machine.stages, given)
  }

  guess = @guess else return []
  blame.suspects(@round.puzzle.question, @round.puzzle.machine.stages, guess)
}

// What the guess counts for in the slip book.
pub fn Attempt.mark(self) -> Mark? {
  spec puzzle = @round.puzzle
  claim result == @guess.map(given => book.mark(puzzle.question, puzzle.machine.stages, given))

  book.mark(@round.puzzle.question, @round.puzzle.machine.stages, try @guess)
}

// Whether the guess is within a tenth of the answer.
pub fn Attempt.is_right(self) -> Bool {
  claim result == (@guess is some(given) and scoring.is_close(given, @answer()))

  // In Stet 56, a page takes `@mark() == some(:right)` to be false, so this has to be a pattern.
  @mark() is some(:right)
}

// How a shift came by its bench. Whoever has a link may have seen its machines already.
pub type Deal = at_random | from_link

pub type Shift {
  pub readonly bench: BenchNumber,
  pub readonly is_timed: Bool,
  pub readonly deal: Deal,
  pub readonly attempts: List<Attempt> = [],

  // What the latest guess left for the next round, which may not be able to take it all.
  pub readonly spare_seconds: SpareSeconds = 0,
}
  claim @attempts.size <= round_count
  claim if not @is_timed or @attempts.is_empty() { @spare_seconds == 0 }

pub fn Shift.new(bench: BenchNumber, is_timed: Bool, deal: Deal) -> Shift {
  Shift { bench, is_timed, deal }
}

pub fn Shift.is_over(self) -> Bool { @attempts.size == round_count }
pub fn Shift.total(self) -> Int { @attempts.sum(attempt => attempt.points()) }

// The best total so far, once this shift is taken into account.
pub fn Shift.best_after(self, best: Int?) -> Int? {
  spec counts = @is_timed and @deal == :at_random and @attempts.size == 10
  claim if not counts { result == best }
  claim if counts { result is some(total) and total >= @total() }
  claim if best is some(before) { result is some(after) and after >= before }
  claim result == best or result == @total()

  if not @is_over() or not @is_timed or @deal == :from_link { return best }
  max(best else @total(), @total())
}

pub fn Shift.next_round(self) -> Round? { Round.of(@bench, try Lesson.all.get(@attempts.size)) }

// The next round's puzzle takes as many of the spare seconds as leave too little time to count.
pub fn Shift.carried_into(self, next: Puzzle) -> Int {
  claim 0 <= result <= @spare_seconds
  claim result == @spare_seconds or next.can_be_counted_in(next.seconds() + result + 1)

  min(@spare_seconds, next.most_extra_seconds())
}

// What that round's clock begins with.
pub fn Shift.seconds_for(self, next: Puzzle) -> Int {
  claim result == next.seconds() + @carried_into(next)
  claim next.seconds() <= result <= next.seconds() + 5
  claim not next.can_be_counted_in(result)

  next.seconds() + @carried_into(next)
}

// Only the next round's attempt is taken, so a guess can't be changed once the answer is known.
pub fn Shift.record(edit self, attempt: Attempt, ms_left: Int = 0) {
  require ms_left >= 0
  spec is_due = attempt.round.topic is :lesson(lesson) and Int(lesson) == old @attempts.size
  claim if is_due { @attempts == old @attempts + [attempt] } else { identical(self, old self) }
  claim if is_due { 1000 * @spare_seconds <= ms_left }
  claim if is_due and @is_timed { @spare_seconds == 5 or ms_left < 1000 * (@spare_seconds + 1) }

  if attempt.round.topic is :lesson(lesson) and Int(lesson) == @attempts.size {
    @attempts.push(attempt)
    if @is_timed { @spare_seconds = min(ms_left / 1000, most_carried) }
  }
}
