// The stages at which a slip would be costly, and would be told from any other.
import ./blame { Slip, Suspect }
import ./book
import ./entry { notches_per_turn }
import ./puzzle { most_travel }
import ./ratio { Ratio }
import ./scoring
import ./train { Stage }

const most_points = 50

// The guess that comes nearest to a travel. A notch of the dial is a hundredth of a turn, so this
// is also the figure that the page prints for it.
pub fn nearest_guess(travel: Ratio) -> Ratio {
  claim 100 % result.bottom == 0
  claim 200 * (result.top * travel.bottom - travel.top * result.bottom).abs()
    <= result.bottom * travel.bottom
  claim if 4 * travel.top.abs() >= travel.bottom { scoring.is_close(result, travel) }

  Ratio(travel.hundredths(), notches_per_turn)
}

pub spec fn is_trap(stages: [Stage], slip: Slip, trap: Suspect) -> Bool {
  (figure, guess) = (trap.outcome, nearest_guess(trap.outcome))
  stages.size > 0
    and trap.slip == slip
    and blame.accounts_for(:travel, stages, trap)
    and figure.bottom <= 4 * figure.top.abs() <= 12 * figure.bottom
    and scoring.points(guess, train.travel(stages)) <= 50
    and book.mark(:travel, stages, guess) == :slip(slip)
}

// The misreadings of a travel that are traps for this slip, from the crank onward.
pub fn traps(stages: [Stage], slip: Slip) -> List<Suspect> {
  require stages.size > 0
  claim every it in result { is_trap(stages, slip, it) }

  var found = List<Suspect>()
  for it in blame.misreadings(:travel, stages) {
    if it.slip == slip and is_costly_and_plain(stages, it) { found.push(it) }
  }

  found
}

// Whether its figure is on the dial, loses half the points, and could come from no other slip.
fn is_costly_and_plain(stages: [Stage], misreading: Suspect) -> Bool {
  require stages.size > 0
  spec figure = misreading.outcome
  claim if result { figure.bottom <= 4 * figure.top.abs() <= 12 * figure.bottom }
  claim if result { figure != train.travel(stages) }

  (size, guess) = (misreading.outcome.abs(), nearest_guess(misreading.outcome))
  Ratio(1, 4).is_at_most(size)
    and size.is_at_most(Ratio(most_travel))
    and scoring.points(guess, train.travel(stages)) <= most_points
    and book.mark(:travel, stages, guess) == :slip(misreading.slip)
}
