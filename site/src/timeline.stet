// A chart of when each of the two marks comes back to the place where they touch.
import ./ratio { Ratio }
import ./shift { Attempt }

const left = 62.0
const width = 228.0

// After how many turns of the crank a wheel finishes each of its own turns, up to `until`.
fn returns(speed: Ratio, until: Ratio) -> List<Ratio> {
  whole_turns = speed.abs().times(until)
  List.filled_by(
    whole_turns.top / whole_turns.bottom,
    i => Ratio((i + 1) * speed.bottom, speed.top.abs()),
  )
}

fn x_of(crank_turns: Ratio, span: Int) -> F64 { left + width * crank_turns.to_float() / F64(span) }

pub view Timeline(attempt: Attempt, cranked: Ratio) {
  live pairs = attempt.round.puzzle.machine.pairs
  live marked = @pairs[@pairs.size - 1]
  live span = max(attempt.answer().top, attempt.guess?.top else 0)

  <figure class="timeline">
    <figcaption>"Each dot is a mark coming back round"</figcaption>
    <svg
      viewBox="0 0 302 70"
      role="img"
      aria-label="The marks come back together after {attempt.answer().top} turns of the crank"
    >
      <text class="label" y="60">"crank"</text>
      for turn in 0..=@span {
        x = x_of(Ratio(turn), @span)
        <path class="grid" d="M {x} 2 V 48"/>
        if attempt.guess == Ratio(turn) { <circle class="pin" cx={x} cy="60" r="9"/> }
        <text class="turn" class.pinned={attempt.guess == Ratio(turn)} x={x} y="60">"{turn}"</text>
      }
      <path
        class="playhead"
        class.together={cranked == attempt.answer()}
        d="M {x_of(cranked, @span)} 14 V 36"
      />
      for i, wheel in [@marked.driver, @marked.driven] key i {
        y = 14 + 22 * i
        <g class="row-{i}">
          <text class="label" y={y}>"{wheel.teeth} teeth"</text>
          <path class="track" d="M {left} {y} H {x_of(cranked, @span)}"/>
          <circle class="start" cx={left} cy={y} r="3"/>
          for n, time in returns(wheel.speed, cranked) key n {
            <circle class="return" cx={x_of(time, @span)} cy={y} r="5"/>
          }
        </g>
      }
    </svg>
  </figure>
}
