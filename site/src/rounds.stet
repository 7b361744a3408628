// The two screens of a round, for a shift or a drill.
import ./asking { Asking }
import ./clock { Timer }
import ./revealing { Revealing }
import ./step { Move, Step }

// `children` is drawn when the rounds have ended, and `to_ending` names the button that leads there
// once `is_over`. Any `remark` comes with the verdict.
pub view Rounds(
  step: Step,
  is_over: Bool,
  to_ending: Str,
  children: view(),
  timer: Timer? = none,
  remark: Text? = none,
  on.move: Move,
  on.tick: Int,
) {
  match step {
    :asking(round, notches) => <Asking
      key={round.topic}
      round={round}
      notches={notches}
      timer={timer}
      on.choose={on.move(:choose(value))}
      on.answer={on.move(:give)}
      on.tick={on.tick(value)}
    />
    :revealing(attempt, _) => <Revealing
      key={attempt.round.topic}
      attempt={attempt}
      remark={remark}
      onward={if is_over { to_ending } else { "Next round" }}
      on.verdict={on.move(:judge)}
      on.leave={on.move(:go_on)}
    />
    :ended => children()
  }
}
