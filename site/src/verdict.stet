// The top of the ticket while the machine runs, and afterward.
import ./ratio { Ratio }
import ./shift { Attempt }
import ./wording

pub view Verdict(attempt: Attempt, is_judged: Bool, on.skip) {
  <header>
    <hgroup>
      <p class="eyebrow">"{attempt.round.topic.place()} · {attempt.round.topic.title()}"</p>
      <h2 class="verdict" aria-live="polite">
        if is_judged { {attempt.grade().title} } else { "The machine runs…" }
      </h2>
    </hgroup>
    if is_judged {
      <p class="points" class.good={attempt.is_right()}>
        "+{attempt.points()}"<span class="sr-only">" points"</span>
      </p>
    } else {
      <button class="ghost small" on.click={on.skip()}>"Skip"</button>
    }
  </header>
}

// Until the guess is judged, the machine's figure counts up as it runs.
pub view Figures(attempt: Attempt, cranked: Ratio, is_judged: Bool) {
  live question = attempt.round.puzzle.question
  live so_far = if @question == :travel { cranked.times(attempt.answer()) } else { cranked }
  live shown = if is_judged { attempt.answer() } else { @so_far }

  <dl class="figures">
    <dt>"You said"</dt>
    <dd class="guessed">{attempt.guess.map(it => wording.amount(@question, it)) else "nothing"}</dd>
    <dt>
      if @question == :travel { "It went" } else if is_judged { "They took" } else { "So far" }
    </dt>
    <dd class="actual">{wording.amount(@question, @shown)}</dd>
  </dl>
}
