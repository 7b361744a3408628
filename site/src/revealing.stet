// A round's answer. The machine runs, and then the guess is judged.
import icons { Icon }
import math { pi }
import ./bench { Bench }
import ./chalk { BlameRings, CrankArrow, DialFace, GuessTrail, MeetingPoint, ToothTrail }
import ./finding
import ./ledger { Ledger, Tags }
import ./ratio { Ratio }
import ./scene { Scene }
import ./shift { Attempt }
import ./sound
import ./timeline { Timeline }
import ./verdict { Figures, Verdict }
import ./wording

// The crank stops at whole steps, which is what its slider needs.
const steps_per_turn = 240
const clicks_per_run = 36

// How many turns of the crank settle the question.
fn crank_turns(attempt: Attempt) -> Int {
  if attempt.round.puzzle.question == :travel { 1 } else { attempt.answer().top }
}

fn run_ms(attempt: Attempt) -> F64 {
  F64(2200 + 400 * attempt.round.puzzle.machine.stages.size + 400 * crank_turns(attempt))
}

// `onward` names the button that leaves this screen, and any `remark` comes with the verdict.
pub view Revealing(attempt: Attempt, onward: Str, remark: Text? = none, on.verdict, on.leave) {
  var step = 0
  var is_running = false
  var is_judged = false
  var is_focus_on_slate = false
  live last_step = crank_turns(attempt) * steps_per_turn
  live cranked = Ratio(@step, steps_per_turn)
  live stages = attempt.round.puzzle.machine.stages

  // The stages give up their ratios one by one during the first run.
  live shown = if @is_judged {
    @stages.size
  } else {
    max((@step * @stages.size).ceil_div(@last_step), 1)
  }

  live blamed = if @is_judged { attempt.suspects().first()?.stage } else { none }
  live explanation = if @is_judged { finding.explain(attempt) } else { none }

  fn judge() {
    if @is_judged { return }
    @is_judged = true
    on.verdict()

    // Someone who has gone to the crank's controls is left to use them.
    if not @is_focus_on_slate { Window.focus("onward") }
  }

  // What makes a sound is a task, which stops when this screen goes. An action would play on.
  task ring_bell {
    run while @is_judged

    await sound.bell(attempt.grade())
  }

  task turn_crank {
    run while @is_running

    start = await Window.next_frame()
    var progress = 0.0
    while progress < 1.0 {
      now = await Window.next_frame()
      progress = min((now - start) / run_ms(attempt), 1.0)
      eased = (1.0 - (pi * progress).cos()) / 2.0
      next = (eased * F64(@last_step)).round().to_int_clamped(0, @last_step)
      if next * clicks_per_run / @last_step > @step * clicks_per_run / @last_step {
        sound.ratchet()
      }

      @step = next
    }

    stop_at(@last_step)
  }

  fn run() {
    @is_running = true
    turn_crank.restart()
  }

  fn stop_at(chosen: Int) {
    @is_running = false
    @step = chosen
    judge()
  }

  task begin {
    if not Window.matches_media("(prefers-reduced-motion: reduce)") { return run() }

    // The pause keeps a double click from landing on the button that leaves.
    @step = @last_step
    await sleep(700ms)
    judge()
  }

  // The Enter that gave the guess may still be held down, and mustn't leave the screen.
  <main tabindex="-1" autofocus on.keydown.enter={if event.repeat { event.prevent_default() }}>
    <div
      class="slate"
      on.focusin={@is_focus_on_slate = true}
      on.focusout={@is_focus_on_slate = false}
    >
      <RunningBench attempt={attempt} cranked={@cranked} shown={@shown} blamed={@blamed}/>
      <HandCrank step={@step} last_step={@last_step} on.turn={stop_at(value)} on.run={run()}/>
    </div>
    <section class="ticket">
      <Verdict attempt={attempt} is_judged={@is_judged} on.skip={stop_at(@last_step)}/>
      <Figures attempt={attempt} cranked={@cranked} is_judged={@is_judged}/>
      if @is_judged and remark is some(words) { <p class="trap-line">{words}</p> }
      if @explanation is some(words) { <p class="finding">{words}</p> }
      if attempt.round.puzzle.question == :meeting {
        <Timeline attempt={attempt} cranked={@cranked}/>
      }
      <Ledger stages={@stages} shown={@shown} blamed={@blamed}/>
      <footer>
        <button id="onward" class="primary" disabled={not @is_judged} on.click={on.leave()}>
          {onward}
        </button>
      </footer>
    </section>
  </main>
}

view RunningBench(attempt: Attempt, cranked: Ratio, shown: Int, blamed: Int?) {
  live scene = Scene.of(attempt.round.puzzle)
  live turns = cranked.to_float()

  <Bench scene={@scene} turns={@turns} aria-label="The machine, running">
    if blamed is some(stage) {
      <BlameRings stage={@scene.stages[stage]} unit={@scene.unit}/>
    }
    <CrankArrow scene={@scene}/>
    if attempt.round.puzzle.question == :travel {
      <DialFace scene={@scene}/>
      if attempt.guess is some(guess) {
        <GuessTrail scene={@scene} turns={guess.to_float()} has_handle={false}/>
      }
      <ToothTrail scene={@scene} turns={@turns * attempt.answer().to_float()}/>
    } else {
      <MeetingPoint scene={@scene} is_met={cranked.top == 0 or cranked == attempt.answer()}/>
    }
    <Tags
      scene={@scene}
      stages={attempt.round.puzzle.machine.stages}
      shown={shown}
      blamed={blamed}
    />
  </Bench>
}

view HandCrank(step: Int, last_step: Int, on.turn: Int, on.run) {
  <div class="ledge by-hand">
    <span aria-hidden="true">"Turn it by hand"</span>
    <input
      type="range"
      aria-label="Turn the crank by hand"
      aria-valuetext={wording.turns(Ratio(step, steps_per_turn))}
      min="0"
      max={last_step}
      value={step}
      on.input={on.turn(value)}
    />
    <button class="ghost small" on.click={on.run()}><Icon name={icons.repeat}/>"Run again"</button>
  </div>
}
