// The first screen, where a machine idles beside the rules of the game.
import math { pi }
import ./bench { Bench }
import ./best_score
import ./chalk { CrankArrow, DialFace, ToothTrail }
import ./crib { Crib }
import ./game
import ./generator
import ./kept_shift
import ./leaving { LeaveQuestion }
import ./scene { Scene }
import ./shift { perfect_total }
import ./study

const swing_ms = 7000.0

pub view Welcome() {
  live showpiece = Scene.of(generator.showpiece)
  live is_kept = kept_shift.latest is not none
  var turns = 1.0
  var is_confirming = false
  var wants_clock = true

  fn ask_to_start(is_timed: Bool = true) {
    game.give_way_to_other_tabs()
    @wants_clock = is_timed
    if kept_shift.latest is some(kept) and kept.is_under_way() {
      @is_confirming = true
    } else {
      start()
    }
  }

  fn start() {
    @is_confirming = false
    game.start(is_timed: @wants_clock)
  }

  // The crank makes its one turn, and is wound back again.
  task idle {
    if Window.matches_media("(prefers-reduced-motion: reduce)") { return }
    start = await Window.next_frame()
    loop {
      now = await Window.next_frame()
      @turns = (1.0 - (pi * (now - start) / swing_ms).cos()) / 2.0
    }
  }

  // The Enter that led back here may still be held down, and mustn't start a clock.
  <main on.keydown.enter={if event.repeat { event.prevent_default() }}>
    <div class="slate">
      <Bench
        scene={@showpiece}
        turns={@turns}
        aria-label="A train of gears and belts, turning slowly"
      >
        <CrankArrow scene={@showpiece}/>
        <DialFace scene={@showpiece}/>
        <ToothTrail scene={@showpiece} turns={@turns * @showpiece.last_wheel().speed.to_float()}/>
      </Bench>
    </div>
    <section class="ticket">
      <h2>"One turn of the crank. Where does the chalk go?"</h2>
      <p>
        "Ten machines, and no time to count their teeth. Judge each by the sizes of its wheels. Then watch it run, and see which stage may have fooled you."
      </p>
      <Crib/>
      <footer>
        if @is_kept {
          <button class="primary" autofocus on.click={game.resume()}>
            "Go on with your shift"
          </button>
        }
        if game.invitation is some(number) {
          <p class="note invitation">"You've been challenged to bench No. {number}."</p>
        } else if best_score.total is some(best) {
          <p class="note">"Your best is {best} of {perfect_total}."</p>
        }
        <button
          class.primary={not @is_kept}
          autofocus={not @is_kept}
          on.click={ask_to_start(is_timed: true)}
        >
          "Start a shift"
        </button>
        <div class="pair">
          <button on.click={ask_to_start(is_timed: false)}>"Practice without the clock"</button>
          <button on.click={study.open_book()}>"Your slips"</button>
        </div>
      </footer>
    </section>
  </main>
  if @is_confirming {
    <LeaveQuestion is_over={false} on.stay={@is_confirming = false} on.leave={start()}/>
  }
}
