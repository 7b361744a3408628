// The first screen, where a machine idles beside the rules of the game.
import ./bench { Bench }
import ./crib { Crib }
import ./game
import ./generator
import ./saved
import ./scene { Scene }
import ./shift { best_total }

const showpiece_seed = 3
const seconds_per_turn = 9.0

pub view Welcome() {
  live showpiece = Scene.of(generator.generate(showpiece_seed, :masterpiece))
  var turns = 0.0

  task idle {
    if Window.matches_media("(prefers-reduced-motion: reduce)") { return }
    start = await Window.next_frame()
    loop {
      now = await Window.next_frame()
      @turns = (now - start) / 1000.0 / seconds_per_turn
    }
  }

  <main>
    <div class="slate">
      <Bench
        scene={@showpiece}
        turns={@turns}
        aria-label="A train of gears and belts, turning slowly"
      ></Bench>
    </div>
    <section class="ticket">
      <h2>"One turn of the crank. Where does the chalk go?"</h2>
      <p>
        "Ten machines, and no time to count their teeth. Judge each by the sizes of its wheels. Then watch it run, and see which stage may have fooled you."
      </p>
      <Crib/>
      <footer>
        if game.invitation is some(number) {
          <p class="note invitation">"You've been challenged to bench No. {number}."</p>
        } else if saved.best_total is some(best) {
          <p class="note">"Your best is {best} of {best_total}."</p>
        }
        <button class="primary" autofocus on.click={game.start(is_timed: true)}>
          "Start a shift"
        </button>
        <button on.click={game.start(is_timed: false)}>"Practice without the clock"</button>
      </footer>
    </section>
  </main>
}
