// The first screen, where a machine idles beside the rules of the game.
import ./bench { Bench }
import ./game
import ./generator
import ./scene { Scene }

const showpiece_seed = 3
const seconds_per_turn = 9.0

pub view Welcome() {
  live showpiece = Scene.of(generator.generate(showpiece_seed, :masterpiece))
  var turns = 0.0

  task idle {
    if Window.matches_media("(prefers-reduced-motion: reduce)") { return }
    start = await Window.next_frame()
    loop {
      now = await Window.next_frame()
      @turns = (now - start) / 1000.0 / seconds_per_turn
    }
  }

  <main>
    <div class="slate">
      <Bench
        scene={@showpiece}
        turns={@turns}
        aria-label="A train of gears and belts, turning slowly"
      ></Bench>
    </div>
    <section class="ticket">
      <h2>"One turn of the crank. Where does the chalk go?"</h2>
      <p>
        "There's no time to count the teeth. Size up the wheels, mind the crossed belts, and make your guess. Then the machine runs, and shows where you may have gone astray."
      </p>
      <footer>
        <button class="primary" autofocus on.click={game.start(is_timed: true)}>
          "Start a shift"
        </button>
        <button on.click={game.start(is_timed: false)}>"Practice without the clock"</button>
      </footer>
    </section>
  </main>
}
