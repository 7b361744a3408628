import ./asking { Asking }
import ./game
import ./welcome { Welcome }

view Page() {
  <div class="workshop light">
    <header>
      <h1>"Where the Chalk Marks Meet"</h1>
    </header>
    match game.screen {
      :welcome => <Welcome/>
      :asking(round) => <Asking
        key={round.lesson}
        round={round}
        is_timed={game.shift.is_timed}
        on.answer={game.answer(value)}
      />
      :revealing(attempt) => <main>
        <p class="verdict">{attempt.grade().title}</p>
        <button on.click={game.go_on()}>"Next round"</button>
      </main>
    }
  </div>
}
