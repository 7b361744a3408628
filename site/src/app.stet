import ./asking { Asking }
import ./game
import ./welcome { Welcome }

view Page() {
  <div class="workshop light">
    <header>
      <h1>"Where the Chalk Marks Meet"</h1>
    </header>
    match game.screen {
      :welcome => <Welcome/>
      :asking(round) => <Asking key={round.lesson} round={round} on.answer={game.answer(value)}/>
      :revealing(attempt) => <main><p class="verdict">{attempt.grade().title}</p></main>
    }
  </div>
}
