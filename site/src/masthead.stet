// The bar across the top: the title, how the shift is going, and the way out.
import icons { Icon }
import ./game
import ./leaving { LeaveQuestion }
import ./shift { Attempt, round_count }
import ./showing
import ./sound
import ./study
import ./topic { drill_length }

pub view Masthead() {
  live sound_label = if sound.is_muted { "Turn the sound on" } else { "Turn the sound off" }

  // Enter is for the button that has the focus. An arrow takes the focus back to the round, so that
  // the Enter which follows it turns the crank.
  fn press(event: KeyEvent) {
    if event.key == "Enter" { event.stop_propagation() }
    if event.key.starts_with("Arrow") and showing.is_round_asked { Window.focus("round") }
  }

  <header on.keydown={press(event)}>
    <h1>"Where the Chalk Marks Meet"</h1>
    match showing.screen {
      :shift(step) => {
        <Progress judged={step.judged(game.shift.attempts)} rounds={round_count}/>
        <LeaveShift/>
      }
      :drill(drill, step) => {
        <Progress judged={step.judged(drill.attempts)} rounds={drill_length}/>
        <HouseButton on.press={study.leave_drill()}/>
      }
      :welcome | :slip_book => {}
    }
    <button
      class="ghost icon"
      aria-label={@sound_label}
      data-tip={@sound_label}
      on.click={sound.set_muted(not sound.is_muted)}
    >
      <Icon name={if sound.is_muted { icons.volume_x } else { icons.volume_2 }}/>
    </button>
  </header>
}

// Its question goes when the shift does, as when another tab takes it.
view LeaveShift() {
  var is_confirming = false

  fn ask_to_leave() {
    has_progress = not game.shift.attempts.is_empty() and game.step is not some(:ended)
    if has_progress { @is_confirming = true } else { game.leave() }
  }

  <HouseButton on.press={ask_to_leave()}/>
  if @is_confirming {
    <LeaveQuestion
      is_over={game.shift.is_over()}
      on.stay={@is_confirming = false}
      on.leave={game.leave()}
    />
  }
}

view HouseButton(on.press) {
  <button
    class="ghost icon"
    aria-label="Back to the start"
    data-tip="Back to the start"
    on.click={on.press()}
  >
    <Icon name={icons.house}/>
  </button>
}

// A round isn't counted here until its machine has run, so that the verdict isn't given away.
view Progress(judged: List<Attempt>, rounds: Int) {
  <div class="progress">
    <div class="pips" aria-hidden="true">
      for i in 0..rounds {
        if judged.get(i) is some(attempt) {
          <span class="pip {if attempt.points() == 0 { "no_points" } else { attempt.grade().name }}"></span>
        } else {
          <span class="pip due"></span>
        }
      }
    </div>
    <p class="score">{judged.sum(attempt => attempt.points()).with_noun("point", "points")}</p>
  </div>
}
