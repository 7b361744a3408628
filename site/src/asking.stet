// A round's question. The machine stands still while the player makes a guess.
import ./bench { Bench }
import ./chalk { CrankArrow, DialFace, GuessTrail, MeetingPoint }
import ./clock { Timer }
import ./countdown { Countdown }
import ./crib { Crib }
import ./entry { dial_end, notches_per_turn }
import ./keys
import ./plane { Spot }
import ./puzzle { latest_meeting, most_travel }
import ./ratio { Ratio }
import ./scene { Scene }
import ./shift { Round }
import ./sound
import ./wording

// `timer` is none if the round has no clock.
pub view Asking(
  round: Round,
  notches: Int,
  timer: Timer?,
  on.choose: Int,
  on.answer,
  on.tick: Int,
) {
  live question = round.puzzle.question
  live scene = Scene.of(round.puzzle)
  live guess = entry.guess_of(@question, notches)
  live readout = @guess.map(it => wording.amount(@question, it)) else "No guess yet"

  // A ratchet clicks for every twentieth of a turn on the dial.
  live pawl = if @question == :travel { notches / 5 } else { notches }

  task click_round {
    restart on @pawl

    if notches != 0 { sound.ratchet() }
  }

  <main id="round" tabindex="-1" autofocus>
    <div class="slate">
      if @question == :travel {
        <WindingBench scene={@scene} notches={notches} on.choose={on.choose(value)}/>
      } else {
        <Bench scene={@scene} turns={0.0} aria-label="The machine, standing still">
          <CrankArrow scene={@scene}/>
          <MeetingPoint scene={@scene} is_met={true}/>
        </Bench>
      }
      <p class="ledge">{wording.how_to_answer(@question)}</p>
    </div>
    <section class="ticket">
      <header>
        <hgroup>
          <p class="eyebrow">{round.topic.place()}</p>
          <h2>{round.topic.title()}</h2>
        </hgroup>
        if timer is some(time) {
          if time.carried > 0 {
            <p class="carried">"{time.carried.with_noun("second", "seconds")} carried over"</p>
          }
          <Countdown seconds={time.seconds} ms_left={time.ms_left} on.tick={on.tick(value)}/>
        }
      </header>
      <p class="prompt">{wording.prompt(@question)}</p>
      <p class="tip">{round.topic.tip()}</p>
      <div class="reminder"><Crib/></div>
      // The footer stays in view, so no answer has to be scrolled to while the clock runs.
      <footer>
        <output class="readout" class.blank={@guess is none}>{@readout}</output>
        if @question == :travel {
          <TravelSlider readout={@readout} notches={notches} on.choose={on.choose(value)}/>
        } else {
          <TurnPicker notches={notches} on.choose={on.choose(value)}/>
        }
        <button class="primary" disabled={@guess is none} on.click={on.answer()}>
          "Turn the crank"
        </button>
      </footer>
    </section>
  </main>
}

// The latest pointer to come down has the dial, until one has changed the guess by sliding. That
// one then keeps it for as long as it's down.
type Grip = free | touching(pointer: Int) | winding(pointer: Int)

// A press or a drag anywhere on the slate winds the dial toward the pointer.
view WindingBench(scene: Scene, notches: Int, on.choose: Int) {
  var grip = Grip.free

  fn has_dial(event: PointerEvent) -> Bool {
    @grip == :touching(event.id) or @grip == :winding(event.id)
  }

  // Returns whether that changes the guess.
  fn follow(event: PointerEvent) -> ignorable Bool {
    spot =
      scene.frame.spot_at(Spot { x: event.x, y: event.y }, Spot { x: event.width, y: event.height })
    from_axle = spot - scene.last_wheel().center

    // Right on the axle, the least tremor would spin the dial.
    if from_axle.length() <= 2.0 * scene.unit { return false }
    wound = entry.wind(notches, from_axle.angle())
    is_changed = wound != notches
    on.choose(wound)
    is_changed
  }

  fn take_hold(event: PointerEvent) {
    if event.button != 0 or (@grip is :winding(pointer) and pointer != event.id) { return }
    @grip = :touching(event.id)
    follow(event)
  }

  <Bench
    scene={scene}
    turns={0.0}
    class="windable"
    aria-label="The machine, standing still"
    on.pointerdown={take_hold(event)}
    on.pointermove={if has_dial(event) and follow(event) { @grip = :winding(event.id) }}
    on.pointerup={if has_dial(event) { @grip = :free }}
    on.pointercancel={if has_dial(event) { @grip = :free }}
  >
    <CrankArrow scene={scene}/>
    <DialFace scene={scene}/>
    <GuessTrail scene={scene} turns={F64(notches) / F64(notches_per_turn)} has_handle={true}/>
  </Bench>
}

view TravelSlider(readout: Text, notches: Int, on.choose: Int) {
  <div class="travel-slider">
    <input
      type="range"
      aria-label="Your guess"
      aria-valuetext={readout}
      min={-dial_end}
      max={dial_end}
      value={notches}
      on.input={on.choose(value)}
    />
    <div class="scale" aria-hidden="true">
      for turns in -most_travel..=most_travel {
        <span>
          if turns == 0 { "0" } else { "{turns.abs()}{wording.arrow(Ratio(turns))}" }
        </span>
      }
    </div>
  </div>
}

view TurnPicker(notches: Int, on.choose: Int) {
  // The game's arrows take the place of the radio buttons' own, so the focus has to be moved along.
  fn press(event: KeyEvent) {
    if not event.key.starts_with("Arrow") { return }
    event.stop_propagation()
    some(:choose(turns)) = keys.take_move(event, :meeting, notches) else return
    on.choose(turns)
    Window.focus("turns-{turns}")
  }

  <div
    class="turn-picker"
    role="radiogroup"
    aria-label="Turns of the crank"
    on.keydown={press(event)}
  >
    for turns in 1..=latest_meeting {
      <label class.chosen={notches == turns}>
        <input
          type="radio"
          name="turns"
          id="turns-{turns}"
          checked={notches == turns}
          on.change={on.choose(turns)}
        />
        "{turns}"
      </label>
    }
  </div>
}
