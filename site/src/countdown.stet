// The clock that a guess has to beat.
import ./clock { tick_ms }
import ./sound

const hurry_seconds = 5

// `on.tick` is told how many milliseconds the clock has run since the last tick.
pub view Countdown(seconds: Int, ms_left: Int, on.tick: Int) {
  live whole_seconds = ms_left.ceil_div(1000)

  task run_down {
    var last_tick = Clock.monotonic()
    loop {
      await sleep(1ms * tick_ms)
      gap_ms = (Clock.monotonic() - last_tick).ms()
      last_tick += 1ms * gap_ms

      // The clock only runs while the machine can be seen.
      on.tick(if Window.is_visible() { gap_ms } else { 0 })
    }
  }

  task tick_aloud {
    restart on @whole_seconds

    if 0 < @whole_seconds <= hurry_seconds { sound.tick() }
  }

  <div
    class="countdown"
    class.hurry={@whole_seconds <= hurry_seconds}
    role="timer"
    aria-label="Seconds left"
  >
    <svg viewBox="-26 -32 52 58" aria-hidden="true">
      <rect class="case" x="-4" y="-31" width="8" height="8" rx="2"/>
      <circle class="case" r="25"/>
      <circle class="face" r="22"/>
      <circle
        class="remaining"
        r="18.5"
        pathLength="1"
        transform="rotate(-90)"
        stroke-dasharray="1 1"
        stroke-dashoffset={F64(ms_left) / F64(1000 * seconds) - 1.0}
      />
    </svg>
    <span>"{@whole_seconds}"</span>
  </div>
}
