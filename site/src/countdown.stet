// The clock that a guess has to beat.
import ./sound

const tick = 100ms
const hurry_seconds = 5

pub view Countdown(seconds: Int, on.expire) {
  var left = 1s * seconds
  live whole_seconds = @left.ms().ceil_div(1000)

  task run_down {
    var last_tick = Clock.monotonic()
    while @left > 0s {
      await sleep(tick)
      now = Clock.monotonic()

      // The clock only runs while the machine can be seen. A long gap means that the tab was
      // asleep.
      if Window.is_visible() { @left = max(@left - min(now - last_tick, tick * 5), 0s) }
      last_tick = now
    }

    await on.expire()
  }

  task tick_aloud {
    restart on @whole_seconds

    if 0 < @whole_seconds <= hurry_seconds { sound.tick() }
  }

  <div
    class="countdown"
    class.hurry={@whole_seconds <= hurry_seconds}
    role="timer"
    aria-label="Seconds left"
  >
    <svg viewBox="-26 -32 52 58" aria-hidden="true">
      <rect class="case" x="-4" y="-31" width="8" height="8" rx="2"/>
      <circle class="case" r="25"/>
      <circle class="face" r="22"/>
      <circle
        class="remaining"
        r="18.5"
        pathLength="1"
        transform="rotate(-90)"
        stroke-dasharray="1 1"
        stroke-dashoffset={F64(@left.ms()) / F64(1000 * seconds) - 1.0}
      />
    </svg>
    <span>"{@whole_seconds}"</span>
  </div>
}
