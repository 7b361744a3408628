// What's drawn in chalk around the machine: the crank's arrow, and the dial round the last wheel.
import ./plane { Spot, polar, rotation }
import ./scene { DrawnStage, Scene }

// The path of an arc or a spiral. `radius_at` is given how far round it has gone so far.
fn sweep_path(from: F64, turns: F64, radius_at: fn(F64) -> F64) -> Text {
  steps = (turns.abs() * 90.0).ceil().to_int_clamped(1, 2000)
  spots = List.filled_by(steps + 1, step => {
    gone = turns * F64(step) / F64(steps)
    polar(radius_at(gone.abs()), from + gone).svg()
  })

  "M " + spots.join(" L ")
}

// A dark edge keeps a line readable where it passes over a wheel.
view Line(path: Text) {
  <path class="line-edge" d={path}/>
  <path class="line" d={path}/>
}

view ArrowHead(radius: F64, angle: F64, is_clockwise: Bool, unit: F64) {
  live length = (if is_clockwise { 1.0 } else { -1.0 }) * 1.5 * unit

  <g class="arrowhead" transform="{rotation(angle)} translate(0 {-radius})">
    <Line path="M {-@length} {-0.9 * unit} L 0 0 L {-@length} {0.9 * unit}"/>
  </g>
}

pub view CrankArrow(scene: Scene) {
  live wheel = scene.first_wheel()
  live radius = F64(@wheel.teeth) + 2.0 + 2.2 * scene.unit
  live side = scene.crank_side()
  live label = scene.crank_label()

  <g class="white" transform="translate({@wheel.center.svg()})">
    <Line path={sweep_path(@side - 0.08, 0.16, _ => @radius)}/>
    <ArrowHead radius={@radius} angle={@side + 0.08} is_clockwise={true} unit={scene.unit}/>
    <text x={@label.x} y={@label.y}>"crank"</text>
  </g>
}

// A ring of twelve hours round the last wheel.
pub view DialFace(scene: Scene) {
  live wheel = scene.last_wheel()
  live radius = F64(@wheel.teeth) + 2.0 + 1.2 * scene.unit

  <g class="dial-face" transform="translate({@wheel.center.svg()})">
    <circle r={@radius}/>
    for hour in 0..12 {
      length = (if hour % 3 == 0 { 2.4 } else { 1.0 }) * scene.unit
      <path d="M 0 {-@radius} v {-length}" transform={rotation(F64(hour) / 12.0)}/>
    }
  </g>
}

// Trails spiral outward, so that whole turns can be counted. The guess has the outer lane.
fn trail_radius(scene: Scene, lane: F64, gone: F64) -> F64 {
  F64(scene.last_wheel().teeth) + 2.0 + (2.8 + 1.3 * lane + 2.6 * gone) * scene.unit
}

// How far the player says that the chalked tooth will go.
pub view GuessTrail(scene: Scene, turns: F64, has_handle: Bool) {
  live wheel = scene.last_wheel()
  live radius = trail_radius(scene, 1.0, turns.abs())

  <g class="blue guess-trail" transform="translate({@wheel.center.svg()})">
    <Line path={sweep_path(0.0, turns, gone => trail_radius(scene, 1.0, gone))}/>
    <g class="pointer" transform={rotation(turns)}>
      if turns != 0.0 { <Line path="M 0 {-0.6 * F64(@wheel.teeth)} V {-@radius}"/> }
      <circle class="knob" cy={-@radius} r={(if has_handle { 1.9 } else { 0.9 }) * scene.unit}/>
    </g>
    if has_handle and turns == 0.0 {
      <circle class="beacon" cy={-@radius} r={3.0 * scene.unit}/>
    }
  </g>
}

// How far the chalked tooth has really gone.
pub view ToothTrail(scene: Scene, turns: F64) {
  <g class="white tooth-trail" transform="translate({scene.last_wheel().center.svg()})">
    if turns != 0.0 {
      <Line path={sweep_path(0.0, turns, gone => trail_radius(scene, 0.0, gone))}/>
      <ArrowHead
        radius={trail_radius(scene, 0.0, turns.abs())}
        angle={turns}
        is_clockwise={turns > 0.0}
        unit={scene.unit}
      />
    }
  </g>
}

// A ring round the place where the two marks touch.
pub view MeetingPoint(scene: Scene, is_met: Bool) {
  <g
    class="white meeting-point"
    class.met={is_met}
    transform="translate({scene.last_stage().anchor().svg()})"
  >
    <circle class="ring" r={4.0 + 1.5 * scene.unit}/>
    if is_met { <circle class="beacon" r={4.0 + 3.5 * scene.unit}/> }
  </g>
}

// Red chalk round both wheels of the stage that's blamed. It leaves off where they face each other.
pub view BlameRings(stage: DrawnStage, unit: F64) {
  live heading = (stage.driven.center - stage.driver.center).angle()

  for i, wheel in [stage.driver, stage.driven] key i {
    facing = @heading + 0.5 * F64(i)
    <g class="red blame-ring" transform="translate({wheel.center.svg()})">
      <Line path={sweep_path(facing + 0.1, 0.8, _ => F64(wheel.teeth) + 2.0 + 0.7 * unit)}/>
    </g>
  }
}
