// Drawings of the machine's parts. Their colors are in hardware.css.
import math { tau }
import ./outlines { BeltOutline }
import ./plane { polar, rotation }
import ./scene { DrawnWheel }

fn silhouette(wheel: DrawnWheel) -> Text {
  if not wheel.is_gear { return outlines.pulley(wheel.teeth) }
  outlines.gear(wheel.teeth) + outlines.windows(wheel.teeth, wheel.chalk else 0.0)
}

// The lamp is above and to the left.
pub view WheelShadow(wheel: DrawnWheel, turns: F64) {
  live outline = silhouette(wheel)

  <g transform="translate({wheel.center.svg()}) translate(0.9 1.4)">
    <path class="shadow" d={@outline} transform={rotation(wheel.angle(turns))}/>
  </g>
}

pub view Wheel(wheel: DrawnWheel, turns: F64) {
  live outline = silhouette(wheel)
  live radius = F64(wheel.teeth)
  live angle = wheel.angle(turns)

  <g class="wheel {wheel.metal.name}" transform="translate({wheel.center.svg()})">
    // The shine is turned back as far as the wheel has turned, so that it stays under the lamp.
    <linearGradient
      id="shine-{wheel.axle}-{wheel.level}"
      gradientUnits="userSpaceOnUse"
      x1={-@radius}
      y1={-@radius}
      x2={@radius}
      y2={@radius}
      gradientTransform={rotation(-@angle)}
    >
      <stop offset="0.1" class="mid"/>
      <stop offset="0.32" class="light"/>
      <stop offset="0.55" class="mid"/>
      <stop offset="0.9" class="dark"/>
    </linearGradient>
    <g class="spin" data-teeth={wheel.teeth} transform={rotation(@angle)}>
      <path class="body" d={@outline} fill="url(#shine-{wheel.axle}-{wheel.level})"/>
      <circle class="groove" r={@radius - 3.3}/>
      if wheel.teeth < 18 or not wheel.is_gear { <Drillings radius={@radius}/> }
      if wheel.chalk is some(chalk) { <ChalkMark radius={@radius} angle={chalk}/> }
    </g>
  </g>
}

// A solid wheel needs a few holes, or it would hardly be seen to turn.
view Drillings(radius: F64) {
  for i in 0..4 {
    spot = polar(0.5 * radius + 0.4, (F64(i) + 0.5) / 4.0)
    <circle class="drilling" cx={spot.x} cy={spot.y} r={0.17 * radius - 0.8}/>
  }
}

// Roughens a mark's edges. The region takes in the top of the largest wheel, where marks are drawn.
pub view ChalkDust() {
  <filter id="chalk-dust" filterUnits="userSpaceOnUse" x="-4" y="-52" width="8" height="52">
    <feTurbulence type="fractalNoise" baseFrequency="1.3" numOctaves="2"/>
    <feDisplacementMap in="SourceGraphic" scale="1.4" xChannelSelector="R" yChannelSelector="G"/>
  </filter>
}

view ChalkMark(radius: F64, angle: F64) {
  live stroke = "M 0 {-0.5 * radius} V {-radius}"

  <g class="chalk-mark" transform={rotation(angle)}>
    <path class="smudge" d={@stroke}/>
    <path class="stroke" d={@stroke} filter="url(#chalk-dust)"/>
  </g>
}

const stitch_spacing = 4.0

pub view Belt(outline: BeltOutline, driver: DrawnWheel, turns: F64) {
  // A whole number of stitches goes round, so there's no seam.
  live spacing = outline.length / (outline.length / stitch_spacing).round()
  live moved = turns * driver.speed.to_float() * tau * F64(driver.teeth)

  <g class="belt">
    <path class="belt-shadow" d={outline.loop_path} transform="translate(0.9 1.4)"/>
    // The first strand is drawn again, so that a crossed belt passes over itself.
    for i, strand in [outline.loop_path, outline.first_strand] key i {
      <path class="belt-edge" d={strand}/>
      <path class="leather" d={strand}/>
      <path
        class="stitches"
        d={strand}
        stroke-dasharray={@spacing / 2.0}
        stroke-dashoffset={-@moved}
      />
    }
  </g>
}

// The screw that holds an axle's wheels.
pub view Arbor(wheel: DrawnWheel, turns: F64) {
  <g class="arbor" transform="translate({wheel.center.svg()}) {rotation(wheel.angle(turns))}">
    <circle class="collet" r="3.4"/>
    <circle class="screw" r="2.1"/>
    <path class="slot" d="M -2 0 H 2"/>
  </g>
}

pub view Crank(wheel: DrawnWheel, turns: F64) {
  live length = max(0.72 * F64(wheel.teeth), 11.0)
  live knob = polar(@length, turns)

  <g class="crank" transform="translate({wheel.center.svg()})">
    <path class="arm-shadow" d="M 0 0 L {@knob.svg()}" transform="translate(1.4 2.2)"/>
    <circle class="shadow" cx={@knob.x + 2.0} cy={@knob.y + 3.0} r="4.6"/>
    <path class="arm-edge" d="M 0 0 L {@knob.svg()}"/>
    <path class="arm" d="M 0 0 L {@knob.svg()}"/>
    <circle class="knob" cx={@knob.x} cy={@knob.y} r="4.6"/>
    <circle class="glint" cx={@knob.x - 1.4} cy={@knob.y - 1.6} r="1.4"/>
  </g>
}
