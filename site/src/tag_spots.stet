// Where to put the tag that gives each stage's ratio: near its stage, and over as little as can be.
import ./plane { Circle, Spot, polar }
import ./scene { DrawnStage, Scene }

// These are in the scene's units, and allow for a phone's larger tags.
const half_width = 8.2
const half_height = 3.1

pub fn choose(scene: Scene) -> List<Spot> {
  obstacles = scene.stages.flat_map(footprint) + chalk_work(scene)
  axles = [scene.first_wheel().center] + scene.stages.map(stage => stage.driven.center)
  var spots = List<Spot>()
  for stage in scene.stages {
    free = candidates(scene, stage.anchor()).filter(spot => {
      not axles.any(axle => is_within(spot, axle, scene.unit))
        and not spots.any(other => is_within(spot, other, 2.0 * scene.unit))
    })

    spots.push(free.min_by(it => cost(scene, it, stage.anchor(), obstacles)) else stage.anchor())
  }

  spots
}

// Whether a tag at `spot` would cover `other`, if it were drawn at this scale.
fn is_within(spot: Spot, other: Spot, scale: F64) -> Bool {
  apart = (spot - other) / scale
  apart.x.abs() < half_width and apart.y.abs() < half_height
}

fn footprint(stage: DrawnStage) -> List<Circle> {
  wheels = stage.wheels().map(wheel => wheel.circle(2.0))
  if stage.belt is none { return wheels }
  wheels + [
    Circle {
      center: (stage.driver.center + stage.driven.center) / 2.0,
      radius: F64(stage.driver.teeth + stage.driven.teeth) / 2.0,
    },
  ]
}

// The word "crank", which counts double, and the inner turns of the dial.
fn chalk_work(scene: Scene) -> List<Circle> {
  word = Circle {
    center: scene.first_wheel().center + scene.crank_label(),
    radius: 6.0 * scene.unit,
  }

  [word, word, scene.last_wheel().circle(8.0 * scene.unit)]
}

fn candidates(scene: Scene, anchor: Spot) -> List<Spot> {
  all = List.filled_by(
    24 * 12,
    i => anchor + polar((8.0 + 2.5 * F64(i / 24)) * scene.unit, F64(i) / 24.0),
  )
  all.filter(spot => {
    offset = spot - scene.frame.middle()
    offset.x.abs() + half_width * scene.unit < scene.frame.width / 2.0
      and offset.y.abs() + half_height * scene.unit < scene.frame.height / 2.0
  })
}

fn cost(scene: Scene, spot: Spot, anchor: Spot, obstacles: [Circle]) -> F64 {
  var hidden = 0.0
  for part in tag_circles(spot, scene.unit) {
    for other in obstacles {
      hidden += max(part.radius + other.radius - (part.center - other.center).length(), 0.0)
    }
  }

  (spot - anchor).length() + 3.0 * hidden
}

// Three circles in a row stand for a tag.
fn tag_circles(spot: Spot, unit: F64) -> List<Circle> {
  step = Spot { x: (half_width - half_height) * unit }
  [spot - step, spot, spot + step].map(center => Circle {
    center,
    radius: 1.2 * half_height * unit,
  })
}
