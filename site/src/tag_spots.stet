// Where to put the tag that gives each stage's ratio: near its stage, and over as little as can be.
import ./plane { Circle, Spot, polar }
import ./scene { DrawnStage, Scene }

// These are in the scene's units, and allow for a phone's larger tags.
pub const half_width = 8.2
pub const half_height = 3.1

pub fn choose(scene: Scene) -> List<Spot> {
  var obstacles = scene.stages.flat_map(footprint) + chalk_work(scene)
  var spots = List<Spot>()
  for stage in scene.stages {
    spot = candidates(scene, stage.anchor())
        .min_by(it => cost(scene, it, stage.anchor(), obstacles))
      else stage.anchor()
    spots.push(spot)

    // A tag that hides another is far worse than one that hides part of a wheel.
    for _ in 0..10 { obstacles.extend(tag_circles(spot, scene.unit)) }
  }

  spots
}

fn footprint(stage: DrawnStage) -> List<Circle> {
  wheels = stage.wheels().map(wheel => wheel.circle(2.0))
  if stage.belt is none { return wheels }
  wheels + [
    Circle {
      center: (stage.driver.center + stage.driven.center) / 2.0,
      radius: F64(stage.driver.teeth + stage.driven.teeth) / 2.0,
    },
  ]
}

// The word "crank", and the inner turns of the dial.
fn chalk_work(scene: Scene) -> List<Circle> {
  word = Circle {
    center: scene.first_wheel().center + scene.crank_label(),
    radius: 6.0 * scene.unit,
  }

  [word, word, scene.last_wheel().circle(8.0 * scene.unit)]
}

fn candidates(scene: Scene, anchor: Spot) -> List<Spot> {
  all = List.filled_by(
    24 * 12,
    i => anchor + polar((8.0 + 2.5 * F64(i / 24)) * scene.unit, F64(i) / 24.0),
  )
  all.filter(spot => {
    offset = spot - scene.frame.middle()
    offset.x.abs() + half_width * scene.unit < scene.frame.width / 2.0
      and offset.y.abs() + half_height * scene.unit < scene.frame.height / 2.0
  })
}

fn cost(scene: Scene, spot: Spot, anchor: Spot, obstacles: [Circle]) -> F64 {
  var hidden = 0.0
  for part in tag_circles(spot, scene.unit) {
    for other in obstacles {
      hidden += max(part.radius + other.radius - (part.center - other.center).length(), 0.0)
    }
  }

  (spot - anchor).length() + 3.0 * hidden
}

// Three circles in a row stand for a tag.
fn tag_circles(spot: Spot, unit: F64) -> List<Circle> {
  step = Spot { x: (half_width - half_height) * unit }
  [spot - step, spot, spot + step].map(center => Circle {
    center,
    radius: 1.2 * half_height * unit,
  })
}
