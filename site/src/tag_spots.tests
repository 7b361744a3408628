import ./generator { generate }
import ./lessons { Lesson }

pub fn check_tags_hide_nothing(scene: Scene) {
  spots = choose(scene)
  axles = [scene.first_wheel().center] + scene.stages.map(stage => stage.driven.center)
  for i, spot in spots {
    for other in spots[..i] {
      apart = (spot - other) / scene.unit
      expect apart.x.abs() >= 2.0 * half_width or apart.y.abs() >= 2.0 * half_height
    }

    for axle in axles {
      apart = (spot - axle) / scene.unit
      expect apart.x.abs() >= half_width or apart.y.abs() >= half_height
    }
  }
}

test "no tag hides another, or an axle" (seed: u16, lesson: Lesson) {
  check_tags_hide_nothing(Scene.of(generate(seed, lesson)))
}
