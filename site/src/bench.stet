// The picture of a machine on its slate.
import ./hardware { Arbor, Belt, ChalkDust, Crank, Wheel, WheelShadow }
import ./scene { DrawnStage, Scene }

// Draws the machine after `turns` of the crank, and then `children` over it.
pub view Bench(scene: Scene, turns: F64, children: view(), ...svg) {
  live levels = Set.of(scene.stages.map(stage => stage.driver.level).sorted())

  <svg class="bench" viewBox={scene.frame.view_box()} role="img" style.--unit="{scene.unit}px" ...>
    <ChalkDust/>
    for level in @levels {
      <Level stages={scene.stages.filter(stage => stage.driver.level == level)} turns={turns}/>
    }
    <Crank wheel={scene.first_wheel()} turns={turns}/>
    <Arbor wheel={scene.first_wheel()} turns={turns}/>
    for i, stage in scene.stages key i { <Arbor wheel={stage.driven} turns={turns}/> }
    children()
  </svg>
}

// All the shadows go first, since wheels on one level cast none on each other.
view Level(stages: List<DrawnStage>, turns: F64) {
  live wheels = stages.flat_map(stage => stage.wheels())

  for wheel in @wheels key wheel.axle { <WheelShadow wheel={wheel} turns={turns}/> }
  for wheel in @wheels key wheel.axle { <Wheel wheel={wheel} turns={turns}/> }
  for i, stage in stages key i {
    if stage.belt is some(outline) {
      <Belt outline={outline} driver={stage.driver} turns={turns}/>
    }
  }
}
