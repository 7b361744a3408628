// A crib of the ways that one wheel drives another, each with a sketch.
import ./outlines
import ./plane { Circle, Spot }

pub view Crib() {
  <ul class="crib">
    <Entry title="Meshing gears" words="turn opposite ways. The smaller turns further.">
      <Gear x={-21.0} teeth={12} phase={0.25}/>
      <Gear x={11.0} teeth={20} phase={0.775}/>
    </Entry>
    <Entry title="Wheels on one axle" words="turn as one, whatever their sizes.">
      <Gear x={0.0} teeth={21} phase={0.0}/>
      <Gear x={0.0} teeth={10} phase={0.0}/>
    </Entry>
    <Entry title="An open belt" words="keeps the direction."><Pulleys is_crossed={false}/></Entry>
    <Entry title="A crossed belt" words="reverses it."><Pulleys is_crossed={true}/></Entry>
  </ul>
}

view Entry(title: Str, words: Str, children: view()) {
  <li>
    <svg viewBox="-37 -24 74 48" aria-hidden="true">children()</svg>
    <p><strong>{title}</strong>" {words}"</p>
  </li>
}

pub view Gear(x: F64, teeth: Int, phase: F64) {
  <g transform="translate({x} 0) {plane.rotation(phase)}">
    <path class="sketch" d={outlines.gear(teeth)}/>
    <circle r="2"/>
  </g>
}

view Pulleys(is_crossed: Bool) {
  live small = Circle { center: Spot { x: -24.0 }, radius: 9.0 }
  live large = Circle { center: Spot { x: 19.0 }, radius: 14.0 }

  for i, pulley in [@small, @large] key i {
    <circle class="sketch" cx={pulley.center.x} r={pulley.radius}/>
    <circle cx={pulley.center.x} r="2"/>
  }
  <path class="band" d={outlines.belt(@small, @large, is_crossed).loop_path}/>
}
