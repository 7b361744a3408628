// A small picture of each slip. What's there is in ink, and the mistake is in red.
import ./blame { Slip }
import ./crib { Gear }

pub view SlipSketch(slip: Slip) {
  <svg class="slip-sketch" viewBox="-40 -30 80 56" aria-hidden="true">
    match slip {
      :wrong_way => <WrongWay/>
      :upside_down => <UpsideDown/>
      :missed_axle => <MissedAxle/>
      :ignored_sizes => <IgnoredSizes/>
      :skipped => <Skipped/>
    }
  </svg>
}

// Both gears are taken to turn clockwise.
view WrongWay() {
  <Gear x={-16.0} teeth={16} phase={0.25}/>
  <Gear x={16.0} teeth={16} phase={0.78}/>
  <path class="line" d="M -28 -20 Q -16 -29 -4 -20 m -6 0 h 6 l -2 -5.5"/>
  <path class="line mistake" d="M 4 -20 Q 16 -29 28 -20 m -6 0 h 6 l -2 -5.5"/>
}

// The two gears are taken for each other.
view UpsideDown() {
  <Gear x={-19.0} teeth={10} phase={0.25}/>
  <Gear x={11.0} teeth={20} phase={0.775}/>
  <path class="line mistake" d="M -22 -15 Q -16 -30 2 -25 m -4 -4 l 4 4 l -5.5 2"/>
  <path class="line mistake" d="M -22 -15 m -1.5 -5.5 l 1.5 5.5 l 5 -3"/>
}

// The small gear on the shared axle is the one that drives the next.
view MissedAxle() {
  <Gear x={-14.0} teeth={21} phase={0.0}/>
  <Gear x={14.0} teeth={18} phase={0.78}/>
  <Gear x={-14.0} teeth={10} phase={0.25}/>
  <circle class="line mistake" cx="-14" r="14"/>
}

// The large gear is taken to be as small as its driver.
view IgnoredSizes() {
  <Gear x={-21.0} teeth={10} phase={0.25}/>
  <Gear x={11.0} teeth={22} phase={0.773}/>
  <circle class="line mistake imagined" cx="11" r="10.5"/>
}

// The eye jumps over the gear in the middle.
view Skipped() {
  <Gear x={-24.0} teeth={12} phase={0.25}/>
  <circle class="line imagined" r="10"/>
  <Gear x={24.0} teeth={12} phase={0.25}/>
  <path class="line mistake" d="M -21 -17 Q 0 -34 21 -17 m -6 0 h 6 l -1.5 -5.5"/>
}
