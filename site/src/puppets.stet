// The drawing of the two instruments. Their poses are in puppets.css.

pub type Mood = cross | calm | patient | fond | glum

pub view Puppets(bassoon: Mood, clarinet: Mood, is_swaying: Bool) {
  <svg
    viewBox="-170 -200 340 200"
    class.swaying={is_swaying}
    role="img"
    aria-label="A {bassoon.name} bassoon and a {clarinet.name} clarinet"
  >
    <g class="puppet tall {bassoon.name}"><Bassoon mood={bassoon}/></g>
    // Both are drawn facing right, so the clarinet is mirrored.
    <g transform="scale(-1 1)">
      <g class="puppet slim {clarinet.name}"><Clarinet mood={clarinet}/></g>
    </g>
    if bassoon == :cross {
      <path class="spark" d="M 8 -178 L -15 -142 H -1 L -9 -112 L 16 -151 H 2 Z"/>
    } else if bassoon == :fond {
      <path class="heart" d="M 0 -166 C -26 -183 -11 -203 0 -188 C 11 -203 26 -183 0 -166 Z"/>
    }
  </svg>
}

view Bassoon(mood: Mood) {
  <Arms reach={21}/>
  <rect class="wood shaded" x="2" y="-100" width="21" height="120" rx="6"/>
  <path class="wood" d="M -22 20 L -20 -150 Q -24 -166 -21 -182 H 9 Q 12 -166 8 -150 L 7 20 Z"/>
  <path class="shine" d="M -14 -172 V -158 M -14 -76 V -34"/>
  <rect class="ivory" x="-25" y="-190" width="38" height="10" rx="4"/>
  <rect class="silver" x="-24" y="-26" width="49" height="8" rx="3"/>
  <path class="rod" d="M -3 -74 V -36"/>
  for y in [-72, -56, -40] { <circle class="silver" cx="-3" cy={y} r="4"/> }

  // The crook, which it smokes like a pipe.
  <path class="outline" d="M 14 -100 C 22 -122 36 -92 54 -100"/>
  <path class="rod" d="M 14 -100 C 22 -122 36 -92 54 -100"/>
  <path class="cane" d="M 52 -101 L 63 -109 L 66 -101 L 54 -98 Z"/>
  <g transform="translate(-5 -130)">
    <Face mood={mood}/>
    <path
      class="ivory"
      d="M 0 13 C -10 7 -14 20 -25 15 C -20 27 -6 25 0 19 C 6 25 20 27 25 15 C 14 20 10 7 0 13 Z"
    />
  </g>
}

view Clarinet(mood: Mood) {
  <Arms reach={12}/>
  <path class="wood" d="M -9 -150 Q -9 -168 5 -184 L 9 -150 Z"/>
  <path class="cane" d="M 5 -184 L 12 -152 H 7 Z"/>
  <path class="wood" d="M -12 -148 H 12 L 13 -36 Q 15 -12 34 0 V 20 H -34 V 0 Q -15 -12 -13 -36 Z"/>
  <rect class="silver" x="-12" y="-158" width="25" height="11" rx="2"/>
  <rect class="silver" x="-16" y="-34" width="32" height="7" rx="3"/>
  <path class="rod" d="M -7 -72 V -42"/>
  for y in [-68, -56, -44] { <circle class="silver" cx="3" cy={y} r="4.5"/> }
  <path class="bow" d="M -9 -150 L -30 -150 L -22 -167 Z M -9 -150 L -27 -141 L -15 -132 Z"/>
  <g transform="translate(0 -114)">
    <path class="line" d="M -21 -4 l -6 -4 M -22 1 l -7 0 M 21 -4 l 6 -4 M 22 1 l 7 0"/>
    <Face mood={mood}/>
  </g>
}

view Face(mood: Mood) {
  for side in [-1, 1] {
    <circle class="cheek" cx={side * 17} cy="15" r="7"/>
    <ellipse class="eye" cx={side * 11} rx="11" ry="12"/>
    if mood == :fond {
      <path class="line" d="M {side * 11 - 6} 2 q 6 -9 12 0"/>
    } else {
      <circle class="pupil" cx={side * 11} r="4.2"/>
    }
    <g transform="scale({side} 1)"><path class="brow" d="M 4 -16 Q 12 -20 21 -16"/></g>
  }
  <path class="mouth" d={mouth(mood)}/>
}

table mouth(mood: Mood) -> Str {
  :cross   => "M -7 35 Q -7 23 0 23 Q 7 23 7 35 Z"
  :calm    => "M -4 28 a 4 4.5 0 1 0 8 0 a 4 4.5 0 1 0 -8 0"
  :patient => "M -6 25 H 6 V 29 H -6 Z"
  :fond    => "M -8 24 Q 0 44 8 24 Z"
  :glum    => "M -7 33 Q 0 21 7 33 Z"
}

view Arms(reach: Int) {
  <path class="arm" d="M {-reach} -74 q -38 18 -2 38"/>
  <g transform="translate({reach} -66)">
    <g class="gesture">
      <path class="arm" d="M -4 0 Q 16 12 32 -2"/>
      <circle class="ivory" cx="34" cy="-4" r="6.5"/>
    </g>
  </g>
}
