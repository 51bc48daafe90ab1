// How a verdict is drawn, on the score, on the map and in the legend.
import ./harmony { Verdict }
import ./notation { zigzag }
import ./scoring { sigh_bonus }

// Each verdict has a shape as well as a color.
pub view Mark(verdict: Verdict) {
  <g class="mark {verdict.name}">
    match verdict {
      :harmony => <circle r="5"/>
      :sigh => <path d="M 0 8 C -14 -1 -6 -12 0 -4 C 6 -12 14 -1 0 8 Z"/>
      :clash => <path d="M 3 -10 L -7 2 H -1 L -3 10 L 7 -2 H 1 Z"/>
      :alone => <circle r="6"/>
    }
  </g>
}

// What passes between the two notes of a beat.
pub view Bond(verdict: Verdict, top: Int, bottom: Int, ...g) {
  middle = (top + bottom) / 2

  <g class="beat {verdict.name}" ...>
    match verdict {
      :harmony => {
        <rect class="glow" x="-19" y={top} width="38" height={bottom - top} rx="10"/>
        <g transform="translate(0 {middle})"><Mark verdict={verdict}/></g>
      }
      :sigh => {
        <rect class="glow" x="-19" y={top} width="38" height={bottom - top} rx="10"/>
        <g transform="translate(0 {middle - 8}) scale(1.4)"><Mark verdict={verdict}/></g>
        <text y={middle + 16}>"+{sigh_bonus}"</text>
      }
      :clash => <path class="bolt" d={zigzag(top, bottom)}/>
      :alone => {
        <path class="gap" d="M 0 {top} V {bottom}"/>
        <g transform="translate(0 {top - 16})"><Mark verdict={verdict}/></g>
      }
    }
  </g>
}

table meaning(verdict: Verdict) -> Str {
  :harmony => "Harmony"
  :sigh    => "Sigh: a clash that steps down to harmony"
  :clash   => "Clash"
  :alone   => "Bassoon left alone"
}

pub view Legend() {
  <ul class="legend">
    for verdict in Verdict.all {
      <li>
        <svg viewBox="-13 -13 26 26" aria-hidden="true"><Mark verdict={verdict}/></svg>
        {meaning(verdict)}
      </li>
    }
  </ul>
}
