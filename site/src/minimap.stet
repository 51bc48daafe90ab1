// A slim map of the whole piece.
import ./harmony { Verdict }
import ./marks { Mark }

// The part that's in view begins `position` beats into the piece, and `scrolled` pixels further on.
// The style sheet works out how wide it is, so nothing has to be measured.
pub view Minimap(
  verdicts: [Verdict],
  slip: Int?,
  takeover: Int?,
  position: F64,
  scrolled: F64,
  on.visit: Int,
) {
  <div class="map" aria-hidden="true">
    for beat, verdict in verdicts key beat {
      <div
        class="place {verdict.name}"
        class.slip={slip == beat}
        class.takeover={takeover == beat}
        role="presentation"
        data-beat={beat}
        on.click={on.visit(beat)}
      >
        <svg viewBox="-8 -11 16 22"><Mark verdict={verdict}/></svg>
      </div>
    }
    <div
      class="in-view"
      style.--position="{100.0 * position / F64(verdicts.size)}%"
      style.--scrolled="{scrolled}px"
    ></div>
  </div>
}
