// The window on the score. While the music is under way, the score rolls past a playhead.
// Otherwise it lies still, to be read and scrolled.
import ./cues
import ./engraving { Engraving }
import ./game
import ./metronome
import ./minimap { Minimap }
import ./notation { beat_width, height, ruler_height }
import ./pick
import ./picker { ClickPicker, KeyPicker }
import ./scoring { sour_beats }
import ./scrolling { bring_into_view }
import ./tunes

pub view Score(children: view()) {
  live beats = game.performance.bassoon.size
  live sour = sour_beats(game.performance.verdicts())
  live is_in_review = game.performance.is_over()
  live position = if game.is_rolling { F64(game.beat) + metronome.pulse.fraction } else { 0.0 }
  live lit_beat = if game.is_rolling and not game.performance.is_counting_in() {
    game.beat
  } else {
    none
  }

  live preview = if game.is_rolling { game.performance.verdicts_after_wait() } else { none }
  live slip = game.told_slip?.beat

  // A retake's beat is marked until it has gone by, and a pick is unless it's the slip.
  live takeover: Int? = if game.performance.takeover > 0
      and game.performance.beat <= game.performance.takeover {
    game.performance.takeover
  } else if pick.beat != @slip {
    pick.beat
  } else {
    none
  }

  var scrolled = 0.0

  fn come_to_rest() {
    @scrolled = 0.0
    if (if @slip is none { pick.beat } else { @slip }) is some(beat) { bring_into_view(beat) }
  }

  <div
    id="score"
    class="score"
    class.rolling={game.is_rolling}
    style.--aspect={F64(@beats * beat_width) / F64(ruler_height + height)}
  >
    <div class="sheet">
      // The key puts the scroll bar back at the start when the score begins to roll, or a review is
      // left.
      <div
        class="window"
        key={(game.is_rolling, @is_in_review)}
        on.mount={come_to_rest()}
        on.scroll={@scrolled = event.left}
      >
        <svg
          viewBox="0 {-ruler_height} {@beats * beat_width} {ruler_height + height}"
          role="img"
          aria-label="The score, with {@sour.with_noun("sour beat", "sour beats")} out of {@beats}"
          style.translate="{-100.0 * @position / F64(@beats)}%"
        >
          <Engraving
            performance={game.performance}
            meter={tunes.scene.recipe.meter}
            lit_beat={@lit_beat}
            slip={@slip}
            takeover={@takeover}
            cues={cues.waits_by_note}
            preview={@preview}
          />
          if @is_in_review and not game.is_rolling { <ClickPicker/> }
        </svg>
      </div>
      if game.is_rolling {
        <div class="playhead">
          if @preview is not none { <span>"If you wait now"</span> }
        </div>
      }
      children()
      if @is_in_review { <KeyPicker/> }
    </div>
    <Minimap
      verdicts={game.performance.verdicts()}
      slip={@slip}
      takeover={@takeover}
      position={@position}
      scrolled={@scrolled}
      on.visit={bring_into_view(value)}
    />
  </div>
}
