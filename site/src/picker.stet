// The two ways to pick a beat in a review. Either can pick any on which the clarinet played.
import widgets/list_keys
import ./game
import ./notation { beat_width, height, ruler_height }
import ./pick
import ./scrolling { bring_into_view }

live beats = game.performance.clarinet.beats()

// These lie over the score's beats, to take a click.
pub view ClickPicker() {
  for beat in 0..@beats {
    <rect
      class="pick"
      role="presentation"
      data-beat={beat}
      x={beat * beat_width}
      y={-ruler_height}
      width={beat_width}
      height={ruler_height + height}
      on.click={pick.choose(beat)}
    />
  }
}

// The arrows only pick while this has the focus. Otherwise one → too many, at the end of Beat by
// beat, would move the retake off the slip.
pub view KeyPicker() {
  fn key_down(event: KeyEvent) {
    // With Alt or Command, the arrows are the browser's Back and Forward.
    if event.alt or event.meta { return }
    move = list_keys.move_for(event.key, :row) else return
    event.prevent_default()
    beat = list_keys.item_after(move, game.offered_takeover, @beats, :stop, _ => true) else return
    pick.choose(beat)
    bring_into_view(beat)
  }

  <div
    class="picker"
    class.unseen={game.is_rolling}
    role="slider"
    tabindex="0"
    aria-label="Beat to take it from"
    aria-valuemin="1"
    aria-valuemax={@beats}
    aria-valuenow={(game.offered_takeover else 0) + 1}
    aria-valuetext={game.offered_takeover.map(beat => "Beat {beat + 1}") else "None yet"}
    on.keydown={key_down(event)}
  >
    "Pick a beat to take it from there" <span>", with ← and →"</span>
  </div>
}
