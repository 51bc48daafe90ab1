// How a performance went, and what to do next.
import widgets/list_keys
import ./game
import ./harmony { Verdict }
import ./pick
import ./scenes { scenes }
import ./score { bring_into_view }
import ./scoring { StarCount, outcome }
import ./tunes

pub view Review() {
  live verdicts = game.performance.verdicts()
  live ending = outcome(tunes.quarrel, @verdicts)
  live advice = game.told_slip.map(slip => slip.advice()) else "Bravo!"

  // No button takes the focus here, or a late press of Space would skip the review.
  <div
    class="review"
    role="group"
    aria-labelledby="ending"
    tabindex="-1"
    autofocus
    on.keydown.space={if event.target_is_self { event.prevent_default() }}
  >
    <h2 id="ending"><Stars count={@ending.stars}/><span>{@ending.title}</span></h2>
    <p>"{tally(@verdicts)} {@advice}"</p>
    <div class="choices">
      if game.offered_takeover is some(from) {
        <Retake from={from} class.primary={not game.is_reconciled}/>
      }
      <button on.click={game.start()}>"Try again"</button>
      if game.phase == :replaying {
        <button on.click={game.pause()}>"Stop playback"</button>
      } else {
        <button on.click={game.replay()}>"Play it back"</button>
      }
      if game.is_reconciled { <Onward/> }
    </div>
  </div>
}

pub view Retake(from: Int, ...button) {
  <button on.click={game.retake(from)} ...>"Take it from beat {from + 1}"</button>
}

// The arrows only pick while this has the focus. Otherwise one → too many, at the end of Beat by
// beat, would move the retake off the slip.
pub view Picker() {
  live beats = game.performance.clarinet.beats()

  fn key_down(event: KeyEvent) {
    // With Alt or Command, the arrows are the browser's Back and Forward.
    if event.alt or event.meta { return }
    move = list_keys.move_for(event.key, :row) else return
    event.prevent_default()
    beat = list_keys.item_after(move, game.offered_takeover, @beats, :stop, _ => true) else return
    pick.choose(beat)
    if not game.is_rolling { bring_into_view(beat) }
  }

  <div
    class="picker"
    class.unseen={game.is_rolling}
    role="slider"
    tabindex="0"
    aria-label="Beat to take it from"
    aria-valuemin="1"
    aria-valuemax={@beats}
    aria-valuenow={(game.offered_takeover else 0) + 1}
    aria-valuetext={game.offered_takeover.map(beat => "Beat {beat + 1}") else "None yet"}
    on.keydown={key_down(event)}
  >
    "Pick a beat to take it from there" <span>", with ← and →"</span>
  </div>
}

view Onward() {
  if tunes.scene_index + 1 < scenes.size {
    <button class="primary" on.click={game.choose(tunes.scene_index + 1)}>"Next quarrel"</button>
  } else {
    <button class="primary" on.click={game.deal_new_tunes()}>"Encore"</button>
  }
}

pub view Stars(count: StarCount) {
  <span class="stars" role="img" aria-label="{count} of 3 stars">
    for star in 0..3 { <span class.won={star < count}>"★"</span> }
  </span>
}

fn tally(verdicts: [Verdict]) -> Text {
  clashes = verdicts.count(verdict => verdict == :clash).with_noun("clash", "clashes")
  sighs = verdicts.count(verdict => verdict == :sigh).with_noun("sigh", "sighs")
  alone = verdicts.count(verdict => verdict == :alone)
  if alone == 0 { return "{clashes} and {sighs}." }

  "{clashes}, {sighs} and {alone.with_noun("beat", "beats")} alone."
}
