// How a performance went, and what to do next.
import ./game
import ./harmony { Verdict }
import ./scenes { scenes }
import ./scoring { StarCount, outcome }
import ./tunes

pub view Review() {
  live verdicts = game.performance.verdicts()
  live ending = outcome(tunes.quarrel, @verdicts)
  live advice = game.told_slip.map(slip => slip.advice()) else "Bravo!"

  // No button takes the focus here, or a late press of Space would skip the review.
  <div
    class="review"
    role="group"
    aria-labelledby="ending"
    tabindex="-1"
    autofocus
    on.keydown.space={if event.target_is_self { event.prevent_default() }}
  >
    <h2 id="ending"><Stars count={@ending.stars}/><span>{@ending.title}</span></h2>
    <p>"{tally(@verdicts)} {@advice}"</p>
    <div class="choices">
      if game.offered_takeover is some(takeover) {
        <Retake takeover={takeover} class.primary={not game.is_reconciled}/>
      }
      <button on.click={game.start()}>"Try again"</button>
      if game.phase == :replaying {
        <button on.click={game.pause()}>"Stop playback"</button>
      } else {
        <button on.click={game.replay()}>"Play it back"</button>
      }
      if game.is_reconciled { <Onward/> }
    </div>
  </div>
}

pub view Retake(takeover: Int, ...button) {
  <button on.click={game.retake(takeover)} ...>"Take it from beat {takeover + 1}"</button>
}

view Onward() {
  if tunes.scene_index + 1 < scenes.size {
    <button class="primary" on.click={game.choose(tunes.scene_index + 1)}>"Next quarrel"</button>
  } else {
    <button class="primary" on.click={game.deal_new_tunes()}>"Encore"</button>
  }
}

pub view Stars(count: StarCount) {
  <span class="stars" role="img" aria-label="{count} of 3 stars">
    for star in 0..3 { <span class.won={star < count}>"★"</span> }
  </span>
}

fn tally(verdicts: [Verdict]) -> Text {
  clashes = verdicts.count(verdict => verdict == :clash).with_noun("clash", "clashes")
  sighs = verdicts.count(verdict => verdict == :sigh).with_noun("sigh", "sighs")
  alone = verdicts.count(verdict => verdict == :alone)
  if alone == 0 { return "{clashes} and {sighs}." }

  "{clashes}, {sighs} and {alone.with_noun("beat", "beats")} alone."
}
