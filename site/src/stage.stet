// The two of them act out whatever is happening in the music.
import ./game
import ./puppets { Mood, Puppets }
import ./sounding { Sounding }
import ./tunes

data Acting { mood: Mood, words: Text = "" }

const protests: List<Text> = [
  "Let me finish!",
  "I was still talking!",
  "As I was saying—",
  "Must you?",
]

const interruptions: List<Text> = [
  "And another thing!", "Typical!", "Oh, please!", "I knew it!", "Hah!",
]

// The bassoon's acting, and then the clarinet's.
fn acting() -> (Acting, Acting) {
  scene = tunes.scene
  if game.is_reconciled { return both(:fond, scene.confession, scene.reply) }
  if game.heard is some(heard) { return reaction(heard, game.beat) }
  if game.performance.is_over() {
    return both(:glum, "You never let me finish.", "Fine. From the top?")
  }

  if game.phase == :paused { return both(:calm, "", "") }

  both(:cross, scene.complaint, scene.retort)
}

fn reaction(heard: Sounding, beat: Int) -> (Acting, Acting) {
  tone = heard.clarinet else return both(:glum, "…Hello?", "")
  if heard.verdict == :clash {
    return both(
      :cross,
      protests[beat / 2 % protests.size],
      interruptions[beat / 2 % interruptions.size],
    )
  }

  if tone.is_tied {
    return (Acting { mood: :calm }, Acting { mood: :patient, words: "Mmm…" })
  }

  if heard.resolves_sigh { both(:fond, "Ahh.", "Ahh.") } else { both(:calm, "", "") }
}

fn both(mood: Mood, bassoon: Str, clarinet: Str) -> (Acting, Acting) {
  (Acting { mood, words: bassoon }, Acting { mood, words: clarinet })
}

pub view Stage() {
  live pair = acting()

  <div class="stage {@pair.0.mood.name}">
    <Speech speaker="Bassoon" words={@pair.0.words} class="left"/>
    <div class="pair">
      <Puppets bassoon={@pair.0.mood} clarinet={@pair.1.mood} is_swaying={game.beat % 2 == 1}/>
    </div>
    <Speech speaker="Clarinet" words={@pair.1.words} class="right"/>
  </div>
}

view Speech(speaker: Str, words: Str, ...div) {
  <div ...>
    if not words.is_empty() {
      <p class="speech" key={words}><small>{speaker}</small><span>{words}</span></p>
    }
  </div>
}
