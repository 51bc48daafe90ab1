import ./controls { Controls }
import ./cues
import ./game
import ./holding
import ./keyboard
import ./metronome
import ./options { Options }
import ./pick
import ./program { Program, SceneTitle }
import ./review { Picker }
import ./score { Legend, Score, show_score }
import ./speaker { Speaker, Synthesizer }
import ./stage { Stage }
import ./tunes

with Speaker = Synthesizer {}

// A phone's height also changes as it's scrolled, so only a new width counts as turning it.
task show_score_afresh {
  restart on tunes.scene_index

  loop {
    show_score()
    width = Window.size().0
    while Window.size().0 == width { await Window.wait_for(["resize"]) }
  }
}

view Page() {
  <main
    class="light"
    on.keydown={keyboard.key_down(event)}
    on.keyup={keyboard.key_up(event)}
    on.contextmenu={holding.menu_opens()}
  >
    <header>
      <div><h1>"Let Me Finish"</h1><SceneTitle/></div>
      <Program/>
    </header>
    <Stage/>
    // With the key, another quarrel's score opens at its first note.
    <Score
      key={tunes.quarrel}
      performance={game.performance}
      meter={tunes.scene.recipe.meter}
      beat={if game.is_rolling { game.beat } else { none }}
      pulse={metronome.pulse}
      cues={cues.waits_by_note}
      slip={game.told_slip?.beat}
      picked={pick.beat}
      on.pick={pick.choose(value)}
    >
      if game.phase == :ready {
        <p class="premise">
          "The clarinet is rushing. Hold it back at the right moments, and the clashes turn into harmony."
        </p>
      }
      if game.performance.is_over() { <Picker/> }
    </Score>
    <Legend/>
    <Controls/>
    <Options/>
  </main>
}
