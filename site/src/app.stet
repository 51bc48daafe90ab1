import ./controls { Controls }
import ./game
import ./holding
import ./keyboard
import ./marks { Legend }
import ./options { Options }
import ./program { Program, SceneTitle }
import ./score { Score }
import ./speaker { Speaker, Synthesizer }
import ./stage { Stage }
import ./tunes

with Speaker = Synthesizer {}

view Page() {
  <main
    class="light"
    on.keydown={keyboard.key_down(event)}
    on.keyup={keyboard.key_up(event)}
    on.contextmenu={holding.menu_opens()}
  >
    <header>
      <div><h1>"Let Me Finish"</h1><SceneTitle/></div>
      <Program/>
    </header>
    <Stage/>
    // With the key, another quarrel's score opens at its first note.
    <Score key={tunes.quarrel}>
      if game.phase == :ready {
        <p class="premise">
          "The clarinet is rushing. Hold it back at the right moments, and the clashes turn into harmony."
        </p>
      }
    </Score>
    <Legend/>
    <Controls/>
    <Options/>
  </main>
}
