import ./controls { Controls }
import ./game
import ./program { NewTunes, Program, SceneTitle }
import ./score { Legend, Score }
import ./speaker { Speaker, Synthesizer }
import ./stage { Stage }

with Speaker = Synthesizer {}

view Page() {
  <main class="light" on.keydown={controls.key_down(event)} on.keyup={controls.key_up(event)}>
    <header>
      <div><h1>"Let Me Finish"</h1><SceneTitle/></div>
      <Program/>
    </header>
    <Stage/>
    <Score
      performance={game.performance}
      position={if game.is_rolling { game.position } else { none }}
    />
    <Legend/>
    <Controls/>
    <footer>
      <NewTunes/>
    </footer>
  </main>
}
