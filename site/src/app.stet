import ./controls { Controls }
import ./game
import ./score { Legend, Score }
import ./speaker { Speaker, Synthesizer }
import ./stage { Stage }

with Speaker = Synthesizer {}

view Page() {
  <main class="light" on.keydown={controls.key_down(event)} on.keyup={controls.key_up(event)}>
    <header>
      <h1>"Let Me Finish"</h1>
    </header>
    <Stage/>
    <Score
      performance={game.performance}
      position={if game.is_rolling { game.position } else { none }}
    />
    <Legend/>
    <Controls/>
  </main>
}
