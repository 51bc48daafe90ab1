import ./game
import ./score { Legend, Score }

view Page() {
  <main class="light">
    <header>
      <h1>"Let Me Finish"</h1>
    </header>
    <Score performance={game.performance} position={none}/>
    <Legend/>
  </main>
}
