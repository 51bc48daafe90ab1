// The row of options at the foot of the page.
import ./game
import ./help { Help }
import ./program { Tunes }
import ./settings { Pace }

pub view Options() {
  <footer>
    <Help/>
    <Tunes/>
    <label>
      "Pace"
      <select value={settings.pace} on.change={settings.set_pace(value)}>
        for pace in Pace.all { <option value={pace.name}>{pace.label}</option> }
      </select>
    </label>
    <label>
      <input
        type="checkbox"
        role="switch"
        checked={game.shows_cues}
        on.change={game.toggle_cues()}
      />
      "Show cues"
    </label>
    <label>
      <input
        type="checkbox"
        role="switch"
        checked={not settings.is_muted}
        on.change={settings.set_muted(not checked)}
      />
      "Sound"
    </label>
  </footer>
}
