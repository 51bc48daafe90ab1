// The row of options at the foot of the page.
import ./cues
import ./game
import ./help { Help }
import ./holding
import ./program { Tunes }
import ./settings { Pace }

pub view Options() {
  <footer>
    <Help/>
    <Tunes/>
    <label>
      "Pace"
      <select
        value={settings.pace}
        on.change={settings.set_pace(value)}
        on.mousedown={holding.menu_opens()}
        on.keydown={holding.key_down_on_menu(event.key)}
      >
        for pace in Pace.all { <option value={pace.name}>{pace.label}</option> }
      </select>
    </label>
    <label>
      <input type="checkbox" role="switch" checked={cues.are_shown} on.change={cues.toggle()}/>
      "Show cues"
    </label>
    <label>
      <input
        type="checkbox"
        role="switch"
        checked={not settings.is_muted}
        on.change={settings.set_muted(not checked)}
      />
      "Sound"
    </label>
  </footer>
}
