// The row of options at the foot of the page.
import ./cues
import ./game
import ./help { Help }
import ./holding
import ./program { Tunes }
import ./settings { Pace }

// The arrows open it with Alt, or by themselves on a Mac. During play, Space is the game's.
fn may_open_menu(key: Str) -> Bool { key is "Enter" | "F4" | "ArrowUp" | "ArrowDown" }

pub view Options() {
  <footer>
    <Help/>
    <Tunes/>
    <label>
      "Pace"
      <select
        value={settings.pace}
        on.change={settings.set_pace(value)}
        on.mousedown={holding.menu_opens()}
        on.keydown={if may_open_menu(event.key) { holding.menu_opens() }}
      >
        for pace in Pace.all { <option value={pace.name}>{pace.label}</option> }
      </select>
    </label>
    <label>
      <input type="checkbox" role="switch" checked={cues.are_shown} on.change={cues.toggle()}/>
      "Show cues"
    </label>
    <label>
      <input
        type="checkbox"
        role="switch"
        checked={not settings.is_muted}
        on.change={settings.set_muted(not checked)}
      />
      "Sound"
    </label>
  </footer>
}
