// The page's keys. They work wherever the focus is, so that a stray click can't take one away from
// the player.
import ./game
import ./holding
import ./pressing { once_per_press }

pub fn key_down(event: KeyEvent) {
  match event.key {
    " " if game.phase == :playing => once_per_press(event, () => game.press(:key(" ")))
    // A hold that outlasts the music mustn't press whichever button has the focus next.
    " " if event.repeat => event.prevent_default()
    // With Alt or Command, it's the browser's Forward.
    "ArrowRight" if game.is_stepping and not event.alt and not event.meta => {
      event.prevent_default()
      game.step()
    }
    "Backspace" if game.phase == :playing => once_per_press(event, () => game.take_back())
    "Escape" => game.pause()
    else => {}
  }
}

pub fn key_up(event: KeyEvent) {
  if game.phase == :playing and event.key == " " { event.prevent_default() }
  holding.let_go(:key(event.key))
}
