// How a button hears a press during play. A plain click won't do there, since a finger sends none
// while another is on the screen.
import browser
import ./holding { Grip }

// Acts as it goes down, and says which key or pointer is on it. There's none if a screen reader or
// a voice command sends a bare click. A touch sends no click afterward, which would go to whatever
// had taken the button's place.
pub view PressButton(children: view(), on.press: Grip?, ...button) {
  <button
    on.pointerdown={if event.button == 0 { on.press(:pointer(event.id)) }}
    on.touchstart={event.prevent_default()}
    on.keydown.enter={once_per_press(event, () => on.press(:key("Enter")))}
    on.click={if event.click_count == 0 { on.press(none) }}
    ...
  >
    children()
  </button>
}

// Takes a key from the browser, and leaves out its repeats.
pub fn once_per_press(event: KeyEvent, act: fn()) {
  event.prevent_default()
  if not event.repeat { act() }
}

// Acts as it's let go, so a finger can still slide off it. `fingers` has to be counting the touches
// on this button and those around it.
pub view LiftButton(fingers: finger_count, children: view(), on.lift, ...button) {
  var has_lifted_here = false

  <button
    on.click={on.lift()}
    on.pointerdown={@has_lifted_here = false}
    on.pointerup={
      @has_lifted_here = 0.0 <= event.x <= event.width and 0.0 <= event.y <= event.height
    }
    // A finger that shares the screen may send no click, so its lifting takes the click's place.
    on.touchend={
      if fingers.are_several and @has_lifted_here {
        event.prevent_default()
        on.lift()
      }
    }
    ...
  >
    children()
  </button>
}

pub helper finger_count() {
  // Whether the fingers have been several, at any time since the first of them came down.
  pub var are_several = false

  pub fn touch_starts(handle: EventHandle) {
    touch = browser.event_of(handle)?.as<TouchEvent>() else return
    @are_several = touch.touches.size > 1
  }
}
