// The desk below the score: the waits that are left, the big button and the points.
import browser
import icons { Icon }
import ./game
import ./holding
import ./review { Retake, Review }
import ./score { show_score }
import ./scoring { points, settled }
import ./tunes

// These keys work wherever the focus is, so that a stray click can't take one away from the player.
pub fn key_down(event: KeyEvent) {
  match event.key {
    " " if game.phase == :playing => grip_key(event)
    // A hold that outlasts the music mustn't press whichever button has the focus next.
    " " if event.repeat => event.prevent_default()
    // With Alt or Command, it's the browser's Forward.
    "ArrowRight" if game.is_stepping and not event.alt and not event.meta => {
      event.prevent_default()
      game.step()
    }
    "Backspace" if game.phase == :playing => take_back_key(event)
    "Escape" => game.pause()
    else => {}
  }
}

pub fn key_up(event: KeyEvent) {
  if game.phase == :playing and event.key == " " { event.prevent_default() }
  holding.let_go(:key(event.key))
}

fn grip_key(event: KeyEvent) {
  event.prevent_default()
  if not event.repeat { game.press(:key(event.key)) }
}

fn take_back_key(event: KeyEvent) {
  event.prevent_default()
  if not event.repeat { game.take_back() }
}

fn keep_menu_shut(event: PointerEvent) {
  event.prevent_default()
  event.stop_propagation()
}

// Whether the fingers have been several, at any time since the first of them came down.
var is_touch_shared = false

fn count_fingers(handle: EventHandle) {
  touch = browser.event_of(handle)?.as<TouchEvent>() else return
  @is_touch_shared = touch.touches.size > 1
}

pub view Controls() {
  <div class="desk" on.touchstart={count_fingers(event.handle)}>
    <Waits/>
    <div class="middle">
      match game.phase {
        :ready => <BigButton label="Start" note="Let them at it" on.click={game.start()}/>
        :playing => <WaitButton/>
        :paused => <Paused/>
        :over | :replaying => <Review/>
      }
    </div>
    if game.phase == :playing { <TakeBack/> }
    <div class="figure">
      <strong id="points">{points(settled(game.performance))}</strong>
      <span id="par">"points · {points(tunes.quarrel.original_verdicts())} to match"</span>
    </div>
  </div>
}

view Waits() {
  live left = game.performance.waits_left()

  <div class="figure">
    <div class="tokens" aria-hidden="true">
      for token in 0..tunes.quarrel.waits() {
        // A fermata, which is the sign for holding a note.
        <svg viewBox="-16 -16 32 32" class.spent={token >= @left}>
          <circle class="coin" r="15"/>
          <path d="M -9 5 A 9 11 0 0 1 9 5"/>
          <circle cy="3" r="2.4"/>
        </svg>
      }
    </div>
    // At a clocked pace, a screen reader would be speaking over the music.
    <span id="waits" role={if game.is_stepping { "status" } else { none }}>
      "{@left.with_noun("wait", "waits")} left"
    </span>
  </div>
}

view BigButton(label: Str, note: Str, ...button) {
  <button class="plain big" aria-label={label} autofocus ...>{label}<small>{note}</small></button>
}

view Paused() {
  <div class="paused">
    <BigButton label="Resume" note="Paused" aria-describedby="slip" on.click={game.resume()}/>
    if game.told_slip is some(slip) {
      <p id="slip">{slip.advice()}</p>
      <Retake from={slip.beat}/>
    }
  </div>
}

// Only a mouse shows a title, so the label appears below the button while the keyboard is on it.
view IconButton(label: Str, children: view(), on.press, ...button) {
  var has_lifted_here = false

  <button
    aria-label={label}
    on.click={on.press()}
    on.pointerdown={@has_lifted_here = false}
    on.pointerup={
      @has_lifted_here = 0.0 <= event.x <= event.width and 0.0 <= event.y <= event.height
    }
    // A finger that shares the screen may send no click, so its lifting takes the click's place.
    on.touchend={
      if @is_touch_shared and @has_lifted_here {
        event.prevent_default()
        on.press()
      }
    }
    ...
  >
    children()<span class="label">{label}</span>
  </button>
}

view WaitButton() {
  // A screen reader or a voice command sends a click, with no press before it.
  fn tap() {
    game.press(:key("click"))
    holding.let_go(:key("click"))
  }

  fn start_over() {
    game.start()
    show_score()
  }

  <IconButton class="ghost icon" label="Start over" title="Start over" on.press={start_over()}>
    <Icon name={icons.rotate_ccw}/>
  </IconButton>

  // With on.pointermove, the button hears the pointer lift even if it has slid off. A touch sends
  // no click, which would go to whatever had taken the button's place.
  <button
    class="plain big wait"
    class.held={holding.is_on}
    class.idle={not game.performance.can_wait()}
    aria-label="Hold to wait"
    autofocus
    on.mount={show_score()}
    on.pointerdown={if event.button == 0 { game.press(:pointer(event.id)) }}
    on.pointermove={}
    on.pointerup={holding.let_go(:pointer(event.id))}
    on.pointercancel={holding.let_go(:pointer(event.id))}
    on.touchstart={event.prevent_default()}
    on.contextmenu={keep_menu_shut(event)}
    on.keydown.enter={grip_key(event)}
    on.click={if event.click_count == 0 { tap() }}
  >
    "Hold to wait"
    <small>{advice()}</small>
  </button>
  if game.is_stepping {
    <IconButton class="primary next" label="Next beat" title="Next beat (→)" on.press={game.step()}>
      <Icon name={icons.arrow_right}/>
    </IconButton>
    <p class="sr-only" id="forecast" role="status">{forecast()}</p>
  } else {
    <IconButton class="ghost icon" label="Pause" title="Pause" on.press={game.pause()}>
      <Icon name={icons.pause}/>
    </IconButton>
  }
}

// It acts on the press, since a finger sends no click while another holds the big button. It's
// never `disabled`, which would take the focus from it.
view TakeBack() {
  <button
    class="small take-back"
    title="Take back a wait (Backspace)"
    aria-disabled={not game.performance.can_take_back()}
    on.pointerdown={if event.button == 0 { game.take_back() }}
    on.touchstart={event.prevent_default()}
    on.keydown.enter={take_back_key(event)}
    on.click={if event.click_count == 0 { game.take_back() }}
  >
    "Take back a wait"
  </button>
}

// What the score shows of the next beat, for someone who can't see it. The sounding beat comes
// first, if a wait would change it.
fn forecast() -> Text {
  now = game.performance.beat
  next = now + 1
  if next < game.performance.opening { return "" }

  verdicts = game.performance.verdicts()
  coming = verdicts.get(next) else return ""
  waited = game.performance.verdicts_after_wait() else return "Beat {next + 1}: {coming.name}."
  beats: List<Int> = if waited[now] == verdicts[now] { [next] } else { [now, next] }
  beats
    .map(beat => "Beat {beat + 1}: {verdicts[beat].name}, or {waited[beat].name} if you wait.")
    .join(" ")
}

fn advice() -> Text {
  performance = game.performance
  if performance.is_counting_in() {
    count = "Starting in {performance.opening - performance.beat}"
    if performance.takeover == 0 { return count }

    return "{count}, yours from beat {performance.takeover + 1}"
  }

  if performance.beat < performance.takeover {
    return "You take over on beat {performance.takeover + 1}"
  }

  if performance.waits_left() == 0 { return "No waits left" }

  if not performance.can_wait() { return "The clarinet has finished" }

  if game.is_stepping { "Space waits, and → goes on" } else { "This button, or Space" }
}
