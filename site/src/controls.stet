// The desk below the score: the waits that are left, the big button and the points.
import icons { Icon }
import ./forecast { Forecast }
import ./game
import ./holding
import ./pressing { LiftButton, PressButton, finger_count }
import ./review { Retake, Review }
import ./scoring { points, settled }
import ./scrolling { show_score }
import ./tunes

pub view Controls() {
  live fingers = finger_count()

  <div class="desk" on.touchstart={@fingers.touch_starts(event.handle)}>
    <Waits/>
    <div class="middle">
      match game.phase {
        :ready => <BigButton label="Start" caption="Let them at it" on.click={game.start()}/>
        :playing => <Playing fingers={@fingers}/>
        :paused => <Paused/>
        :over | :replaying => <Review/>
      }
    </div>
    if game.phase == :playing { <TakeBack/> }
    <div class="figure">
      <strong id="points">{points(settled(game.performance))}</strong>
      <span id="par">"points · {points(tunes.quarrel.original_verdicts())} to match"</span>
    </div>
  </div>
}

view Waits() {
  live left = game.performance.waits_left()

  <div class="figure">
    <div class="tokens" aria-hidden="true">
      for token in 0..tunes.quarrel.waits() {
        // A fermata, which is the sign for holding a note.
        <svg viewBox="-16 -16 32 32" class.spent={token >= @left}>
          <circle class="coin" r="15"/>
          <path d="M -9 5 A 9 11 0 0 1 9 5"/>
          <circle cy="3" r="2.4"/>
        </svg>
      }
    </div>
    // At a clocked pace, a screen reader would be speaking over the music.
    <span id="waits" role={if game.is_stepping { "status" } else { none }}>
      "{@left.with_noun("wait", "waits")} left"
    </span>
  </div>
}

view BigButton(label: Str, caption: Str, ...button) {
  <button class="plain big" aria-label={label} autofocus ...>
    {label}<small>{caption}</small>
  </button>
}

view Paused() {
  <div class="paused">
    <BigButton label="Resume" caption="Paused" aria-describedby="slip" on.click={game.resume()}/>
    if game.told_slip is some(slip) {
      <p id="slip">{slip.advice()}</p>
      <Retake takeover={slip.beat}/>
    }
  </div>
}

view Playing(fingers: finger_count) {
  fn start_over() {
    game.start()
    show_score()
  }

  <IconButton
    fingers={fingers}
    class="ghost icon"
    label="Start over"
    title="Start over"
    on.lift={start_over()}
  >
    <Icon name={icons.rotate_ccw}/>
  </IconButton>
  <WaitButton/>
  if game.is_stepping {
    <IconButton
      fingers={fingers}
      class="primary next"
      label="Next beat"
      title="Next beat (→)"
      on.lift={game.step()}
    >
      <Icon name={icons.arrow_right}/>
    </IconButton>
    <Forecast/>
  } else {
    <IconButton
      fingers={fingers}
      class="ghost icon"
      label="Pause"
      title="Pause"
      on.lift={game.pause()}
    >
      <Icon name={icons.pause}/>
    </IconButton>
  }
}

// Only a mouse shows a title, so the label appears below the button while the keyboard is on it.
view IconButton(fingers: finger_count, label: Str, children: view(), on.lift, ...LiftButton) {
  <LiftButton fingers={fingers} aria-label={label} on.lift={on.lift()} ...>
    children()<span class="label">{label}</span>
  </LiftButton>
}

view WaitButton() {
  fn keep_menu_shut(event: PointerEvent) {
    event.prevent_default()
    event.stop_propagation()
  }

  // With on.pointermove, the button hears the pointer lift even if it has slid off.
  <PressButton
    class="plain big wait"
    class.held={holding.is_on}
    class.idle={not game.performance.can_wait()}
    aria-label="Hold to wait"
    autofocus
    on.mount={show_score()}
    on.press={game.press(value)}
    on.pointermove={}
    on.pointerup={holding.let_go(:pointer(event.id))}
    on.pointercancel={holding.let_go(:pointer(event.id))}
    on.contextmenu={keep_menu_shut(event)}
  >
    "Hold to wait"
    <small>{wait_caption()}</small>
  </PressButton>
}

fn wait_caption() -> Text {
  performance = game.performance
  if performance.is_counting_in() {
    count = "Starting in {performance.opening - performance.beat}"
    if performance.takeover == 0 { return count }

    return "{count}, yours from beat {performance.takeover + 1}"
  }

  if performance.beat < performance.takeover {
    return "You take over on beat {performance.takeover + 1}"
  }

  if performance.waits_left() == 0 { return "No waits left" }

  if not performance.can_wait() { return "The clarinet has finished" }

  if game.is_stepping { "Space waits, and → goes on" } else { "This button, or Space" }
}

// It's never `disabled`, which would take the focus from it.
view TakeBack() {
  <PressButton
    class="small take-back"
    title="Take back a wait (Backspace)"
    aria-disabled={not game.performance.can_take_back()}
    on.press={game.take_back()}
  >
    "Take back a wait"
  </PressButton>
}
