// Scrolls the page to the score, and the score to a beat.
import ./game
import ./tunes

// The desk fits below the score on any screen, so this shows both.
pub fn show_score() { Window.scroll_into_view("score") }

// A score that's rolling stays at its playhead.
pub fn bring_into_view(beat: Int) {
  if not game.is_rolling { Window.scroll_into_view("beat-{beat}") }
}

// A phone's height also changes as it's scrolled, so only a new width counts as turning it.
task show_score_afresh {
  restart on tunes.scene_index

  loop {
    show_score()
    width = Window.size().0
    while Window.size().0 == width { await Window.wait_for(["resize"]) }
  }
}
