// The cues, which mark the original duet's waits.
import ./bests
import ./tunes

pub var are_shown = is_learning()
var are_set_by_player = false

// How many waits to suggest for each of the clarinet's notes.
pub live waits_by_note: List<Int> = if @are_shown {
  tunes.quarrel.original.waits_by_note()
} else {
  []
}

pub fn toggle() {
  @are_shown = not @are_shown
  @are_set_by_player = true
}

// This is only decided as a quarrel opens, so the cues don't go the moment that a star is won.
pub fn open_quarrel() {
  if not @are_set_by_player { @are_shown = is_learning() }
}

// The first scene opens with its cues showing, until the player has won a star there.
fn is_learning() -> Bool { tunes.scene_index == 0 and bests.stars(0) == 0 }
