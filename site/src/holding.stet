// A hold lasts while any key or pointer grips the big button. It ends in just three ways, each of
// which has a function here: its last grip is let go, a menu takes its keys, or play stops.

pub type Grip = key(Text) | pointer(Int)

var grips = Set<Grip>()

pub live is_on = @grips.size > 0

pub fn grab(grip: Grip) { @grips.add(grip) }

// The key has come up, wherever the focus is. Or the pointer has lifted, on the button or off it,
// or has been interrupted.
pub fn let_go(grip: Grip) { @grips.swap_remove(grip) }

// That's the Pace menu, or the browser's own after a right click anywhere but on the big button. An
// open menu takes the keys, so the page would never hear one come up. A pointer's grip stays.
pub fn menu_opens() { @grips.retain(grip => grip is not :key(_)) }

// The arrows open a menu with Alt, or by themselves on a Mac. During play, Space is the game's.
pub fn key_down_on_menu(key: Str) {
  if key is "Enter" | "F4" | "ArrowUp" | "ArrowDown" { menu_opens() }
}

// Every change of phase ends a hold: a pause, which leaving the window brings too, Start over,
// another quarrel or other tunes, and the end of the music.
pub fn end() { @grips = Set<Grip>() }
