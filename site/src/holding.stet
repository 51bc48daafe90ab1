// A hold lasts while any key or pointer grips the big button. These are all the ways that one ends:
//
// - Its last grip is let go: the key comes up, or the pointer lifts or is interrupted.
// - A menu opens. That ends only the keys' grips.
// - Play stops or starts afresh, which includes the pause on leaving the window.

pub type Grip = key(Text) | pointer(Int)

var grips = Set<Grip>()

pub live is_on = @grips.size > 0

pub fn grab(grip: Grip) { @grips.add(grip) }

pub fn let_go(grip: Grip) { @grips.swap_remove(grip) }

// An open menu takes the keys, so the page would never hear one come up.
pub fn menu_opens() { @grips.retain(grip => grip is not :key(_)) }

pub fn end() { @grips = Set<Grip>() }
