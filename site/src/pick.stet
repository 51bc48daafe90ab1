// The beat that the player has picked in a review, for a retake to take over on.

pub var beat: Int? = none

pub fn choose(picked: Int) { @beat = picked }

pub fn clear() { @beat = none }
