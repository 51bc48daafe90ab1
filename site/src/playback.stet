// How far the playback of a finished performance has got.

// It's negative during the silence that comes first.
pub var beat = 0

pub fn rewind(beats_of_silence: Int) { @beat = -beats_of_silence }

pub fn advance() { @beat += 1 }
