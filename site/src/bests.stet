// The best that the player has done in each scene, which is kept in the browser.
import storage
import ./progress { Progress, read_progress }
import ./scoring { StarCount }

live saved = storage.slot("progress", Progress {}, from_text: read_progress)

pub fn stars(scene_index: Int) -> StarCount { @saved.value.stars(scene_index) }

pub fn record(scene_index: Int, won: StarCount) { @saved.change(it => it.record(scene_index, won)) }
