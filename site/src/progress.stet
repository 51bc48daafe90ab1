// The most stars that the player has won in each scene.
import json { Json }
import ./scoring { StarCount }

pub data Progress { best: Map<Int, Int> = Map() }

pub Progress is Json

pub fn read_progress(text: Str) -> Progress? {
  json.try_decode<Progress>(text) else return salvage(text)
}

data Damaged is Json { best: Map<Int, json.RawJson> = Map() }

// Each best is read by itself, so one that isn't an Int doesn't cost the player the others.
fn salvage(text: Str) -> Progress? {
  saved = try json.try_decode<Damaged>(text)
  var progress = Progress {}
  for scene, best in saved.best { progress.best[scene] = best.text().to_int() else continue }

  progress
}

pub fn Progress.stars(self, scene: Int) -> StarCount {
  // Nobody is given stars that weren't saved for this scene, or denied those that were.
  claim every won in 1..=3 { (result == won) == (@best.get(scene) == won) }

  StarCount.of(@best.get(scene) else 0) else 0
}

pub fn Progress.record(edit self, scene: Int, stars: StarCount) {
  claim @stars(scene) == max(old @stars(scene), stars)
  claim every other: Int { other == scene or @stars(other) == (old self).stars(other) }

  @best[scene] = max(@stars(scene), stars)
}
