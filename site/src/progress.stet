// The most stars that the player has won in each scene.
import json { Json }

pub data Progress { best: Map<Int, Int> = Map() }

pub Progress is Json

pub fn Progress.stars(self, scene: Int) -> Int {
  // Whatever was saved, nobody is shown a number of stars that can't be won.
  claim 0 <= result <= 3

  // Nor is anyone given stars that weren't saved for this scene, or denied those that were.
  claim every won in 1..=3 { (result == won) == (@best.get(scene) == won) }

  @best.get(scene) else 0
}

pub fn Progress.record(edit self, scene: Int, stars: Int) {
  claim @stars(scene) == max(old @stars(scene), stars)
  claim every other: Int { other == scene or @stars(other) == (old self).stars(other) }

  @best[scene] = max(@stars(scene), stars)
}
