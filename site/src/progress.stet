// The most stars that the player has won in each scene.
import json { Json }

pub data Progress { best: Map<Int, Int> = Map() }

pub Progress is Json

pub fn Progress.stars(self, scene: Int) -> Int { @best.get(scene) else 0 }

pub fn Progress.record(edit self, scene: Int, stars: Int) {
  claim @stars(scene) == max(old @stars(scene), stars)
  claim every other: Int { other == scene or @stars(other) == (old self).stars(other) }

  @best[scene] = max(@stars(scene), stars)
}
