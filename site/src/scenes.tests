import ./composer { compose }
import ./performance { restore }
import ./scoring { outcome }

test "any seed gives each scene a real quarrel, which can be won" (seed: u32) {
  set_time_limit(120s)
  scene = scenes[Int(seed) % scenes.size]
  quarrel = compose(scene.recipe, seed)
  expect quarrel.rushed_verdicts().count(verdict => verdict == :clash) >= 5
  expect quarrel.original_verdicts().has(:sigh)
  expect outcome(quarrel, restore(quarrel).verdicts()) == :bliss
}
