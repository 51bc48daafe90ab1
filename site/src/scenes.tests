import ./composer { compose }
import ./performance { Performance }
import ./restoring { restore }
import ./scoring { outcome }

test "any seed gives each scene a real quarrel, which can be won" (seed: u32) {
  set_time_limit(120s)
  scene = scenes[Int(seed) % scenes.size]
  quarrel = compose(scene.recipe, seed)
  expect quarrel.rushed_verdicts().count(verdict => verdict == :clash) >= 5
  expect quarrel.original_verdicts().has(:sigh)
  expect outcome(quarrel, restore(quarrel).verdicts()) == :bliss
}

test "in the first three scenes, waiting just before each sour beat is enough" (seed: u32) {
  set_time_limit(120s)
  var performance = Performance(compose(scenes[Int(seed) % 3].recipe, seed))
  while not performance.is_over() {
    if performance.verdicts().get(performance.beat + 1) is some(:clash | :alone) {
      performance.wait()
    }

    performance.advance(false)
  }

  expect performance.verdicts().all(verdict => verdict is :harmony | :sigh)
}
