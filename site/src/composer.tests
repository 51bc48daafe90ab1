import ./restoring { restore }

const waltz = Recipe { key: :g_minor, meter: :waltz, phrases: 2, holds: 3, long_holds: 1 }

test "a seed always gives the same quarrel, and another gives another" {
  expect compose(waltz, 1) == compose(waltz, 1)
  expect compose(waltz, 1) != compose(waltz, 2)
}

test "a duet is singable, ends at home, and has the waits that were asked for" (
  seed: u32,
  key: Key,
) {
  set_time_limit(120s)
  quarrel = compose(Recipe { ..waltz, key }, seed)
  notes = quarrel.original.notes
  expect quarrel.bassoon.size == 25 and quarrel.waits() == 4
  expect notes.all(pitch => 62 <= pitch <= 81) and notes[notes.size - 1] % 12 == key.tonic % 12
  for i in 1..notes.size { expect (notes[i] - notes[i - 1]).abs() is 1..=5 | 7..=9 }
  expect is_peaceful(restore(quarrel).verdicts())
}
