import ./keys { dominant }

test "the bassoon keeps to its range, starts each bar on the root, and comes home" (
  seed: u32,
  key: Key,
  meter: Meter,
) {
  var rng = random.new(seed)
  ground = lay_ground(edit rng, key, meter, 3)
  size = ground.bassoon.size
  expect size == 12 * meter.beats + 1 and ground.chords.size == size
  expect ground.bassoon.all(pitch => 36 <= pitch <= 59)
  expect ground.chords[size - 2] == dominant and ground.bassoon[size - 1] == key.tonic
  for beat in 0..size by meter.beats {
    chord = ground.chords[beat]
    expect ground.bassoon[beat] % 12 == key.pitch(chord, chord) % 12
  }
}
