test "lingering stretches one note, and puts off the rest" {
  var part = Part([60, 62, 64])
  part.linger(1)
  part.linger(1)
  expect part.line() == [60, 62, 62, 62, 64]
  expect [0, 1, 2, 3, 4, 5].filter(beat => part.is_wait(beat)) == [2, 3]
}

test "a note that's played twice isn't a wait" { expect not Part([60, 60]).is_wait(1) }

test "leaving out the waits gives back the tune" (
  first: Pitch,
  rest: List<Pitch>,
  beats: List<u8>,
) {
  var notes = rest
  notes.insert(0, first)
  var part = Part(notes)
  for beat in beats { part.linger(Int(beat) % part.beats()) }

  var struck = List<Pitch>()
  for beat, pitch in part.line() {
    if not part.is_wait(beat) { struck.push(pitch) }
  }

  expect struck == notes
}
