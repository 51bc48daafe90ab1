import ./harmony { is_peaceful }
import ./restoring { restore }
import ./samples { patient_quarrel, small_quarrel }

test "any wait that sounds well makes peace, whether or not the duet had it" {
  chosen = each(0..4)
  var performance = Performance(small_quarrel())
  while not performance.is_over() { performance.advance(performance.beat == chosen) }
  expect is_peaceful(performance.verdicts()) == (chosen is 1 | 2)
}

test "a press that's held into its own wait doesn't spend another" {
  var performance = Performance(patient_quarrel())
  performance.wait()
  performance.advance(true)
  expect performance.waits_left() == 1
  performance.advance(true)
  expect performance.clarinet.line() == [72, 72, 72, 71, 72]
}

test "the clarinet moves on when the waits run out, though the button is held" {
  var performance = Performance(patient_quarrel())
  for _ in 0..9 { performance.advance(true) }
  expect performance == restore(patient_quarrel())
}

test "nothing is spent during the count-in, or after the clarinet has finished" {
  var performance = Performance(patient_quarrel(), count_in: 1)
  performance.wait()
  performance.advance(true)
  expect performance.beat == 0 and performance.waits_left() == 2
  for _ in 0..3 { performance.advance(false) }
  performance.wait()
  expect performance.waits_left() == 2
}
