import ./part { Part }
import ./performance { Performance }
import ./quarrel { Quarrel }

// The duet is on the left, with a sigh on its third beat. The quarrel is on the right.
//
//   clarinet  E  C  C  B  C      E  C  B  C
//   bassoon   C  F  G  G  C      C  F  G  G  C
pub fn small_quarrel() -> Quarrel {
  var clarinet = Part([76, 72, 71, 72])
  clarinet.linger(1)
  Quarrel.from_duet([48, 53, 55, 55, 48], clarinet) else panic("the sample is a quarrel")
}

// The clarinet's first note lasts for three beats in the duet.
pub fn patient_quarrel() -> Quarrel {
  var clarinet = Part([72, 71, 72])
  clarinet.linger(0)
  clarinet.linger(0)
  Quarrel.from_duet([48, 45, 53, 55, 48], clarinet) else panic("the sample is a quarrel")
}

// Plays from where the performance stands to the start of `beat`, with a wait on each of `waits`.
pub fn play_on(edit performance: Performance, waits: [Int], beat: Int) {
  while performance.beat < beat { performance.advance(waits.has(performance.beat)) }
}

// A whole performance from the top.
pub fn performed(quarrel: Quarrel, waits: [Int]) -> Performance {
  var performance = Performance(quarrel)
  play_on(edit performance, waits, quarrel.bassoon.size)
  performance
}

// The beats that have a wait on them.
pub fn waits_in(part: Part) -> List<Int> {
  List.filled_by(part.beats(), beat => beat).filter(beat => part.is_wait(beat + 1))
}
