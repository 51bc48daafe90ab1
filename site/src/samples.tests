import ./part { Part }
import ./quarrel { Quarrel }

// The duet is on the left, with a sigh on its third beat. The quarrel is on the right.
//
//   clarinet  E  C  C  B  C      E  C  B  C
//   bassoon   C  F  G  G  C      C  F  G  G  C
pub fn small_quarrel() -> Quarrel {
  var clarinet = Part([76, 72, 71, 72])
  clarinet.linger(1)
  Quarrel.from_duet([48, 53, 55, 55, 48], clarinet) else panic("the sample is a quarrel")
}

// The clarinet's first note lasts for three beats in the duet.
pub fn patient_quarrel() -> Quarrel {
  var clarinet = Part([72, 71, 72])
  clarinet.linger(0)
  clarinet.linger(0)
  Quarrel.from_duet([48, 45, 53, 55, 48], clarinet) else panic("the sample is a quarrel")
}
