// A quarrel is a pleasant duet in which the clarinet has stopped waiting.
import ./harmony { Pitch, Verdict, is_peaceful, judge }
import ./part { Part }

// `original` is the clarinet's part in the pleasant duet, with all of its waits.
pub type Quarrel { pub readonly bassoon: List<Pitch>, pub readonly original: Part }
  claim @original.order.size == @bassoon.size
  claim is_peaceful(judge(@bassoon, @original.line()))
  // Without the waits, there's something to argue about.
  claim judge(@bassoon, @original.notes).has(:clash)

// Refuses a duet that isn't peaceful, or that wouldn't clash if the clarinet rushed. This is the
// only way to make a Quarrel, so the composer doesn't have to be trusted.
pub fn Quarrel.from_duet(bassoon: [Pitch], clarinet: Part) -> Quarrel? {
  claim if result is some(quarrel) { quarrel.bassoon == bassoon and quarrel.original == clarinet }

  // It refuses nothing that could be a Quarrel.
  claim if result is none {
    every quarrel: Quarrel { quarrel.bassoon != bassoon or quarrel.original != clarinet }
  }

  if clarinet.beats() != bassoon.size { return none }
  if not is_peaceful(judge(bassoon, clarinet.line())) { return none }
  if not judge(bassoon, clarinet.notes).has(:clash) { return none }

  Quarrel { bassoon, original: clarinet }
}

// How many waits the player may spend.
pub fn Quarrel.waits(self) -> Int { @bassoon.size - @original.notes.size }

pub fn Quarrel.original_verdicts(self) -> List<Verdict> { judge(@bassoon, @original.line()) }

pub fn Quarrel.rushed_verdicts(self) -> List<Verdict> { judge(@bassoon, @original.notes) }
