// Each quarrel can be won. This is kept out of performance.stet, so that it can only change a
// Performance by the moves that a player has.
import ./harmony { is_peaceful }
import ./part { Part }
import ./performance { Performance }
import ./quarrel { Quarrel }
import ./scoring { outcome }

// Plays a quarrel perfectly, by the player's own moves.
pub fn restore(quarrel: Quarrel) -> Performance {
  claim result.is_over() and result.waits_left() == 0
  claim result.bassoon == quarrel.bassoon and result.clarinet == quarrel.original
  claim is_peaceful(result.verdicts())

  goal = quarrel.original
  var performance = Performance(quarrel)
  for beat in 0..goal.beats() - 1 {
    invariant performance.beat == beat and performance.bassoon == quarrel.bassoon
    invariant follows_then_rushes(performance.clarinet, goal, beat)

    proof never_skips(goal, beat + 1, goal.beats() - 1)
    if goal.is_wait(beat + 1) { performance.wait() }
    performance.advance(false)
  }

  performance.advance(false)
  performance
}

// The part is the same as `goal` up to `beat`, and has no waits after it.
spec fn follows_then_rushes(part: Part, goal: Part, beat: Int) -> Bool {
  0 <= beat < goal.order.size
    and part.order.size == beat + goal.notes.size - goal.order[beat]
    and (every earlier in 0..=beat { part.order[earlier] == goal.order[earlier] })
    and (every later in beat..part.order.size {
      part.order[later] == goal.order[beat] + later - beat
    })
}

proof fn never_skips(part: Part, from: Int, to: Int) {
  require 0 <= from <= to < part.order.size
  claim part.order[to] - part.order[from] <= to - from

  if from < to { never_skips(part, from, to - 1) }
}

pub proof fn restoring_wins_and_listening_loses(quarrel: Quarrel, count_in: u8) {
  claim outcome(quarrel, restore(quarrel).verdicts()).stars == 3
  claim outcome(quarrel, Performance(quarrel, count_in: count_in).verdicts()).stars == 0
}
