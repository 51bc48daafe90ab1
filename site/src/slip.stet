// Where a performance went wrong.
import ./harmony { is_peaceful }
import ./performance { Performance }
import ./prospects { prospects }
import ./quarrel { Quarrel }
import ./scoring { outcome, points }

pub table Goal | stars: Int | title: Str {
  peace        | 2          | "Peace"
  third_star   | 3          | "The third star"
}

// The choice on `beat` put the goal out of reach, and `should_wait` is the other choice.
pub data Slip { goal: Goal, beat: Int, should_wait: Bool }

pub fn Slip.advice(self) -> Text {
  remedy = if @should_wait { "Wait there." } else { "Don't wait there." }
  "{@goal.title} slipped away on beat {@beat + 1}. {remedy}"
}

// The slip that the player may be told of. Before the end, that's only one that lost peace, on a
// beat that's over.
pub fn slip_so_far(quarrel: Quarrel, performance: Performance) -> Slip? {
  if find_slip(quarrel, performance, :peace) is some(slip)
      and slip.beat < performance.beats_over() {
    return slip
  }

  if performance.is_over() { find_slip(quarrel, performance, :third_star) } else { none }
}

// A goal that's out of reach stays so. So the slip is on the last beat that began with it in reach.
fn find_slip(quarrel: Quarrel, performance: Performance, goal: Goal) -> Slip? {
  verdicts = performance.verdicts()
  if outcome(quarrel, verdicts).stars >= goal.stars { return none }

  needed = if goal == :peace { 0 } else { points(quarrel.original_verdicts()) }
  best = prospects(quarrel)
  part = performance.clarinet
  for beat in reverse 0..part.beats() {
    to_come = best[beat][part.order[beat]] else continue
    if is_peaceful(verdicts[..beat]) and points(verdicts[..beat]) + to_come >= needed {
      return Slip { goal, beat, should_wait: not part.is_wait(beat + 1) }
    }
  }

  panic("the original duet reaches either goal from the first beat")
}
