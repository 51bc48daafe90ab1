// Where a performance went wrong.
import ./harmony { is_peaceful, judge }
import ./part { Part }
import ./performance { Performance }
import ./prospects { are_prospects, best_way, is_part_in, none_does_better, note_at, prospects }
import ./quarrel { Quarrel }
import ./scoring { outcome, points, points_for }

part proofs/slip

pub table Goal | stars: Int | title: Str {
  peace        | 2          | "Peace"
  third_star   | 3          | "The third star"
}

// The choice on `beat` put the goal out of reach, and `should_wait` is the other choice.
pub data Slip { goal: Goal, beat: Int, should_wait: Bool }

pub fn Slip.advice(self) -> Text {
  remedy = if @should_wait { "Wait there." } else { "Don't wait there." }
  "{@goal.title} slipped away on beat {@beat + 1}. {remedy}"
}

// `way` is any placing of the waits that reaches the goal, and has the player's on the beats before
// `beat`.
spec fn is_way_on(quarrel: Quarrel, played: Part, beat: Int, goal: Goal, way: Part) -> Bool {
  is_part_in(quarrel, way)
    and (every earlier in 0..beat { way.is_wait(earlier + 1) == played.is_wait(earlier + 1) })
    and outcome(quarrel, judge(quarrel.bassoon, way.line())).stars >= goal.stars
}

spec fn is_in_reach(quarrel: Quarrel, played: Part, beat: Int, goal: Goal) -> Bool {
  any way: Part { is_way_on(quarrel, played, beat, goal, way) }
}

// From the player's earlier waits, doing as the slip says keeps its goal in reach, and doing as
// they did can't reach it.
spec fn is_right(quarrel: Quarrel, played: Part, slip: Slip) -> Bool {
  0 <= slip.beat < played.order.size
    and (any way: Part {
      is_way_on(quarrel, played, slip.beat, slip.goal, way)
        and way.is_wait(slip.beat + 1) == slip.should_wait
    })
    and not is_in_reach(quarrel, played, slip.beat + 1, slip.goal)
}

// The slip that the player may be told of. Before the end, that's only one that lost peace, on a
// beat that's over.
pub fn slip_so_far(quarrel: Quarrel, performance: Performance) -> Slip? {
  require performance.bassoon == quarrel.bassoon
    and performance.clarinet.notes == quarrel.original.notes
  claim if result is some(slip) { is_right(quarrel, performance.clarinet, slip) }

  // At the end, it's about peace, or with two stars about the third. Three stars have no slip.
  spec stars = outcome(quarrel, performance.verdicts()).stars
  claim if performance.is_over() {
    match result {
      some(slip) => slip.goal.stars == max(stars + 1, 2)
      none => stars == 3
    }
  }

  // Before the end, it's told just when the beats that are over have lost peace.
  spec over = max(performance.beat, performance.opening)
  claim if not performance.is_over() {
    match result {
      some(slip) => slip.goal == :peace and slip.beat < over
      none => is_in_reach(quarrel, performance.clarinet, over, :peace)
    }
  }

  if find_slip(quarrel, performance, :peace) is some(slip)
      and slip.beat < performance.beats_over() {
    return slip
  }

  if performance.is_over() { find_slip(quarrel, performance, :third_star) } else { none }
}

// A goal that's out of reach stays so. So the slip is on the last beat that began with it in reach.
fn find_slip(quarrel: Quarrel, performance: Performance, goal: Goal) -> Slip? {
  proved require performance.bassoon == quarrel.bassoon
    and is_part_in(quarrel, performance.clarinet)
  claim (result is none) == (outcome(quarrel, performance.verdicts()).stars >= goal.stars)
  claim if result is some(slip) {
    slip.goal == goal and is_right(quarrel, performance.clarinet, slip)
  }

  verdicts = performance.verdicts()
  if outcome(quarrel, verdicts).stars >= goal.stars { return none }

  needed = if goal == :peace { 0 } else { points(quarrel.original_verdicts()) }
  best = prospects(quarrel)
  part = performance.clarinet
  proof the_end_decides(quarrel, part, goal)
  for beat in reverse 0..part.beats() {
    invariant not is_in_reach(quarrel, part, beat, goal)

    proof reach_needs_prospects(quarrel, best, part, beat, goal, needed)
    to_come = best[beat][part.order[beat]] else continue
    if is_peaceful(verdicts[..beat]) and points(verdicts[..beat]) + to_come >= needed {
      spec way = best_way(quarrel, best, part, beat)
      proof best_way_reaches(quarrel, part, way, beat, goal, needed)
      prove not is_way_on(quarrel, part, beat + 1, goal, way)
      return Slip { goal, beat, should_wait: not part.is_wait(beat + 1) }
    }
  }

  // The loop always returns.
  prove false by { prove is_way_on(quarrel, part, 0, goal, quarrel.original) }
  panic("the original duet reaches either goal from the first beat")
}
