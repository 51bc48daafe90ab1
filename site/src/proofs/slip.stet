// A goal is in reach just when the beats so far and the prospects add up to it.
part of slip

spec fn points_needed(quarrel: Quarrel, goal: Goal) -> Int {
  if goal == :peace { 0 } else { points(quarrel.original_verdicts()) }
}

proof fn same_waits_same_notes(one: Part, other: Part, beat: Int) {
  require one.notes == other.notes and 0 <= beat <= one.order.size
  require every earlier in 0..beat { one.is_wait(earlier + 1) == other.is_wait(earlier + 1) }
  claim every earlier in 0..=beat { note_at(one, earlier) == note_at(other, earlier) }

  if beat > 0 { same_waits_same_notes(one, other, beat - 1) }
}

proof fn same_notes_same_verdicts(quarrel: Quarrel, one: Part, other: Part, beat: Int) {
  require is_part_in(quarrel, one) and is_part_in(quarrel, other) and 0 <= beat <= one.order.size
  require every earlier in 0..=beat { note_at(one, earlier) == note_at(other, earlier) }
  claim judge(quarrel.bassoon, one.line())[..beat] == judge(quarrel.bassoon, other.line())[..beat]
}

// Once the clarinet has finished, there's nothing left to choose.
proof fn the_end_decides(quarrel: Quarrel, played: Part, goal: Goal) {
  require is_part_in(quarrel, played)
  require outcome(quarrel, judge(quarrel.bassoon, played.line())).stars < goal.stars
  claim not is_in_reach(quarrel, played, played.order.size, goal)

  prove every way: Part {
    if is_way_on(quarrel, played, played.order.size, goal, way) { false }
  } by {
    same_waits_same_notes(played, way, played.order.size)
    prove way == played
  }
}

proof fn reach_needs_prospects(
  quarrel: Quarrel,
  rows: [List<Int?>],
  played: Part,
  beat: Int,
  goal: Goal,
  needed: Int,
) {
  require are_prospects(quarrel, rows) and is_part_in(quarrel, played)
  require 0 <= beat < played.order.size and needed == points_needed(quarrel, goal)

  spec past = judge(quarrel.bassoon, played.line())[..beat]
  spec adds_up = rows[beat][played.order[beat]] is some(to_come)
    and is_peaceful(past)
    and points(past) + to_come >= needed
  claim if is_in_reach(quarrel, played, beat, goal) { adds_up }

  prove every way: Part {
    if is_way_on(quarrel, played, beat, goal, way) { adds_up }
  } by {
    spec verdicts = judge(quarrel.bassoon, way.line())
    same_waits_same_notes(played, way, beat)
    same_notes_same_verdicts(quarrel, played, way, beat)
    none_does_better(quarrel, rows, way, verdicts, beat)
    prove points(verdicts) == points(past) + verdicts[beat..].sum(points_for)
  }
}

proof fn best_way_reaches(
  quarrel: Quarrel,
  played: Part,
  way: Part,
  beat: Int,
  goal: Goal,
  needed: Int,
) {
  require is_part_in(quarrel, played)
    and is_part_in(quarrel, way)
    and needed == points_needed(quarrel, goal)
  require 0 <= beat < played.order.size and beat < way.order.size
  require every earlier in 0..=beat { way.order[earlier] == played.order[earlier] }

  spec past = judge(quarrel.bassoon, played.line())[..beat]
  spec verdicts = judge(quarrel.bassoon, way.line())

  require is_peaceful(past)
    and (every later in beat..verdicts.size { not verdicts[later].is_sour() })
  require points(past) + verdicts[beat..].sum(points_for) >= needed

  claim is_way_on(quarrel, played, beat, goal, way)

  same_notes_same_verdicts(quarrel, played, way, beat)
  prove points(verdicts) == points(past) + verdicts[beat..].sum(points_for)
}
