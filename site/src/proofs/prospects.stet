// No way of playing does better than the prospects say, and some way does as well.
part of prospects

// The clarinet could play this part in this quarrel.
pub spec fn is_part_in(quarrel: Quarrel, part: Part) -> Bool {
  part.notes == quarrel.original.notes and part.order.size <= quarrel.bassoon.size
}

pub spec fn note_at(part: Part, beat: Int) -> Int { part.order.get(beat) else part.notes.size }

proof fn verdict_is_local(quarrel: Quarrel, part: Part, beat: Int) {
  require is_part_in(quarrel, part) and 0 <= beat < part.order.size
  claim verdict_at(quarrel.bassoon, part.line(), beat)
    == verdict_on(quarrel, beat, part.order[beat], waits: part.is_wait(beat + 1))
}

pub proof fn none_does_better(
  quarrel: Quarrel,
  rows: [List<Int?>],
  way: Part,
  verdicts: [Verdict],
  beat: Int,
) {
  require are_prospects(quarrel, rows) and is_part_in(quarrel, way)
  require verdicts == judge(quarrel.bassoon, way.line()) and 0 <= beat <= verdicts.size
  require every later in beat..verdicts.size { not verdicts[later].is_sour() }
  claim rows[beat][note_at(way, beat)] is some(best) and verdicts[beat..].sum(points_for) <= best

  if beat < verdicts.size {
    none_does_better(quarrel, rows, way, verdicts, beat + 1)
    verdict_is_local(quarrel, way, beat)
  }
}

// The choice that `way` makes on this beat gives up nothing.
spec fn is_best_on(quarrel: Quarrel, rows: [List<Int?>], beat: Int, note: Int, next: Int) -> Bool {
  0 <= note < quarrel.original.notes.size
    and note <= next <= note + 1
    and rows[beat][note] is not none
    and rows[beat][note]
      == earnings(verdict_on(quarrel, beat, note, waits: next == note), rows[beat + 1][next])
}

proof fn best_choices_earn_it(
  quarrel: Quarrel,
  rows: [List<Int?>],
  way: Part,
  verdicts: [Verdict],
  beat: Int,
) {
  require are_prospects(quarrel, rows) and is_part_in(quarrel, way)
  require verdicts == judge(quarrel.bassoon, way.line()) and 0 <= beat <= verdicts.size
  require every later in beat..verdicts.size {
    is_best_on(quarrel, rows, later, note_at(way, later), note_at(way, later + 1))
  }

  claim every later in beat..verdicts.size { not verdicts[later].is_sour() }
  claim rows[beat][note_at(way, beat)] is some(best) and verdicts[beat..].sum(points_for) == best

  if beat < verdicts.size {
    best_choices_earn_it(quarrel, rows, way, verdicts, beat + 1)
    verdict_is_local(quarrel, way, beat)
  }
}

// Plays as `part` does up to `from`, and then as well as can be. Only proofs use it.
pub fn best_way(quarrel: Quarrel, rows: [List<Int?>], part: Part, from: Int) -> Part {
  proved require are_prospects(quarrel, rows) and is_part_in(quarrel, part)
  proved require 0 <= from < part.order.size and rows[from][part.order[from]] is not none
  claim never panics
  claim terminates
  claim is_part_in(quarrel, result) and from < result.order.size
  claim every earlier in 0..=from { result.order[earlier] == part.order[earlier] }
  spec verdicts = judge(quarrel.bassoon, result.line())
  claim every later in from..verdicts.size { not verdicts[later].is_sour() }
  claim rows[from][part.order[from]] is some(best) and verdicts[from..].sum(points_for) == best

  var way = part.rushed_from(from)
  for beat in from..quarrel.bassoon.size {
    invariant is_part_in(quarrel, way) and from < way.order.size
    invariant every earlier in 0..=from { way.order[earlier] == part.order[earlier] }
    invariant way.order.size == beat + way.notes.size - note_at(way, beat)
    invariant every later in beat..way.order.size {
      way.order[later] == note_at(way, beat) + later - beat
    }

    invariant rows[beat][note_at(way, beat)] is not none
    invariant every done in from..beat {
      is_best_on(quarrel, rows, done, note_at(way, done), note_at(way, done + 1))
    }

    note = way.order[beat]
    if rows[beat][note]
        == earnings(verdict_on(quarrel, beat, note, waits: true), rows[beat + 1][note]) {
      way.linger(beat)
    }
  }

  proof best_choices_earn_it(quarrel, rows, way, judge(quarrel.bassoon, way.line()), from)
  way
}
