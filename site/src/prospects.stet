// The most that can still be earned in peace, from any place in a quarrel.
import ./harmony { Verdict, verdict_at }
import ./quarrel { Quarrel }
import ./scoring { points_for }

// `result[beat][note]` is the most points that `beat` and those after it can earn, if the clarinet
// is then on that note and none of them is sour. It's none if they can't all be peaceful. One past
// the last beat, or the last note, stands for an instrument that has finished.
pub fn prospects(quarrel: Quarrel) -> List<List<Int?>> {
  notes = quarrel.original.notes.size
  var rows: List<List<Int?>> = [
    List.filled_by(notes + 1, note => if note == notes { 0 } else { none }),
  ]
  for beat in reverse 0..quarrel.bassoon.size {
    row = List.filled_by(notes + 1, note => prospect(quarrel, beat, note, rows[0]))
    rows.insert(0, row)
  }

  rows
}

fn prospect(quarrel: Quarrel, beat: Int, note: Int, next_row: [Int?]) -> Int? {
  if note == quarrel.original.notes.size { return none }

  waiting = earnings(verdict_on(quarrel, beat, note, waits: true), next_row[note])
  going_on = earnings(verdict_on(quarrel, beat, note, waits: false), next_row[note + 1])
  if waiting is some(one) and going_on is some(other) { return max(one, other) }

  if waiting is none { going_on } else { waiting }
}

// A verdict depends only on its own beat and the next.
fn verdict_on(quarrel: Quarrel, beat: Int, note: Int, waits: Bool = false) -> Verdict {
  notes = quarrel.original.notes
  if waits {
    return verdict_at(quarrel.bassoon[beat..], [notes[note], notes[note]], 0)
  }

  verdict_at(quarrel.bassoon[beat..], notes[note..], 0)
}

fn earnings(verdict: Verdict, later: Int?) -> Int? {
  if verdict.is_sour() { none } else { points_for(verdict) + (try later) }
}
