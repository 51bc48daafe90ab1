// The most that can still be earned in peace, from any place in a quarrel.
import ./harmony { Verdict, judge, verdict_at }
import ./part { Part }
import ./quarrel { Quarrel }
import ./scoring { points_for }

part proofs/prospects

// `result[beat][note]` is the most points that `beat` and those after it can earn, if the clarinet
// is then on that note and none of them is sour. It's none if they can't all be peaceful. One past
// the last beat, or the last note, stands for an instrument that has finished.
pub fn prospects(quarrel: Quarrel) -> List<List<Int?>> {
  claim are_prospects(quarrel, result)

  notes = quarrel.original.notes.size
  var rows: List<List<Int?>> = [
    List.filled_by(notes + 1, note => if note == notes { 0 } else { none }),
  ]
  for beat in reverse 0..quarrel.bassoon.size {
    invariant rows.size == quarrel.bassoon.size + 1 - beat and are_last_rows(quarrel, rows, beat)

    row = List.filled_by(notes + 1, note => prospect(quarrel, beat, note, rows[0]))
    rows.insert(0, row)
  }

  rows
}

pub spec fn are_prospects(quarrel: Quarrel, rows: [List<Int?>]) -> Bool {
  are_last_rows(quarrel, rows, 0)
}

// These are the rows from `first` on. The last has only the finish, and each other follows from the
// next.
spec fn are_last_rows(quarrel: Quarrel, rows: [List<Int?>], first: Int) -> Bool {
  notes = quarrel.original.notes.size
  last = quarrel.bassoon.size - first
  0 <= first <= quarrel.bassoon.size
    and rows.size == last + 1
    and (every at in 0..=last { rows[at].size == notes + 1 <= Size.max_items() })
    and (every at in 0..=last {
      every note in 0..=notes {
        if rows[at][note] is some(best) {
          0 <= best <= 25 * (last - at) and notes - note <= last - at
        }
      }
    })
    and (every note in 0..=notes {
      rows[last][note] == (if note == notes { some(0) } else { none })
    })
    and (every at in 0..last {
      every note in 0..=notes {
        rows[at][note] == prospect(quarrel, first + at, note, rows[at + 1])
      }
    })
}

fn prospect(quarrel: Quarrel, beat: Int, note: Int, next_row: [Int?]) -> Int? {
  if note == quarrel.original.notes.size { return none }

  waiting = earnings(verdict_on(quarrel, beat, note, waits: true), next_row[note])
  going_on = earnings(verdict_on(quarrel, beat, note, waits: false), next_row[note + 1])
  if waiting is some(one) and going_on is some(other) { return max(one, other) }

  if waiting is none { going_on } else { waiting }
}

// A verdict depends only on its own beat and the next.
fn verdict_on(quarrel: Quarrel, beat: Int, note: Int, waits: Bool = false) -> Verdict {
  notes = quarrel.original.notes
  if waits {
    return verdict_at(quarrel.bassoon[beat..], [notes[note], notes[note]], 0)
  }

  verdict_at(quarrel.bassoon[beat..], notes[note..], 0)
}

fn earnings(verdict: Verdict, later: Int?) -> Int? {
  if verdict.is_sour() { none } else { points_for(verdict) + (try later) }
}
