// The ground of a duet: its chords, and the bassoon's walk through them.
import random { Rng }
import ./harmony { Pitch }
import ./keys { Chord, Key }

// There's one chord to a bar of `beats`. On the score, two bars of a march are written as one.
pub table Meter | beats: Int | written_beats: Int {
  march         | 2          | 4
  waltz         | 3          | 3
}

// `chords` and `bassoon` each have an entry for every beat.
pub data Ground { key: Key, meter: Meter, chords: List<Chord>, bassoon: List<Pitch> }

pub const bars_in_phrase = 4

const lowest_note = 36
const highest_root = 52

// Each phrase lasts four bars. An opening leaves home, and an answer leads back to it.
const major_openings: List<List<Chord>> = [
  [0, 4, 5, 2],
  [0, 5, 3, 4],
  [0, 3, 4, 0],
  [0, 2, 3, 0],
  [0, 3, 1, 4],
]

const major_answers: List<List<Chord>> = [[3, 0, 3, 4], [5, 3, 1, 4], [5, 2, 3, 4], [3, 0, 1, 4]]
const minor_openings: List<List<Chord>> = [[0, 3, 6, 2], [0, 4, 0, 6], [0, 5, 2, 6], [0, 3, 4, 0]]
const minor_answers: List<List<Chord>> = [[5, 2, 3, 4], [3, 0, 5, 4], [5, 3, 0, 4], [3, 0, 3, 4]]

pub fn lay_ground(edit rng: Rng, key: Key, meter: Meter, phrases: Int) -> Ground {
  bars = progression(edit rng, key, phrases)
  var ground = Ground { key, meter, chords: [], bassoon: [] }
  for bar, chord in bars {
    root = root_degree(key, chord)
    degrees: List<Int> = match bars.size - bar {
      1 => [root]
      2 => flourish(key, meter, chord)
      else => walk(edit rng, meter, root, root_degree(key, bars[bar + 1]))
    }

    for degree in degrees {
      ground.chords.push(chord)
      ground.bassoon.push(key.pitch(degree, chord))
    }
  }

  ground
}

// Gives the chord of each bar. The last bar is the home chord, and has just one beat.
fn progression(edit rng: Rng, key: Key, phrases: Int) -> List<Chord> {
  openings = if key.is_minor { minor_openings } else { major_openings }
  answers = if key.is_minor { minor_answers } else { major_answers }
  var bars = List<Chord>()
  for phrase in 0..phrases {
    choices = if phrase % 2 == 1 or phrase == phrases - 1 { answers } else { openings }
    bars.extend(choices[rng.below(choices.size)])
  }

  bars.push(0)
  bars
}

fn root_degree(key: Key, chord: Chord) -> Int {
  if key.pitch(chord, chord) > highest_root { chord - 7 } else { chord }
}

// One bar's degrees, which start on its root and head for the next bar's.
fn walk(edit rng: Rng, meter: Meter, root: Int, next: Int) -> List<Int> {
  third = root + 2
  between = (root + next) / 2
  is_a_third_away = (next - root).abs() == 2
  match meter {
    :march if is_a_third_away => [root, between]
    :march => [root, if rng.chance(0.7) { third } else { root }]
    :waltz if is_a_third_away => [root, root, between]
    :waltz if next - root == 3 => [root, root + 1, third]
    :waltz => if rng.chance(0.6) { [root, third, root] } else { [root, root, third] }
  }
}

// Just before the end, the bassoon leaps an octave, as bassoons like to.
fn flourish(key: Key, meter: Meter, chord: Chord) -> List<Int> {
  root = root_degree(key, chord)
  var degrees = List.filled(meter.beats - 1, root)
  degrees.push(if key.pitch(root - 7, chord) >= lowest_note { root - 7 } else { root + 7 })
  degrees
}
