// How two lines sound together. A line is a list of pitches, with one for each beat.

// A MIDI note number, which counts semitones. Middle C is 60.
pub type Pitch = Int where 0 <= it <= 127

// A sigh is a clash that resolves downward by a step. The bassoon is alone on any beat that comes
// after the clarinet has finished.
pub type Verdict = harmony | sigh | clash | alone

// Unisons, thirds, fifths and sixths agree, in any octave. A fourth doesn't, as is usual when there
// are only two voices.
pub fn agree(one: Pitch, other: Pitch) -> Bool {
  // Only the seconds, the fourth, the tritone and the sevenths clash.
  claim result == ((one - other).abs() % 12 is not 1 | 2 | 5 | 6 | 10 | 11)

  (one - other).abs() % 12 is 0 | 3 | 4 | 7 | 8 | 9
}

pub fn is_step_down(from: Pitch, to: Pitch) -> Bool { 1 <= from - to <= 2 }

pub fn verdict_at(bassoon: [Pitch], clarinet: [Pitch], beat: Int) -> Verdict {
  require 0 <= beat < bassoon.size
  claim (result == :alone) == (beat >= clarinet.size)

  // Harmony depends on the two notes that sound together, and on nothing else.
  claim (result == :harmony) == (beat < clarinet.size and agree(bassoon[beat], clarinet[beat]))

  // Counted in semitones, no second, fourth, tritone or seventh ever passes for harmony.
  claim if result == :harmony {
    (clarinet[beat] - bassoon[beat]).abs() % 12 is not 1 | 2 | 5 | 6 | 10 | 11
  }

  claim (result == :sigh)
    == (beat + 1 < min(bassoon.size, clarinet.size)
      and not agree(bassoon[beat], clarinet[beat])
      and agree(bassoon[beat + 1], clarinet[beat + 1])
      and (clarinet[beat] - clarinet[beat + 1] is 1 | 2
        or (clarinet[beat] == clarinet[beat + 1] and bassoon[beat] - bassoon[beat + 1] is 1 | 2)))

  if beat >= clarinet.size { return :alone }
  if agree(bassoon[beat], clarinet[beat]) { return :harmony }

  next_low = bassoon.get(beat + 1) else return :clash
  next_high = clarinet.get(beat + 1) else return :clash

  // The bassoon's step only counts under a note that stays, since the ear follows the tune.
  gives_way = if next_high == clarinet[beat] {
    is_step_down(bassoon[beat], next_low)
  } else {
    is_step_down(clarinet[beat], next_high)
  }

  if gives_way and agree(next_low, next_high) { :sigh } else { :clash }
}

// Gives a verdict for each of the bassoon's beats.
pub fn judge(bassoon: [Pitch], clarinet: [Pitch]) -> List<Verdict> {
  claim result.size == bassoon.size
  claim every beat in 0..bassoon.size { result[beat] == verdict_at(bassoon, clarinet, beat) }

  List.filled_by(bassoon.size, beat => verdict_at(bassoon, clarinet, beat))
}

pub fn Verdict.is_sour(self) -> Bool { self is :clash | :alone }

// There's peace when every clash resolves and the two finish together.
pub fn is_peaceful(verdicts: [Verdict]) -> Bool {
  claim result == (every verdict in verdicts { verdict is :harmony | :sigh })

  not verdicts.any(verdict => verdict.is_sour())
}
