// What's heard on one beat of a performance.
import ./harmony { Pitch, Verdict, agree }
import ./performance { Performance }

// A tone that's tied carries on from the beat before, without a new attack.
pub data Tone { pitch: Pitch, is_tied: Bool }

pub data Sounding {
  bassoon: Tone,
  clarinet: Tone?,
  verdict: Verdict,
  resolves_sigh: Bool,
  is_last: Bool,
}

pub fn sounding_at(performance: Performance, beat: Int) -> Sounding? {
  claim (result is not none) == (0 <= beat < performance.bassoon.size)

  // Each instrument plays its own part's note for this beat, until that part ends.
  claim if result is some(heard) {
    part = performance.clarinet
    heard.bassoon.pitch == performance.bassoon[beat] and match heard.clarinet {
      some(tone) => beat < part.order.size and tone.pitch == part.notes[part.order[beat]]
      none => beat >= part.order.size
    }
  }

  // A tie never swallows a new note. The clarinet only ties a wait, and strikes a repeated note
  // again.
  claim if result is some(heard) {
    heard.bassoon.is_tied == (beat > 0 and performance.bassoon[beat - 1] == heard.bassoon.pitch)
      and (if heard.clarinet is some(tone) { tone.is_tied == performance.clarinet.is_wait(beat) })
  }

  // The verdicts are the score's.
  claim if result is some(heard) {
    heard.verdict == performance.verdicts()[beat]
      and heard.resolves_sigh == (beat > 0 and performance.verdicts()[beat - 1] == :sigh)
      and heard.is_last == (beat + 1 == performance.bassoon.size)
  }

  // The notes that are heard are the ones that are judged.
  claim if result is some(heard) {
    (heard.verdict == :harmony)
      == (heard.clarinet is some(tone) and agree(heard.bassoon.pitch, tone.pitch))
  }

  low = try performance.bassoon.get(beat)
  high = performance.clarinet.line().get(beat)
  verdicts = performance.verdicts()
  Sounding {
    bassoon: Tone { pitch: low, is_tied: performance.bassoon.get(beat - 1) == low },
    clarinet: high.map(pitch => Tone { pitch, is_tied: performance.clarinet.is_wait(beat) }),
    verdict: verdicts[beat],
    resolves_sigh: verdicts.get(beat - 1) == Verdict.sigh,
    is_last: beat == verdicts.size - 1,
  }
}
