// What's heard on one beat of a performance.
import ./harmony { Pitch, Verdict, agree }
import ./performance { Performance }

// A tone that's tied carries on from the beat before, without a new attack.
pub data Tone { pitch: Pitch, is_tied: Bool }

pub data Sounding {
  bassoon: Tone,
  clarinet: Tone?,
  verdict: Verdict,
  resolves_sigh: Bool,
  is_last: Bool,
}

pub fn sounding_at(performance: Performance, beat: Int) -> Sounding? {
  claim (result is not none) == (0 <= beat < performance.bassoon.size)

  // The notes that are heard are the ones that are judged.
  claim if result is some(heard) {
    (heard.verdict == :harmony)
      == (heard.clarinet is some(tone) and agree(heard.bassoon.pitch, tone.pitch))
  }

  low = try performance.bassoon.get(beat)
  high = performance.clarinet.line().get(beat)
  verdicts = performance.verdicts()
  Sounding {
    bassoon: Tone { pitch: low, is_tied: performance.bassoon.get(beat - 1) == low },
    clarinet: high.map(pitch => Tone { pitch, is_tied: performance.clarinet.is_wait(beat) }),
    verdict: verdicts[beat],
    resolves_sigh: verdicts.get(beat - 1) == Verdict.sigh,
    is_last: beat == verdicts.size - 1,
  }
}
