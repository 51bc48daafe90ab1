// Points and stars.
import ./harmony { Verdict, is_peaceful, judge }
import ./performance { Performance }
import ./quarrel { Quarrel }

pub const harmony_points = 10
pub const sigh_bonus = 15

pub table points_for(verdict: Verdict) -> Int {
  :harmony         => harmony_points
  :sigh            => harmony_points + sigh_bonus
  :clash or :alone => 0
}

claim points_for(:sigh) > points_for(:harmony) > points_for(:clash)

pub fn points(verdicts: [Verdict]) -> Int {
  claim result == 10 * times(verdicts, :harmony) + 25 * times(verdicts, :sigh)

  verdicts.sum(points_for)
}

spec fn times(verdicts: [Verdict], kind: Verdict) -> Int {
  verdicts.count(verdict => verdict == kind)
}

// A beat counts once it's over, since until then a wait could still decide whether it resolves.
pub fn settled(performance: Performance) -> List<Verdict> {
  claim result.size == max(performance.beat, performance.opening)
  claim every beat, verdict in result { verdict == performance.verdicts()[beat] }

  performance.verdicts()[..performance.beats_over()]
}

pub fn sour_beats(verdicts: [Verdict]) -> Int {
  claim result == times(verdicts, :clash) + times(verdicts, :alone)

  verdicts.count(verdict => verdict.is_sour())
}

pub type StarCount = Int where 0 <= it <= 3

pub table Outcome | stars: StarCount | title: Str {
  feud            | 0                | "Still quarreling"
  truce           | 1                | "An uneasy truce"
  peace           | 2                | "Peace at last"
  bliss           | 3                | "Perfect harmony"
}

pub fn outcome(quarrel: Quarrel, verdicts: [Verdict]) -> Outcome {
  claim (result is :peace | :bliss) == is_peaceful(verdicts)
  claim if verdicts == quarrel.original_verdicts() { result == :bliss }

  // Nobody gets a star for just listening.
  claim if verdicts == quarrel.rushed_verdicts() { result == :feud }

  // The stars, as the help states them.
  spec duet = judge(quarrel.bassoon, quarrel.original.line())
  spec rushed = judge(quarrel.bassoon, quarrel.original.notes)
  claim (result.stars >= 1) == (sour_beats(verdicts) <= sour_beats(rushed) / 2)
  claim (result.stars >= 2) == (sour_beats(verdicts) == 0)
  claim (result.stars == 3) == (sour_beats(verdicts) == 0 and points(verdicts) >= points(duet))

  if is_peaceful(verdicts) {
    return if points(verdicts) >= points(quarrel.original_verdicts()) { :bliss } else { :peace }
  }

  if sour_beats(verdicts) * 2 <= sour_beats(quarrel.rushed_verdicts()) { :truce } else { :feud }
}
