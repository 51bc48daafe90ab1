// One go at a quarrel. Only three things can happen in it: a beat passes, the player waits, or they
// take a wait back.
import ./harmony { Pitch, Verdict, judge, verdict_at }
import ./part { Part }
import ./quarrel { Quarrel }

// `beat` is the one that's sounding. The count-in's beats come before `opening`, which is the first
// to be heard, and the player can wait from `takeover` on. Both are 0, except in a retake.
pub type Performance {
  pub readonly bassoon: List<Pitch>,
  pub readonly clarinet: Part,
  pub readonly beat: Int,
  pub readonly opening: Int,
  pub readonly takeover: Int,
}
  // The waits are never overspent, so the clarinet has time for all of its notes.
  claim @clarinet.order.size <= @bassoon.size
  claim @beat <= @bassoon.size
  claim 0 <= @opening <= @takeover < @clarinet.order.size
  // The player's waits that are still to be heard are all on the note that's sounding.
  claim every later in max(@beat, @takeover) + 1..@clarinet.order.size {
    if @clarinet.is_wait(later) {
      @beat >= @takeover and (every between in @beat + 1..later { @clarinet.is_wait(between) })
    }
  }

pub fn Performance.new(quarrel: Quarrel, count_in: u8 = 0) -> Performance {
  claim result.bassoon == quarrel.bassoon and result.clarinet.notes == quarrel.original.notes
  claim result.waits_left() == quarrel.waits() and result.beat == -Int(count_in)
  claim result.opening == 0 and result.takeover == 0

  Performance {
    bassoon: quarrel.bassoon,
    clarinet: Part(quarrel.original.notes),
    beat: -Int(count_in),
    opening: 0,
    takeover: 0,
  }
}

// Another go, from `beat`. After the count-in, up to `lead_in` beats play as they were played.
pub fn Performance.retake(self, beat: Int, count_in: u8 = 0, lead_in: u8 = 0) -> Performance {
  require 0 <= beat < @clarinet.order.size
  claim result.bassoon == @bassoon and result.clarinet.notes == @clarinet.notes
  claim result.takeover == beat and result.opening == max(beat - lead_in, 0)
  claim result.beat == result.opening - count_in

  // The waits on earlier beats are kept, and the rest are given back.
  claim every other in 0..@bassoon.size {
    result.clarinet.is_wait(other + 1) == (other < beat and @clarinet.is_wait(other + 1))
  }

  // Nothing before its beat changes.
  claim every earlier in 0..=beat { result.clarinet.order[earlier] == @clarinet.order[earlier] }
  claim every earlier in 0..beat { result.verdicts()[earlier] == @verdicts()[earlier] }

  opening = max(beat - lead_in, 0)
  Performance {
    bassoon: @bassoon,
    clarinet: @clarinet.rushed_from(beat),
    beat: opening - count_in,
    opening,
    takeover: beat,
  }
}

pub fn Performance.waits_left(self) -> Int {
  claim result >= 0 and @clarinet.order.size + result == @bassoon.size

  @bassoon.size - @clarinet.beats()
}

pub fn Performance.is_over(self) -> Bool { @beat == @bassoon.size }

pub fn Performance.is_counting_in(self) -> Bool { @beat < @opening }

// Those that a retake skips are over from the start.
pub fn Performance.beats_over(self) -> Int { max(@beat, @opening) }

// For the beats to come, this is how they'll sound if the player waits no more.
pub fn Performance.verdicts(self) -> List<Verdict> {
  claim result.size == @bassoon.size
  claim every beat, verdict in result { verdict == verdict_at(@bassoon, @clarinet.line(), beat) }

  judge(@bassoon, @clarinet.line())
}

pub fn Performance.can_wait(self) -> Bool {
  // A wait is only refused in a lead-in, or if the clarinet is silent or would outlast the bassoon.
  claim result
    == (@beat >= @takeover
      and @clarinet.order.get(@beat) is not none
      and @clarinet.order.size < @bassoon.size)

  @takeover <= @beat < @clarinet.beats() and @waits_left() > 0
}

// The rule of a wait. The note at `beat` lasts one whole beat longer, what has been played stays as
// it was, and the rest comes one beat later.
spec fn has_waited_once(part: Part, was: Part, beat: Int) -> Bool {
  0 <= beat < was.order.size
    and part.notes == was.notes
    and part.order.size == was.order.size + 1
    and (every played in 0..=beat { part.order[played] == was.order[played] })
    and (every later in beat + 1..part.order.size { part.order[later] == was.order[later - 1] })
}

// Spends a wait on the note that's sounding, if there's such a note and a wait to spend.
pub fn Performance.wait(edit self) {
  claim @bassoon == old @bassoon and @beat == old @beat and @clarinet.notes == old @clarinet.notes
  claim @opening == old @opening and @takeover == old @takeover
  claim if old @can_wait() {
    @waits_left() == old @waits_left() - 1 and has_waited_once(@clarinet, old @clarinet, @beat)
  } else {
    identical(self, old self)
  }

  // No wait changes the verdict on a beat that's over, or that a retake has kept.
  claim every beat in 0..max(@beat, @takeover) { @verdicts()[beat] == (old self).verdicts()[beat] }

  if @can_wait() { @clarinet.linger(@beat) }
}

// A wait stays once its extra beat has begun, since the clarinet would have to skip a note, or part
// of a beat, to catch up. So does one that a retake has kept.
pub fn Performance.can_take_back(self) -> Bool {
  // It's only refused if every wait has begun to be heard, or was kept.
  claim result == (any on in max(@beat, @takeover)..@bassoon.size { @clarinet.is_wait(on + 1) })

  @beat >= @takeover and @clarinet.is_wait(@beat + 1)
}

// `part` has just those of the waits in `was` that a later one follows.
spec fn lacks_latest_wait(part: Part, was: Part) -> Bool {
  every beat: Int {
    part.is_wait(beat)
      == (was.is_wait(beat) and (any later in beat + 1..was.order.size { was.is_wait(later) }))
  }
}

// Takes back the latest wait, if it can be.
pub fn Performance.take_back(edit self) {
  claim identical(self, Performance { ..old self, clarinet: @clarinet })
  claim if old @can_take_back() {
    @waits_left() == old @waits_left() + 1
      and has_waited_once(old @clarinet, @clarinet, @beat)
      and lacks_latest_wait(@clarinet, old @clarinet)
      and @can_wait()
  } else {
    identical(self, old self)
  }

  // The notes that have been heard, the one that's sounding and those that a retake has kept all
  // stay. So the clarinet skips none, and each beat is judged by the notes that sounded on it.
  claim every beat in 0..=max(@beat, @takeover) {
    @clarinet.order.get(beat) == (old @clarinet).order.get(beat)
  }

  claim every beat in 0..max(@beat, @takeover) { @verdicts()[beat] == (old self).verdicts()[beat] }

  if @can_take_back() { @clarinet.shorten(@beat) }
}

// How the beats would sound after one more wait, or none if the player can't wait now.
pub fn Performance.verdicts_after_wait(self) -> List<Verdict>? {
  claim (result is not none) == @can_wait()

  // It shows just what the player would get, whether from a tap or from a hold.
  claim if result is some(shown) {
    every waited: Performance {
      if waited.bassoon == @bassoon and has_waited_once(waited.clarinet, @clarinet, @beat) {
        shown == waited.verdicts()
      }
    }
  }

  if not @can_wait() { return none }

  var trial = copy self
  trial.wait()
  trial.verdicts()
}

// Goes on to the next beat. While the button is held, a note that would end here lingers instead.
pub fn Performance.advance(edit self, is_holding: Bool) {
  claim @bassoon == old @bassoon and @clarinet.notes == old @clarinet.notes
  claim @opening == old @opening and @takeover == old @takeover
  claim @beat == min(old @beat + 1, @bassoon.size)
  claim if not is_holding { @clarinet == old @clarinet }
  claim if is_holding and old @can_wait() { @clarinet.is_wait(@beat) }
  claim old @waits_left() - @waits_left() is 0 | 1

  // Holding is a wait like any other, unless a press has already paid for the next beat.
  claim if is_holding and old @can_wait() and not old @clarinet.is_wait(@beat + 1) {
    has_waited_once(@clarinet, old @clarinet, old @beat)
  } else {
    @clarinet == old @clarinet
  }

  claim every beat in 0..max(old @beat, @takeover) {
    @verdicts()[beat] == (old self).verdicts()[beat]
  }

  if @is_over() { return }
  if is_holding and not @clarinet.is_wait(@beat + 1) { @wait() }
  @beat += 1
}

// It's only the waits that are judged, so a retake earns what the same waits do from the top.
pub proof fn same_waits_same_verdicts(one: Performance, other: Performance) {
  require one.bassoon == other.bassoon and one.clarinet.notes == other.clarinet.notes
  require every beat in 0..=one.bassoon.size {
    one.clarinet.is_wait(beat) == other.clarinet.is_wait(beat)
  }

  claim one.clarinet == other.clarinet and one.verdicts() == other.verdicts()

  prove every beat in 0..=one.bassoon.size {
    one.clarinet.order.get(beat) == other.clarinet.order.get(beat)
  }
}

// A wait that's taken back leaves no trace. All is as if the player had come this far with just
// their other waits, so the verdicts, points, stars and slip are the same too.
pub proof fn taking_back_leaves_no_trace(before: Performance, plain: Performance) {
  require before.can_take_back() and lacks_latest_wait(plain.clarinet, before.clarinet)
  require plain.bassoon == before.bassoon and plain.clarinet.notes == before.clarinet.notes
  require (plain.beat, plain.opening, plain.takeover)
    == (before.beat, before.opening, before.takeover)
  claim taken_back(before) == plain

  proof same_waits_same_verdicts(taken_back(before), plain)
}

spec fn taken_back(performance: Performance) -> Performance {
  var after = performance
  after.take_back()
  after
}

// The waits in the score and the waits left add up to the number that the quarrel gives.
pub proof fn waits_add_up(quarrel: Quarrel, performance: Performance) {
  require performance.bassoon == quarrel.bassoon
    and performance.clarinet.notes == quarrel.original.notes
  claim waits_before(performance.clarinet, performance.clarinet.beats()) + performance.waits_left()
    == quarrel.waits()

  each_beat_is_a_note_or_a_wait(performance.clarinet, performance.clarinet.beats())
}

spec fn waits_before(part: Part, end: Int) -> Int {
  range_list(0, end).count(beat => part.is_wait(beat))
}

proof fn each_beat_is_a_note_or_a_wait(part: Part, end: Int) {
  require 0 < end <= part.order.size
  claim part.order[end - 1] + 1 + waits_before(part, end) == end

  if end > 1 { each_beat_is_a_note_or_a_wait(part, end - 1) }
}
