// Writes the clarinet's tune over a ground. It tries many tunes a beat at a time, and keeps the
// best few. A good tune sings well where it belongs, and clashes when it comes early.
import random { Rng }
import ./ground { Ground }
import ./harmony { Pitch, agree, is_step_down, verdict_at }
import ./part { Part }

pub const lowest_note = 62
pub const highest_note = 81

const drafts_kept = 24

data Draft { line: List<Pitch>, merit: F64 }

// `waits` says, for each beat, whether the clarinet stays on the note before.
data Plan { ground: Ground, waits: List<Bool> }

// Gives none if every draft reaches a dead end.
pub fn write_melody(edit rng: Rng, ground: Ground, waits: [Bool]) -> Part? {
  plan = Plan { ground, waits }
  var drafts: List<Draft> = [Draft { line: [], merit: 0.0 }]
  for _ in waits {
    // A whim for each pitch makes the same ground give a different tune each time.
    whims = List.filled_by(12, _ => rng.float() * 3.0)
    var longer = List<Draft>()
    for draft in drafts {
      for pitch in plan.choices(draft.line) {
        var line = draft.line
        line.push(pitch)
        merit = draft.merit + plan.merit(line) + whims[pitch % 12]
        longer.push(Draft { line, merit })
      }
    }

    longer.sort_with((one, other) => one.merit > other.merit)
    longer.truncate(drafts_kept)
    drafts = longer
  }

  plan.part_from((try drafts.first()).line)
}

// The pitches that may come next. Only a held note may clash, and then it has to step down.
fn Plan.choices(self, line: [Pitch]) -> List<Pitch> {
  beat = line.size
  key = @ground.key
  chord = @ground.chords[beat]
  var pitches = key.scale(chord, lowest_note, highest_note)
  pitches.retain(pitch => agree(pitch, @ground.bassoon[beat]))
  if @is_downbeat(beat) { pitches.retain(pitch => key.is_in_chord(pitch, chord)) }
  if beat == @waits.size - 1 { pitches.retain(pitch => pitch % 12 == key.tonic % 12) }

  last = line.last() else return pitches
  was_clash = not agree(last, @ground.bassoon[beat - 1])
  if @waits[beat] {
    return if was_clash { [] } else { [last] }
  }

  pitches.filter(pitch => if was_clash {
    is_step_down(last, pitch)
  } else {
    ease(pitch - last) is not none
  })
}

// How much the line's last beat adds to it.
fn Plan.merit(self, line: [Pitch]) -> F64 {
  beat = line.size - 1
  if beat == 0 { return @shape(line) }
  if @waits[beat] { return @suspense(line) }

  @shape(line) + @flow(line) + @blend(line) + @mischief(line)
}

// How easy an interval is to sing. A tune doesn't use the others.
fn ease(semitones: Int) -> F64? {
  match semitones.abs() {
    1 | 2 => 3.0
    3 | 4 => 1.2
    5 => -0.5
    7 => -2.5
    8 | 9 => -5.0
    else => none
  }
}

// A tune should climb for two thirds of its length, and then come down to the tonic.
fn Plan.shape(self, line: [Pitch]) -> F64 {
  progress = F64(line.size) / F64(@waits.size)
  home = F64(@ground.key.tonic + 24)
  ideal = home + min(2.0 + 7.5 * progress, 21.0 * (1.0 - progress))
  -0.3 * (F64(line[line.size - 1]) - ideal).abs()
}

fn Plan.flow(self, line: [Pitch]) -> F64 {
  beat = line.size - 1
  move = move_into(line, beat)
  before = move_into(line, beat - 1)
  var merit = ease(move) else panic("only easy intervals are offered")

  // It turns back after a leap, but doesn't seesaw or circle round one note.
  if before.abs() > 4 and (move * before > 0 or move.abs() > 4) { merit -= 4.0 }
  merit -= 1.8 * F64(line[max(beat - 4, 0)..beat].count(pitch => pitch == line[beat]))

  // Echoing what it did two bars ago makes a motif.
  if move == move_into(line, beat - 2 * @ground.meter.beats) { merit += 1.0 }

  // The leading note rises to the tonic, and the last note comes by a step.
  if (line[beat - 1] + 1) % 12 == @ground.key.tonic % 12 {
    if move == 1 { merit += 1.5 } else if @ground.key.is_minor { merit -= 5.0 }
  }

  if @ground.key.is_minor and move == 3 and (line[beat] + 1) % 12 == @ground.key.tonic % 12 {
    merit -= 5.0
  }

  if beat == @waits.size - 1 and move.abs() > 2 { merit -= 8.0 }

  merit
}

fn move_into(line: [Pitch], beat: Int) -> Int {
  if beat < 1 { 0 } else { line[beat] - line[beat - 1] }
}

// Thirds and sixths are the sweetest, and two fifths or octaves in a row sound hollow.
fn Plan.blend(self, line: [Pitch]) -> F64 {
  beat = line.size - 1
  interval = @interval(line, beat)
  fit = if @ground.key.is_in_chord(line[beat], @ground.chords[beat]) { 1.0 } else { 0.0 }
  if interval is not 0 | 7 { return fit + 2.0 }

  if interval == @interval(line, beat - 1) { fit - 9.0 } else { fit }
}

// The loveliest wait is a classical suspension, which the new bar turns into a gentle clash.
fn Plan.suspense(self, line: [Pitch]) -> F64 {
  beat = line.size - 1
  if agree(line[beat], @ground.bassoon[beat]) { return 0.0 }

  can_resolve = @waits.get(beat + 1) == false
  if can_resolve and @is_downbeat(beat) and @interval(line, beat) is 2 | 5 | 10 | 11 {
    7.0
  } else {
    -6.0
  }
}

// Rewards a note for clashing when it comes a beat early, above all just after a wait, where it
// warns the player. This looks at the note before last, since a clash depends on what follows it.
fn Plan.mischief(self, line: [Pitch]) -> F64 {
  beat = line.size - 2
  waited = @waits[..beat].count(is_wait => is_wait)
  if waited == 0 or @waits[beat] { return 0.0 }

  var merit = 0.0
  if @clashes_if_early(line, beat, 1) {
    merit += if @waits[max(beat - 2, 0)..beat].has(true) { 4.5 } else { 1.0 }
  }

  if @clashes_if_early(line, beat, waited) { merit += 1.5 }

  merit
}

fn Plan.clashes_if_early(self, line: [Pitch], beat: Int, beats_early: Int) -> Bool {
  verdict_at(@ground.bassoon[beat - beats_early..], line[beat..], 0) == :clash
}

fn Plan.interval(self, line: [Pitch], beat: Int) -> Int {
  (line[beat] - @ground.bassoon[beat]) % 12
}

fn Plan.is_downbeat(self, beat: Int) -> Bool { beat % @ground.meter.beats == 0 }

fn Plan.part_from(self, line: [Pitch]) -> Part {
  var notes = List<Pitch>()
  for beat, pitch in line {
    if not @waits[beat] { notes.push(pitch) }
  }

  var part = Part(notes)
  for beat, is_wait in @waits {
    if is_wait { part.linger(beat - 1) }
  }

  part
}
