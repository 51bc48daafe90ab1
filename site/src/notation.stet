// Where things go on the score, in the units of its viewBox.
import ./harmony { Pitch }
import ./part { Part }

pub const beat_width = 64
pub const height = 380

// A strip for the beats' numbers lies above the notes, where y is negative.
pub const ruler_height = 28

// A note, and the beats that it fills.
pub data Span { pitch: Pitch, start: Int, beats: Int }

pub fn Span.covers(self, beat: Int) -> Bool { @start <= beat < @start + @beats }

pub fn clarinet_spans(part: Part) -> List<Span> { spans(part.line(), beat => part.is_wait(beat)) }

pub fn bassoon_spans(line: [Pitch]) -> List<Span> {
  spans(line, beat => line[beat] == line[beat - 1])
}

fn spans(line: [Pitch], is_tied: fn(Int) -> Bool) -> List<Span> {
  var found = List<Span>()
  for beat, pitch in line {
    if beat > 0 and is_tied(beat) {
      found[found.size - 1].beats += 1
    } else {
      found.push(Span { pitch, start: beat, beats: 1 })
    }
  }

  found
}

// Each voice has a lane of its own, which leaves room between them to show how they get on.
pub table Voice | top_note: Int | top: Int | semitone: Int {
  clarinet      | 81            | 44       | 6
  bassoon       | 59            | 222      | 4
}

pub fn Voice.y(self, pitch: Pitch) -> Int { @top + (@top_note - pitch) * @semitone }

pub fn middle_of(beat: Int) -> Int { beat * beat_width + beat_width / 2 }

// A bolt of lightning, as an SVG path.
pub fn zigzag(top: Int, bottom: Int) -> Text {
  bends = max((bottom - top) / 16, 3)
  var path = "M 0 {top}"
  for bend in 1..bends {
    path.add(" L {if bend % 2 == 0 { 8 } else { -8 }} {top + (bottom - top) * bend / bends}")
  }

  "{path} L 0 {bottom}"
}
