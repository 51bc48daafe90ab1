// Keys, chords and the names of notes.
import ./harmony { Pitch }

// A chord goes by its root, as a number of steps up the scale. So 0 is I, and 4 is V.
pub type Chord = Int where 0 <= it < 7

pub const dominant: Chord = 4

const major_scale = [0, 2, 4, 5, 7, 9, 11]
const minor_scale = [0, 2, 3, 5, 7, 8, 10]
const note_names: List<Text> = ["C", "C♯", "D", "E♭", "E", "F", "F♯", "G", "G♯", "A", "B♭", "B"]

// These are keys in which `note_names` spells every note correctly.
pub table Key  | title: Str | tonic: Int | is_minor: Bool {
  c_major      | "C major"  | 48         | false
  d_major      | "D major"  | 50         | false
  f_major      | "F major"  | 41         | false
  g_major      | "G major"  | 43         | false
  b_flat_major | "B♭ major" | 46         | false
  a_minor      | "A minor"  | 45         | true
  d_minor      | "D minor"  | 50         | true
  g_minor      | "G minor"  | 43         | true
}

// The note that's `degree` steps above the tonic. A minor key raises its seventh over the dominant.
pub fn Key.pitch(self, degree: Int, chord: Chord) -> Pitch {
  step = degree.floor_mod(7)
  is_raised = step == 6 and chord == dominant
  scale = if @is_minor and not is_raised { minor_scale } else { major_scale }
  @tonic + 12 * degree.floor_div(7) + scale[step]
}

// The notes of the scale from `low` to `high`, over a chord.
pub fn Key.scale(self, chord: Chord, low: Pitch, high: Pitch) -> List<Pitch> {
  List.filled_by(28, degree => @pitch(degree, chord)).filter(pitch => low <= pitch <= high)
}

pub fn Key.is_in_chord(self, pitch: Pitch, chord: Chord) -> Bool {
  [0, 2, 4].any(steps => @pitch(chord + steps, chord) % 12 == pitch % 12)
}

pub fn note_name(pitch: Pitch) -> Text { note_names[pitch % 12] }
